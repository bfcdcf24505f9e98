// Who said what about a title, and when.
import server/backend { Tx, User }
import ../share/label { Label }
import ./access { Viewer }
import ./account
import ./changes
import ./journal { Journal }
import ./state { Event, State }

pub type Change = state.Change
pub type Note = state.Remark

// `library` is none for what a coordinator did to the list.
pub data Entry { key id: Text, at: Moment, person: Text, library: Text?, change: Change }

pub fn record(edit db: State, edit tx: Tx, journal_id: Str, library_id: Text?, change: Change) {
  event = Event { at: tx.now, user_id: tx.user_id, library_id, change }
  db.history.insert((journal_id, tx.new_id()), event)
}

// Whether a library has answered, discarded or reported since that id was made.
pub fn has_acted(db: State, journal_id: Str, library_id: Str, since: Str) -> Bool {
  claim result == changes.acted_after(db.history, journal_id, library_id, since)

  for row in db.history.all().under(journal_id).after((journal_id, since)) {
    event = row.value()
    if event.library_id == library_id and event.change is not :noted(_) { return true }
  }

  false
}

// Gives the newest first.
export query of_title(user: User, db: State, id: Text) -> List<Entry> {
  viewer = access.viewer(db, user)
  access.events(db, viewer, id).map(((key, event)) => Entry {
    id: key.1,
    at: event.at,
    person: account.name_of(db, event.user_id),
    library: event.library_id.map(
      library_id => db.libraries.get(library_id)?.name else "A former library"
    ),
    change: event.change,
  })
}

// Returns the name and ISSN that each library confirmed its discard under, if they've changed
// since. Reading them from the history covers the discards and edits that an earlier release saved.
pub fn former_labels(db: State, viewer: Viewer, id: Str, saved: Journal) -> Map<Text, Label> {
  if db.history.count_by(it => it.labels, id) < 2 or not saved.holdings.has_discard() {
    return Map()
  }

  labels_in(access.events(db, viewer, id).map(it => it.1), Label {
    title: saved.title,
    issn: saved.issn,
  })
}

// The events come newest first, and lead up to the `present` label.
fn labels_in(events: [Event], present: Label) -> Map<Text, Label> {
  var former = Map<Text, Label>(), label = copy present
  for i, event in events {
    if event.change is :set_terms(some(was), _) {
      label = Label { title: was.title, issn: was.issn }
    }

    // The first release saved only the new name, so the old one is in the entry before.
    if event.change is :listed(_, _)
        and events[i + 1..].first_where(it => it.change is :listed(_, _))?.change
          is some(:listed(title, _)) {
      label.title = title
    }

    if event.change is :discarded(_) and event.library_id is some(library_id) and label != present {
      former[library_id] = label
    }
  }

  former
}

export mutation add_note(user: User, edit db: State, edit tx: Tx, id: Text, note: Note) {
  viewer = access.viewer(db, user)
  _ = access.title(db, viewer, id)
  record(edit db, edit tx, id, viewer.library_id, :noted(note))
}
