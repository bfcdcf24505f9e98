// Who said what about a title, and when.
import server/backend { Tx, User }
import ./access
import ./account
import ./state { Event, State }

pub type Change = state.Change
pub type Note = state.Remark

// `library` is none for what a coordinator did to the list.
pub data Entry { key id: Text, at: Moment, person: Text, library: Text?, change: Change }

pub fn record(edit db: State, edit tx: Tx, journal_id: Str, library_id: Text?, change: Change) {
  event = Event { at: tx.now, user_id: tx.user_id, library_id, change }
  db.history.insert((journal_id, tx.new_id()), event)
}

// Gives the newest first.
export query of_title(user: User, db: State, id: Text) -> List<Entry> {
  viewer = access.viewer(db, user)
  access.events(db, viewer, id).map(((key, event)) => Entry {
    id: key.1,
    at: event.at,
    person: account.name_of(db, event.user_id),
    library: event.library_id.map(
      library_id => db.libraries.get(library_id)?.name else "A former library"
    ),
    change: event.change,
  })
}

export mutation add_note(user: User, edit db: State, edit tx: Tx, id: Text, note: Note) {
  viewer = access.viewer(db, user)
  _ = access.title(db, viewer, id)
  record(edit db, edit tx, id, viewer.library_id, :noted(note))
}
