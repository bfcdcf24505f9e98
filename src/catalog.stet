// The coordinator's list of shared journals.
import calls { Edit, Seen }
import unicode
import server/backend { Staff, Tx, User }
import ../share/issn
import ./access
import ./changes
import ./history
import ./holdings { Copies, Holdings }
import ./journal { Issn, Journal, SetLength, Title }
import ./letters
import ./naming
import ./requests
import ./safeguards
import ./state { Event, State }

pub data Details { title: Title, issn: Issn? = none, length: SetLength, minimum: Copies = 2 }

// `entries` counts the title's history, so that a removal can't erase an answer or a note unseen.
pub data Listing { key id: Text, details: Details, entries: Int }

pub fn details_of(saved: Journal) -> Details {
  Details {
    title: saved.title,
    issn: saved.issn,
    length: saved.length,
    minimum: saved.holdings.minimum,
  }
}

export query listing(user: User, db: State, id: Text) -> Listing {
  listing_of(db, id, access.title(db, access.viewer(db, user), id))
}

fn listing_of(db: State, id: Str, saved: Journal) -> Listing {
  Listing { id, details: details_of(saved), entries: db.history.all().under(id).count() }
}

export mutation add(_: Staff, edit db: State, edit tx: Tx, details: Details) -> Text {
  insert(edit db, edit tx, details)
}

pub fn insert(edit db: State, edit tx: Tx, details: Details) -> Text {
  if clash(db, details) is some(refusal) { fail refusal }
  id = tx.new_id()
  added = details.journal(Holdings { minimum: details.minimum })
  db.journals.insert(id, added)
  history.record(edit db, edit tx, id, none, :set_terms(none, added.terms()))
  id
}

export mutation update(
  staff: Staff,
  edit db: State,
  edit tx: Tx,
  id: Text,
  change: Edit<Details>,
) -> Details {
  // The minimum that was asked for is saved, and no library's answer is touched except by a
  // renaming.
  claim db.journals.differs_only_at((old db).journals, id)
  claim if succeeds {
    (old db).journals.row(id) is some(was)
      and db.journals.row(id) is some(now)
      and now.holdings.minimum == change.over(details_of(was)).minimum
      and if changes.is_renamed(was, now) {
        safeguards.outdates_this_year(was.holdings, now.holdings, db.year())
      } else {
        now.holdings.by_library == was.holdings.by_library
      }
  }

  // New terms get an entry in the history, and nothing else there changes.
  claim if succeeds {
    (old db).journals.row(id) is some(was)
      and db.journals.row(id) is some(now)
      and records_edit(old db, db, id, Event {
        at: (old tx).now,
        user_id: (old tx).user_id,
        library_id: none,
        change: :set_terms(was.terms(), now.terms()),
      })
      and (was.terms() == now.terms()
        or changes.gains_entry((old db).history, db.history, id, none))
      and (safeguards.backs_its_discards(now.holdings)
        or not safeguards.backs_its_discards(was.holdings))
  }

  saved = access.title_to_change(db, id)
  details = change.over(details_of(saved))
  if clash(db, details, edited_id: id) is some(refusal) { fail refusal }

  var held = copy saved.holdings
  held.set_minimum(details.minimum) catch _ {
    fail calls.invalid(
      "A library has already discarded its set, relying on more copies than that.",
      field: "minimum",
    )
  }

  var edited = details.journal(held)
  is_renamed = not edited.reads_like(saved)
  if is_renamed { edited.holdings.outdate(db.year()) }
  if edited != saved {
    db.journals.put(id, edited)
    history.record(edit db, edit tx, id, none, :set_terms(saved.terms(), edited.terms()))
  }

  if is_renamed { ask_again(edit db, edit tx, staff, id, saved.holdings) }
  details_of(edited)
}

// Tells each library whose answer a renaming outdates.
fn ask_again(edit db: State, edit tx: Tx, staff: Staff, id: Str, held: Holdings) {
  claim identical(db, State { ..old db, requests: db.requests })

  viewer = access.viewer(db, User.of_staff(staff))
  for library_id in held.by_library.keys() {
    choice = held.choice_in(library_id, db.year()) else continue
    if choice is :keep { requests.move_on(edit db, viewer, library_id, id, :renaming) }
    letters.write_to(db, edit tx, library_id, :renamed)
  }
}

export mutation remove(_: Staff, edit db: State, seen: Seen<Listing>) {
  id = seen.value.id
  saved = db.journals.get(id) else return
  seen.check_unchanged(listing_of(db, id, saved))
  if saved.holdings.has_discard() {
    fail calls.invalid(
      "A library has discarded this title, so its promises have to stay on record."
    )
  }

  db.journals.remove(id)
  _ = db.history.remove_range(:under(id))
  for library_id in db.libraries.all().keys() { db.requests.remove((library_id, id)) }
}

fn Details.journal(self, take held: Holdings) -> Journal {
  title = Title.of(unicode.trim(@title)) else fail calls.invalid("Enter a title.", field: "title")
  Journal { title, issn: @usual_issn(), length: @length, holdings: held }
}

fn Details.usual_issn(self) -> Issn? { Issn.of(try issn.identifying(@issn)) }

pub fn is_listed(db: State, details: Details) -> Bool { clash(db, details) is not none }

// Returns the ISSNs of the titles whose names have this `naming.key`.
pub fn issns_under(db: State, name_key: Text) -> List<Text> {
  listed = db.journals.all_with_key(it => it.reads_as, name_key).values()
  listed.filter_map(other => issn.identifying(other.issn))
}

pub const name_is_taken =
  "That title is already listed. If this is another journal, add its place or years."

// Says why these details can't be saved, if a journal other than the one that's being edited has
// their title or ISSN.
fn clash(db: State, details: Details, edited_id: Text? = none) -> calls.CallError? {
  namesakes = db.journals.all_with_key(it => it.reads_as, naming.key(details.title)).keys()
  if namesakes.any(other_id => edited_id != other_id) {
    return calls.invalid(name_is_taken, field: "title")
  }

  (other_id, other) = try db.journals.find(it => it.issn, try details.usual_issn())
  if edited_id == other_id { return none }
  calls.invalid("“{other.title}” already has that ISSN.", field: "issn")
}

spec fn records_edit(was: State, now: State, id: Text, entry: Event) -> Bool {
  every key: (Text, Text) {
    if was.history.row(key) is none and now.history.row(key) is some(event) {
      key.0 == id and event == entry
    } else {
      identical(now.history.row(key), was.history.row(key))
    }
  }
}
