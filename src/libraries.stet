// The consortium's libraries.
import calls { Edit, Seen }
import fields
import server/backend { Staff, Tx, User }
import ./access { NamedLibrary }
import ./departures { Mark }
import ./letters
import ./naming
import ./state { State }
import ./tallies { Tally }
import ./years

pub type LibraryName = state.LibraryName

pub data LibraryRow {
  key id: Text,
  name: LibraryName,
  has_librarian: Bool,
  tally: Tally,
  left: Mark?,
}

pub LibraryRow is fields.Fields

export query list(user: User, db: State) -> List<LibraryRow> {
  claim if succeeds {
    every row in result {
      row.tally.committed.units == tallies.commitment(db.journals.entries(), row.id, db.round())
    }
  }

  viewer = access.viewer(db, user)
  titles = access.titles(db, viewer)
  access.libraries(db, viewer).map(library => LibraryRow {
    id: library.id,
    name: library.name,
    has_librarian: not db.placed_at(library.id).is_empty(),
    tally: tallies.of_library(titles, library.id, db.round()),
    left: departures.mark_of(db, viewer, library.id),
  })
}

export query names(user: User, db: State) -> List<NamedLibrary> {
  access.libraries(db, access.viewer(db, user))
}

export mutation add(_: Staff, edit db: State, edit tx: Tx, name: LibraryName) -> Text {
  id = tx.new_id()
  check_name_is_free(db, id, name)
  db.libraries.insert(id, state.Library { name })
  id
}

export mutation rename(_: Staff, edit db: State, id: Text, name: Edit<LibraryName>) -> LibraryName {
  var saved = db.libraries.get(id) else fail access.missing_library()
  saved.name = name.over(saved.name)
  check_name_is_free(db, id, saved.name)
  db.libraries.put(id, saved)
  saved.name
}

export mutation remind(staff: Staff, edit db: State, edit tx: Tx, id: Text) {
  viewer = access.viewer(db, User.of_staff(staff))
  name = access.library(db, viewer, id).name
  if tallies.of_library(access.titles(db, viewer), id, db.round()).unanswered == 0 {
    fail calls.invalid("{name} has nothing to answer.")
  }

  _ = years.check_is_open(db, db.year())
  if not letters.has_reader(db, tx, id) { fail calls.invalid("{name} has no librarian to remind.") }
  letters.write_to(db, edit tx, id, :questionnaire)
}

// This is for one that was listed by mistake.
export mutation remove(_: Staff, edit db: State, seen: Seen<NamedLibrary>) {
  id = seen.value.id
  saved = db.libraries.get(id) else return
  seen.check_unchanged(NamedLibrary { id, name: saved.name })
  if db.has_answers_from(id) {
    fail calls.invalid("{saved.name} has given answers, so it stays listed.")
  }

  if not db.placed_at(id).is_empty() {
    fail calls.invalid("{saved.name} still has librarians. Place them elsewhere first.")
  }

  db.libraries.remove(id)
  db.departures.swap_remove(id)
  db.last_loads.remove(id)
  _ = db.requests.remove_range(:under(id))
}

fn check_name_is_free(db: State, id: Str, name: Str) {
  (listed, wanted) = (db.libraries.all().to_list(), naming.key(name))
  if listed.any(((other_id, other)) => other_id != id and naming.key(other.name) == wanted) {
    fail calls.invalid("That library is already listed.", field: "name")
  }
}
