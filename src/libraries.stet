// The consortium's libraries.
import calls
import unicode
import extra/text_order
import server/backend { Staff, Tx, User }
import ./state { State }

pub type LibraryName = state.LibraryName

pub data Library { key id: Text, name: LibraryName }

export query list(_: User, db: State) -> List<Library> {
  var libraries = db.libraries.all().map(row => Library { id: row.key(), name: row.value().name })
  text_order.sort_by(edit libraries, library => library.name)
  libraries
}

export mutation add(_: Staff, edit db: State, edit tx: Tx, name: LibraryName) -> Text {
  id = tx.new_id()
  check_name_is_free(db, id, name)
  db.libraries.insert(id, state.Library { name })
  id
}

fn check_name_is_free(db: State, id: Str, name: Str) {
  (other_id, _) = db.libraries.find(it => it.name, unicode.name_key(name)) else return
  if other_id != id {
    fail calls.invalid("That library is already listed.", field: "name")
  }
}
