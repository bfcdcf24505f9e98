// The consortium's libraries.
import calls
import unicode
import server/backend { Staff, Tx, User }
import ./access { NamedLibrary }
import ./state { State }

pub type LibraryName = state.LibraryName

export query names(user: User, db: State) -> List<NamedLibrary> {
  access.libraries(db, access.viewer(db, user))
}

export mutation add(_: Staff, edit db: State, edit tx: Tx, name: LibraryName) -> Text {
  id = tx.new_id()
  check_name_is_free(db, id, name)
  db.libraries.insert(id, state.Library { name })
  id
}

fn check_name_is_free(db: State, id: Str, name: Str) {
  (other_id, _) = db.libraries.find(it => it.name, unicode.name_key(name)) else return
  if other_id != id {
    fail calls.invalid("That library is already listed.", field: "name")
  }
}
