// What the server saves, and the rules that it follows. Rows are held in memory, and each change is
// synced to a log on disk before the reply is sent.
import unicode
import server/members
import server/saved_state
import server/store
import ./roles { Role }

// A form shows the message that follows each `where`.
pub type UserName = Text
  where not it.is_blank() and it.char_count() <= 100, "Enter a name of up to 100 characters."

pub type LibraryName = Text
  where not it.is_blank() and it.char_count() <= 80, "Enter a name of up to 80 characters."

pub data Library { name: LibraryName }
pub data LibraryIndexes { name: store.Index<Text> }

pub LibraryIndexes is store.Indexes<Text, Library> {
  fn add_keys(edit self, _id: Text, library: Library) {
    @name.add_unique(unicode.name_key(library.name))
  }
}

pub type State {
  // By user id. Show these to others, and not email addresses.
  pub names: store.Table<Text, UserName> = store.Table(),
  pub libraries: store.Table<Text, Library, store.InMemory, LibraryIndexes> = store.Table(),

  // The id of the library that each person answers for, by user id.
  pub placements: store.Table<Text, Text> = store.Table(),
}

pub State is store.Tables

pub const database = saved_state.Database<State>.new()

// Users sign in with an email address that they've shown is theirs. Their session is in a cookie.
pub const store_options: saved_state.Options = saved_state.Options {
  members: members.Options {
    token_transport: :cookie,
    names: :confirmed_emails,
    top_role: Role.coordinator.rank(),  // so that one who leaves can be removed by another
  },
}

pub State is saved_state.Stored {
  keeps_members = true
  keeps_jobs = true
  staff_role = Role.coordinator.rank()

  // This runs after every change. If a rule is broken, nothing is saved. Each `proved require` has
  // the prover show that no mutation can break that rule, including any that's added later.
  fn rules(before: State, after: State, edit tx: saved_state.Tx) {
    State { names, libraries, placements } = after
    is_coordinator = tx.role >= Role.coordinator.rank()

    only_own_name = names.all_changes(before.names, (member_id, _, _) => member_id == tx.user_id)
    tx.guard_rule("only a coordinator sets someone else's name", only_own_name or is_coordinator)

    same_members = libraries.all_changes(before.libraries, (_, _, _) => false)
      and placements.all_changes(before.placements, (_, _, _) => false)
    kept_members = tx.keeps_rule(
      "only a coordinator lists libraries and places people",
      same_members or is_coordinator,
    )
    proved require kept_members
  }
}
