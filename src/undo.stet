// Undoing a library's last load of a spreadsheet.
import server/backend { Tx, User }
import ./access
import ./account
import ./holdings { Choice, Replacement }
import ./state { LastLoad, State }

// `titles` is how many the load answered, including any that have been removed since.
pub data Offer { key load_id: Text, person: Text, at: Moment, titles: Int }

// Gives none if there's nothing that the user may undo.
export query offer(user: User, db: State) -> Offer? {
  load = try access.undoable_load(db, access.own_library(db, user.id))
  Offer {
    load_id: load.id,
    person: account.name_of(db, load.user_id),
    at: load.at,
    titles: load.replaced.size,
  }
}

// Call this before `choices` are saved. Both it and the result are by title id.
pub fn replacements(
  db: State,
  library_id: Str,
  choices: Map<Text, Choice>,
) -> Map<Text, Replacement> {
  var replaced = Map<Text, Replacement>()
  for id, choice in choices {
    replaced[id] = Replacement {
      was: db.holding(id, library_id),
      now: :answered(choice, db.year()),
    }
  }

  replaced
}

// Call this after they're saved, so that the load's id sorts after its entries in the history.
pub fn remember(
  edit db: State,
  edit tx: Tx,
  library_id: Str,
  take replaced: Map<Text, Replacement>,
) {
  if replaced.is_empty() { return }
  load = LastLoad { id: tx.new_id(), user_id: tx.user_id, at: tx.now, year: db.year(), replaced }
  db.last_loads.put(library_id, load)
}
