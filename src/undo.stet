// Undoing a library's last load of a spreadsheet.
import calls
import fields
import server/backend { Tx, User }
import ./access
import ./account
import ./history
import ./holdings { Choice, Holdings, Replacement, Round }
import ./requests
import ./state { LastLoad, State }

// `titles` is how many the load answered, including any that have been removed since.
pub data Offer { load_id: Text, person: Text, at: Moment, titles: Int }

// Why a title didn't go back.
pub type Reason = changed | renamed | bound | missing | discarded

pub data LeftAlone { key id: Text, title: Text, reason: Reason }

pub LeftAlone is fields.Fields

// Titles that have been removed are in neither.
pub data Report { went_back: Int = 0, left_alone: List<LeftAlone> = [] }

// Gives none if there's nothing that the user may undo.
export query offer(user: User, db: State) -> Offer? {
  load = try access.undoable_load(db, access.own_library(db, user.id))
  Offer {
    load_id: load.id,
    person: account.name_of(db, load.user_id),
    at: load.at,
    titles: load.replaced.size,
  }
}

// `load_id` is from the offer that the librarian was asked about.
export mutation last_load(edit db: State, edit tx: Tx, load_id: Text) -> Report {
  (library_id, round) = (access.active_library(db, tx.user_id), db.round())
  load = access.undoable_load(db, library_id)
    else fail calls.invalid("That load has already been undone, or its year has closed.")
  if load.id != load_id {
    fail calls.invalid("Another load has been saved since, so nothing was undone.")
  }

  var report = Report {}
  for id, replaced in load.replaced {
    var saved = db.journals.get(id) else continue
    is_changed = history.has_acted(db, id, library_id, load.id)
    if reason_to_stay(saved.holdings, library_id, replaced, is_changed, round) is some(reason) {
      report.left_alone.push(LeftAlone { id, title: saved.title, reason })
      continue
    }

    saved.holdings.go_back(library_id, replaced, round)
    choice = saved.holdings.choice_in(library_id, round.year)
    db.journals.put(id, saved)
    history.record(edit db, edit tx, id, library_id, :undid_load(choice, round.year))
    if replaced.now is not :answered(:keep, _) {
      requests.undo_withdrawal(edit db, tx.user_id, library_id, id)
    }

    report.went_back += 1
  }

  db.last_loads.remove(library_id)
  report
}

// `is_changed` comes from the history, since an answer that was changed back looks like the load's.
fn reason_to_stay(
  held: Holdings,
  library_id: Str,
  replaced: Replacement,
  is_changed: Bool,
  round: Round,
) -> Reason? {
  match held.by_library.get(library_id) {
    some(:discarded(_, _)) => :discarded
    some(:missing) => :missing
    some(:outdated(_, _)) => :renamed
    entry if is_changed or entry != replaced.now => :changed
    _ if held.is_bound(library_id, round) => :bound
    else => none
  }
}

// Call this before `choices` are saved. Both it and the result are by title id.
pub fn replacements(
  db: State,
  library_id: Str,
  choices: Map<Text, Choice>,
) -> Map<Text, Replacement> {
  var replaced = Map<Text, Replacement>()
  for id, choice in choices {
    replaced[id] = Replacement {
      was: db.holding(id, library_id),
      now: :answered(choice, db.year()),
    }
  }

  replaced
}

// Call this after they're saved, so that the load's id sorts after its entries in the history.
pub fn remember(
  edit db: State,
  edit tx: Tx,
  library_id: Str,
  take replaced: Map<Text, Replacement>,
) {
  if replaced.is_empty() { return }
  load = LastLoad { id: tx.new_id(), user_id: tx.user_id, at: tx.now, year: db.year(), replaced }
  db.last_loads.put(library_id, load)
}
