// Undoing a library's last load of a spreadsheet.
import calls
import fields
import server/backend { Tx, User }
import ./access
import ./account
import ./changes
import ./history
import ./holdings { Choice, Holdings, Replacement, Round }
import ./requests
import ./safeguards
import ./state { LastLoad, State }

// `titles` is how many the load answered, including any that have been removed since.
pub data Offer { load_id: Text, person: Text, at: Moment, titles: Int }

// Why a title didn't go back.
pub type Reason = changed | renamed | bound | missing | discarded

pub data LeftAlone { key id: Text, title: Text, reason: Reason }

pub LeftAlone is fields.Fields

// Titles that have been removed are in neither.
pub data Report { went_back: Int = 0, left_alone: List<LeftAlone> = [] }

// Gives none if there's nothing that the user may undo.
export query offer(user: User, db: State) -> Offer? {
  claim if succeeds { result?.load_id == undoable(db, user.id)?.id }

  load = try access.undoable_load(db, access.own_library(db, user.id))
  Offer {
    load_id: load.id,
    person: account.name_of(db, load.user_id),
    at: load.at,
    titles: load.replaced.size,
  }
}

// `load_id` is from the offer that the librarian was asked about.
export mutation last_load(edit db: State, edit tx: Tx, load_id: Text) -> Report {
  spec was = old db
  spec own = was.placements.row((old tx).user_id) else ""
  claim succeeds == (undoable(was, (old tx).user_id)?.id == load_id)
  claim if succeeds { db.last_loads.row(own) is none }

  // Every title that may go back does, and no other is touched.
  claim if succeeds and was.last_loads.row(own) is some(last) {
    every id: Text { is_settled(was, db, id, own, last) }
  }

  // A bound library is only let off if no discard is this year's, and the title keeps its minimum.
  claim if succeeds {
    every id: Text {
      if was.journals.row(id) is some(before)
          and db.journals.row(id) is some(after)
          and holdings.promise_binds(before.holdings, own, was.round()) {
        identical(after, before) or holdings.has_enough_committed(after.holdings, was.round())
      }
    }
  }

  (library_id, round) = (access.active_library(db, tx.user_id), db.round())
  load = access.undoable_load(db, library_id)
    else fail calls.invalid("That load has already been undone, or its year has closed.")
  if load.id != load_id {
    fail calls.invalid("Another load has been saved since, so nothing was undone.")
  }

  var report = Report {}
  for id, replaced in load.replaced {
    invariant every other: Text {
      if _rest.has(other) {
        identical(db.journals.row(other), was.journals.row(other))
      } else {
        is_settled(was, db, other, library_id, load)
      }
    }

    invariant every key: (Text, Text) {
      if _rest.has(key.0) {
        identical(db.history.row(key), was.history.row(key))
      } else {
        is_old_or_true(was, db, key, library_id)
      }
    }

    invariant every other: Text {
      identical(db.journals.row(other), was.journals.row(other))
        or changes.gains_entry(was.history, db.history, other, library_id)
    }

    var saved = db.journals.get(id) else continue
    is_changed = history.has_acted(db, id, library_id, load.id)
    if reason_to_stay(saved.holdings, library_id, replaced, is_changed, round) is some(reason) {
      report.left_alone.push(LeftAlone { id, title: saved.title, reason })
      continue
    }

    saved.holdings.go_back(library_id, replaced, round)
    choice = saved.holdings.choice_in(library_id, round.year)
    db.journals.put(id, saved)
    history.record(edit db, edit tx, id, library_id, :undid_load(choice, round.year))
    if replaced.now is not :answered(:keep, _) {
      requests.move_on(edit db, access.librarian(db, tx.user_id), library_id, id, :undo)
    }

    report.went_back += 1
  }

  db.last_loads.remove(library_id)
  report
}

// `is_changed` comes from the history, since an answer that was changed back looks like the load's.
fn reason_to_stay(
  held: Holdings,
  library_id: Str,
  replaced: Replacement,
  is_changed: Bool,
  round: Round,
) -> Reason? {
  match held.by_library.get(library_id) {
    some(:discarded(_, _)) => :discarded
    some(:missing) => :missing
    some(:outdated(_, _)) => :renamed
    entry if is_changed or entry != replaced.now => :changed
    _ if not held.may_go_back(library_id, replaced, round) => :bound
    else => none
  }
}

// Call this before `choices` are saved. Both it and the result are by title id.
pub fn replacements(
  db: State,
  library_id: Str,
  choices: Map<Text, Choice>,
) -> Map<Text, Replacement> {
  claim every id: Text { result.has(id) == choices.has(id) }
  claim every id, it in result {
    choices.get(id) is some(choice)
      and it.was == db.holding(id, library_id)
      and it.now == :answered(choice, db.year())
  }

  var replaced = Map<Text, Replacement>()
  for id, choice in choices {
    invariant every other: Text {
      replaced.has(other) == (choices.has(other) and not _rest.has(other))
    }

    replaced[id] = Replacement {
      was: db.holding(id, library_id),
      now: :answered(choice, db.year()),
    }
  }

  replaced
}

// Call this after they're saved, so that the load's id sorts after its entries in the history.
pub fn remember(
  edit db: State,
  edit tx: Tx,
  library_id: Str,
  take replaced: Map<Text, Replacement>,
) {
  claim identical(db, State { ..old db, last_loads: db.last_loads })

  if replaced.is_empty() { return }
  load = LastLoad { id: tx.new_id(), user_id: tx.user_id, at: tx.now, year: db.year(), replaced }
  db.last_loads.put(library_id, load)
}

// ## The words that claims are written in

spec fn undoable(db: State, user_id: Str) -> LastLoad? {
  own = try db.placements.row(user_id)
  load = try db.last_loads.row(own)
  if load.year == db.year() and not db.departures.has(own) { load } else { none }
}

spec fn is_settled(was: State, now: State, id: Text, own: Text, load: LastLoad) -> Bool {
  if load.replaced.get(id) is some(replaced)
      and was.journals.row(id) is some(before)
      and before.holdings.by_library.get(own) == replaced.now
      and not changes.acted_after(was.history, id, own, load.id)
      and not holdings.has_to_stay(before.holdings, own, replaced, was.round()) {
    now.journals.row(id) is some(after)
      and after.terms() == before.terms()
      and safeguards.goes_back(before.holdings, after.holdings, own, replaced)
      and safeguards.undo_leaves_enough(before.holdings, after.holdings, own, was.round())
  } else {
    identical(now.journals.row(id), was.journals.row(id))
  }
}

// The history's entry under this key is as it was, or else tells of a title that really went back.
spec fn is_old_or_true(was: State, now: State, key: (Text, Text), own: Text) -> Bool {
  if was.history.row(key) is none and now.history.row(key) is some(event) {
    was.journals.row(key.0) is some(before)
      and now.journals.row(key.0) is some(after)
      and after.holdings.by_library.get(own) != before.holdings.by_library.get(own)
      and event.library_id == own
      and event.change == :undid_load(after.holdings.choice_in(own, now.year()), now.year())
  } else {
    identical(now.history.row(key), was.history.row(key))
  }
}
