// A library's questionnaire, and its answers to it.
import calls { Seen }
import fields
import server/backend { Tx, User }
import ../share/label { Label }
import ./access { Viewer }
import ./changes
import ./coverage { Coverage, EarlierAnswer, Position }
import ./history
import ./holdings { Choice, Refusal, Round }
import ./journal { Journal, Meters }
import ./request_stages { Event }
import ./requests
import ./state { State }
import ./years

// What a librarian was looking at when they decided. The page sends it back, so that a screen
// that's out of date can't overwrite a colleague's answer, or make a promise for another year or
// on other terms.
pub data Question {
  key journal_id: Text,
  title: Text,
  issn: Text?,
  length: Meters,
  library_id: Text,
  year: Int,
  choice: Choice?,
}

pub Question is fields.Fields

// `discarded_as` is set if the library has discarded the title under another name or ISSN.
pub data Row {
  question: Question,
  position: Position,
  earlier: EarlierAnswer?,
  is_bound: Bool,
  coverage: Coverage,
  discarded_as: Label?,
}

pub Row is fields.Fields

pub fn question_for(journal_id: Str, saved: Journal, library_id: Str, year: Int) -> Question {
  choice = saved.holdings.choice_in(library_id, year)
  Question {
    journal_id,
    title: saved.title,
    issn: saved.issn,
    length: saved.length,
    library_id,
    year,
    choice,
  }
}

pub fn row_for(
  db: State,
  viewer: Viewer,
  id: Str,
  saved: Journal,
  library_id: Str,
  library_ids: [Text],
  round: Round,
) -> Row {
  claim is_true_row(result, id, saved, library_id, round)

  position = coverage.position(saved.holdings, library_id, round)
  Row {
    question: question_for(id, saved, library_id, round.year),
    position,
    earlier: coverage.earlier_answer(saved.holdings, library_id, round.year),
    is_bound: saved.holdings.is_bound(library_id, round),
    coverage: coverage.measure(saved.holdings, library_ids, round),
    discarded_as: if position is :discarded {
      history.former_labels(db, viewer, id, saved).get(library_id)
    } else {
      none
    },
  }
}

export query list(user: User, db: State) -> List<Row> {
  claim if succeeds {
    db.placements.row(user.id) is some(own)
      and result.size == db.journals.entries().size
      and every i, (id, saved) in db.journals.entries() {
        is_true_row(result[i], id, saved, own, db.round())
      }
  }

  viewer = access.viewer(db, user)
  (library_id, library_ids) = (access.own_library(db, user.id), access.library_ids(db, viewer))
  round = db.round()
  access.titles(db, viewer)
    .map(((id, saved)) => row_for(db, viewer, id, saved, library_id, library_ids, round))
}

// Gives none if the user has no library, or no questionnaire is open.
export query one(user: User, db: State, id: Text) -> Row? {
  claim if succeeds and result is some(row) {
    db.placements.row(user.id) is some(own)
      and db.journals.row(id) is some(saved)
      and is_true_row(row, id, saved, own, db.round())
  }

  viewer = access.viewer(db, user)
  (library_id, _) = (try viewer.library_id, try db.questionnaire)
  row_for(
    db,
    viewer,
    id,
    access.title(db, viewer, id),
    library_id,
    access.library_ids(db, viewer),
    db.round(),
  )
}

// Gives one answer to each of these questions. If any is refused, none is saved.
export mutation give(edit db: State, edit tx: Tx, seen: Seen<List<Question>>, choice: Choice) {
  spec user_id = (old tx).user_id
  spec own = (old db).placements.row(user_id) else ""
  spec asked = seen.value.map(question => question.journal_id)
  spec is_allowed = every id in asked { may_answer(old db, id, own, choice) }
  claim succeeds == (are_put_to(old db, user_id, seen.value) and is_allowed)

  // The answer is saved for each of those titles, and for no other.
  claim if succeeds {
    every id in asked { has_answer(db, id, own, choice) }
  }

  claim every id: Text {
    asked.has(id) or identical(db.journals.row(id), (old db).journals.row(id))
  }

  (library_id, year) = (access.active_library(db, tx.user_id), db.year())
  _ = years.check_is_open(db, year)

  ids = seen.value.map(question => question.journal_id)
  seen.check_unchanged(
    ids.map(id => question_for(id, access.title_to_change(db, id), library_id, year))
  )
  save_all(edit db, edit tx, library_id, Map.of(ids, id => (Text(id), choice)))
}

// The buttons and a spreadsheet both answer through this. `choices` is by title id.
pub fn save_all(edit db: State, edit tx: Tx, library_id: Str, choices: Map<Text, Choice>) {
  (viewer, year, round) = (access.librarian(db, tx.user_id), db.year(), db.round())
  for id, choice in choices {
    invariant every earlier, given in choices {
      _rest.has(earlier)
        or (may_answer(old db, earlier, library_id, given)
          and has_answer(db, earlier, library_id, given))
    }

    invariant every other: Text {
      (choices.has(other) and not _rest.has(other))
        or identical(db.journals.row(other), (old db).journals.row(other))
    }

    invariant every key: (Text, Text) {
      is_old_or_true(old db, db, key, library_id, choices.get(key.0))
    }

    invariant every other: Text {
      is_untouched_or_recorded(old db, db, other, library_id, choices.get(other))
    }

    invariant every key: (Text, Text) {
      identical(db.requests.row(key), (old db).requests.row(key))
        or (key.0 == library_id
          and db.requests.row(key) is not none
          and (old db).requests.row(key) is not none)
    }

    var saved = access.title_to_change(db, id)
    replaced = saved.holdings.choice_in(library_id, year)
    if replaced == choice { continue }
    saved.holdings.answer(library_id, choice, round) catch refusal {
      fail calls.invalid("“{saved.title}”: {explain(refusal)} Nothing was saved.")
    }

    db.journals.put(id, saved)
    history.record(edit db, edit tx, id, library_id, :answered(choice, year))
    if choice != :keep {
      event: Event = if replaced == :keep { :withdrawal } else { :other_answer }
      requests.move_on(edit db, viewer, library_id, id, event)
    }
  }
}

pub table explain(refusal: Refusal) -> Str {
  :already_discarded => "your library has already discarded its set."
  :promise_is_needed => "a discard relies on your promise, until another library takes your place."
  :not_wished        => "your library hasn't wished to discard it this year, under its present name."
  :too_few_promises  => "too few other libraries are promising to keep it, so hold on to your set."
  :set_is_missing    => "your library has reported its set missing."
  :not_promised      => "your library hasn't promised to keep it."
  :not_missing       => "your library's set isn't reported missing."
  :has_left          => "your library has left the consortium."
}

// ## The words that claims are written in

// The lock is shown exactly when `Holdings.answer` would refuse a withdrawal.
spec fn is_true_row(row: Row, id: Str, saved: Journal, library_id: Str, round: Round) -> Bool {
  row.question.journal_id == id
    and row.question.title == saved.title
    and row.question.issn == saved.issn
    and row.question.length == saved.length
    and row.is_bound == holdings.promise_binds(saved.holdings, library_id, round)
    and coverage.is_true_position(row.position, saved.holdings, library_id, round)
    and coverage.is_true_coverage(row.coverage, saved.holdings, round)
}

// These are the very questions that this user's library is being asked now.
pub spec fn are_put_to(db: State, user_id: Str, questions: [Question]) -> Bool {
  db.questionnaire is some(open)
    and db.placements.row(user_id) is some(own)
    and not db.departures.has(own)
    and every question in questions {
      db.journals.row(question.journal_id) is some(saved)
        and question == question_for(question.journal_id, saved, own, open.year)
    }
}

pub spec fn may_answer(db: State, journal_id: Str, library_id: Str, choice: Choice) -> Bool {
  db.journals.row(journal_id) is some(saved)
    and saved.holdings.by_library.get(library_id) is not some(:discarded(_, _) | :missing)
    and (choice == :keep or not holdings.promise_binds(saved.holdings, library_id, db.round()))
}

pub spec fn has_answer(db: State, journal_id: Str, library_id: Str, choice: Choice) -> Bool {
  db.journals.row(journal_id) is some(saved)
    and saved.holdings.by_library.get(library_id) == some(:answered(choice, db.year()))
}

// The history's entry under this key is as it was, or else tells of an answer that's really new.
spec fn is_old_or_true(
  was: State,
  now: State,
  key: (Text, Text),
  own: Text,
  given: Choice?,
) -> Bool {
  if was.history.row(key) is none and now.history.row(key) is some(event) {
    given is some(choice)
      and event.library_id == own
      and event.change == :answered(choice, now.year())
      and has_answer(now, key.0, own, choice)
      and not has_answer(was, key.0, own, choice)
  } else {
    identical(now.history.row(key), was.history.row(key))
  }
}

spec fn is_untouched_or_recorded(
  was: State,
  now: State,
  id: Text,
  own: Text,
  given: Choice?,
) -> Bool {
  identical(now.journals.row(id), was.journals.row(id))
    or (given is some(choice)
      and changes.gains_entry(was.history, now.history, id, own)
      and was.journals.row(id) is some(before)
      and now.journals.row(id) is some(after)
      and after.terms() == before.terms()
      and holdings.changes_only(
        before.holdings,
        after.holdings,
        own,
        :answered(choice, now.year()),
      ))
}
