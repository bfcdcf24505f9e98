// A library's questionnaire, and its answers to it.
import calls { Seen }
import fields
import server/backend { Tx, User }
import ./access
import ./coverage { Coverage, EarlierAnswer, Position }
import ./history
import ./holdings { Choice, Refusal }
import ./journal { Journal, Meters }
import ./state { State }
import ./years

// What a librarian was looking at when they decided. The page sends it back, so that a screen
// that's out of date can't overwrite a colleague's answer, or make a promise for another year or
// on other terms.
pub data Question {
  key journal_id: Text,
  title: Text,
  issn: Text?,
  length: Meters,
  library_id: Text,
  year: Int,
  choice: Choice?,
}

pub data Row {
  question: Question,
  position: Position,
  earlier: EarlierAnswer?,
  is_bound: Bool,
  coverage: Coverage,
}

pub Row is fields.Fields

pub fn question_for(journal_id: Str, saved: Journal, library_id: Str, year: Int) -> Question {
  choice = saved.holdings.choice_in(library_id, year)
  Question {
    journal_id,
    title: saved.title,
    issn: saved.issn,
    length: saved.length,
    library_id,
    year,
    choice,
  }
}

pub fn row_for(id: Str, saved: Journal, library_id: Str, library_ids: [Text], year: Int) -> Row {
  claim is_true_row(result, id, saved, library_id, year)

  Row {
    question: question_for(id, saved, library_id, year),
    position: coverage.position(saved.holdings, library_id, year),
    earlier: coverage.earlier_answer(saved.holdings, library_id, year),
    is_bound: saved.holdings.is_bound(library_id, year),
    coverage: coverage.measure(saved.holdings, library_ids, year),
  }
}

// The lock is shown exactly when `Holdings.answer` would refuse a withdrawal.
spec fn is_true_row(row: Row, id: Str, saved: Journal, library_id: Str, year: Int) -> Bool {
  row.question.journal_id == id
    and row.question.title == saved.title
    and row.question.issn == saved.issn
    and row.question.length == saved.length
    and row.is_bound == holdings.promise_binds(saved.holdings, library_id, year)
    and coverage.is_true_position(row.position, saved.holdings, library_id, year)
    and coverage.is_true_coverage(row.coverage, saved.holdings, year)
}

export query list(user: User, db: State) -> List<Row> {
  claim if succeeds {
    db.placements.row(user.id) is some(own)
      and result.size == db.journals.entries().size
      and every i, (id, saved) in db.journals.entries() {
        is_true_row(result[i], id, saved, own, db.year())
      }
  }

  viewer = access.viewer(db, user)
  (library_id, library_ids) = (access.own_library(db, user.id), access.library_ids(db, viewer))
  access.titles(db, viewer)
    .map(((id, saved)) => row_for(id, saved, library_id, library_ids, db.year()))
}

// Gives none if the user has no library, or no questionnaire is open.
export query one(user: User, db: State, id: Text) -> Row? {
  claim if succeeds and result is some(row) {
    db.placements.row(user.id) is some(own)
      and db.journals.row(id) is some(saved)
      and is_true_row(row, id, saved, own, db.year())
  }

  viewer = access.viewer(db, user)
  (library_id, open) = (try viewer.library_id, try db.questionnaire)
  row_for(id, access.title(db, viewer, id), library_id, access.library_ids(db, viewer), open.year)
}

// Gives one answer to each of these questions. If any is refused, none is saved.
export mutation give(edit db: State, edit tx: Tx, seen: Seen<List<Question>>, choice: Choice) {
  spec own = (old db).placements.row((old tx).user_id) else ""
  spec asked = seen.value.map(question => question.journal_id)

  spec is_up_to_date = every question in seen.value {
    (old db).journals.row(question.journal_id) is some(row)
      and question == question_for(question.journal_id, row, own, (old db).year())
  }

  claim succeeds
    == ((old db).placements.row((old tx).user_id) is not none
      and (old db).questionnaire is not none
      and is_up_to_date
      and every id in asked { may_answer(old db, id, own, choice) })

  // The answer is saved for each of those titles, and for no other.
  claim if succeeds {
    every id in asked { has_answer(db, id, own, choice) }
  }

  claim every id: Text {
    asked.has(id) or identical(db.journals.row(id), (old db).journals.row(id))
  }

  (library_id, year) = (access.own_library(db, tx.user_id), db.year())
  _ = years.check_is_open(db, year)

  ids = seen.value.map(question => question.journal_id)
  seen.check_unchanged(
    ids.map(id => question_for(id, access.title_to_change(db, id), library_id, year))
  )
  for done, id in ids {
    invariant every earlier in ids[..done] {
      may_answer(old db, earlier, own, choice) and has_answer(db, earlier, own, choice)
    }

    invariant every other: Text {
      ids[..done].has(other) or identical(db.journals.row(other), (old db).journals.row(other))
    }

    var saved = access.title_to_change(db, id)
    if saved.holdings.choice_in(library_id, year) == choice { continue }
    saved.holdings.answer(library_id, choice, year) catch refusal {
      fail calls.invalid("“{saved.title}”: {explain(refusal)} Nothing was saved.")
    }

    db.journals.put(id, saved)
    history.record(edit db, edit tx, id, library_id, :answered(choice, year))
  }
}

spec fn may_answer(db: State, journal_id: Str, library_id: Str, choice: Choice) -> Bool {
  db.journals.row(journal_id) is some(saved)
    and saved.holdings.by_library.get(library_id) is not some(:discarded(_, _))
    and (choice == :keep or not holdings.promise_binds(saved.holdings, library_id, db.year()))
}

spec fn has_answer(db: State, journal_id: Str, library_id: Str, choice: Choice) -> Bool {
  db.journals.row(journal_id) is some(saved)
    and saved.holdings.by_library.get(library_id) == some(:answered(choice, db.year()))
}

pub table explain(refusal: Refusal) -> Str {
  :already_discarded => "your library has already discarded its set."
  :promise_is_needed => "a discard relies on your promise, until another library takes your place."
  :not_wished        => "your library hasn't said this year that it wishes to discard its set."
  :too_few_promises  => "too few other libraries are promising to keep it, so hold on to your set."
}
