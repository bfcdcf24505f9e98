// The yearly questionnaire. Opening one closes the one before it.
import calls { Edit }
import time
import server/backend { Now, Staff, Tx, User }
import ./access
import ./letters
import ./overview
import ./state { State }

pub data Questionnaire { year: Int, due: time.Date }

export query current(user: User, db: State) -> Questionnaire? {
  _ = access.viewer(db, user)
  db.questionnaire.map(saved => Questionnaire { year: saved.year, due: saved.due })
}

// No answer is touched. Each has its year, and so stops counting by itself.
export mutation open(
  staff: Staff,
  edit db: State,
  edit tx: Tx,
  now: Now,
  year: Int,
  due: time.Date,
) {
  if year <= db.year() {
    fail calls.invalid("The {db.year()} questionnaire has already been opened.", field: "year")
  }

  // There's no going back, so a slip of the finger mustn't skip decades.
  this_year = Int(time.date(now).year)
  if year < this_year or year > this_year + 1 {
    fail calls.invalid("Only {this_year} or {this_year + 1} can be opened now.", field: "year")
  }

  check_is_ahead(due, now)
  if db.questionnaire is not none {
    outcome = overview.outcome_so_far(db, access.viewer(db, User.of_staff(staff)))
    db.outcomes.put(outcome.year, outcome)
  }

  db.questionnaire = state.Questionnaire { year, due }
  for library_id in db.libraries.all().keys() {
    letters.write_to(db, edit tx, library_id, :questionnaire)
  }
}

export mutation set_due(
  _: Staff,
  edit db: State,
  now: Now,
  year: Int,
  change: Edit<time.Date>,
) -> time.Date {
  due = change.over(check_is_open(db, year).due)
  check_is_ahead(due, now)
  db.questionnaire = state.Questionnaire { year, due }
  due
}

// Returns the open questionnaire, if it's for that year.
pub fn check_is_open(db: State, year: Int) -> state.Questionnaire {
  saved = db.questionnaire else fail calls.invalid("The questionnaire hasn't opened yet.")
  if saved.year != year { fail calls.invalid("The {year} questionnaire has closed.") }
  saved
}

fn check_is_ahead(due: time.Date, now: Moment) {
  if due < time.date(now) {
    fail calls.invalid("That date has already passed.", field: "due")
  }
}
