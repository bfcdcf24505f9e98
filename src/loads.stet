// Answering the questionnaire from a spreadsheet.
import calls { Seen }
import fields
import server/backend { Tx, User }
import ./access
import ./answer_sheets
import ./answers { Question }
import ./coverage
import ./holdings { Choice, Holding, Holdings, Round }
import ./journal { Journal }
import ./matching { Match, Reason, Verdict }
import ./safeguards
import ./state { State }
import ./undo
import ./years

// `picked` is only for a sheet with no Answer column. `answers_the_rest` asks for Don't hold for
// the titles that aren't in it.
pub data Load { sheet: Text, picked: Choice? = none, answers_the_rest: Bool = false }

pub type Treatment = answer(Choice) | set_aside(Reason) | passed_over | left_alone

pub data Answer { question: Question, choice: Choice }

pub Answer is fields.Fields

// What a librarian agrees to by saving. `withheld` has the titles that are set aside or passed
// over, by id. Their names aren't in it, and nor are the titles that are left alone, so a change to
// those doesn't stop a save.
pub data Plan { year: Int, library_id: Text, answers: List<Answer>, withheld: Map<Text, Treatment> }

// A line as it was written, with the name that it matched or the reason that it's set aside.
pub data ShownLine { number: Int, title: Text, issn: Text, listed_as: Text?, reason: Reason? }

pub ShownLine is fields.Fields

pub data Preview {
  plan: Plan,
  set_aside: List<ShownLine> = [],
  other_names: List<ShownLine> = [],
  ignored: List<ShownLine> = [],
  passed_over: List<Question> = [],
}

// If the sheet needs an answer to be picked, this is refused with the code "pick_an_answer".
export query preview(user: User, db: State, load: Load) -> Preview {
  library_id = access.active_library(db, user.id)
  _ = years.check_is_open(db, db.year())
  titles = access.titles(db, access.viewer(db, user))
  (matches, scope) = match_sheet(titles, load)

  var shown = Preview { plan: plan_for(titles, matches, scope, library_id, db.round()) }
  for found in matches { shown.add_line(found) }
  for (id, saved) in titles {
    if shown.plan.withheld.get(id) is some(:passed_over) {
      shown.passed_over.push(answers.question_for(id, saved, library_id, db.year()))
    }
  }

  shown
}

// The plan is worked out again here, so a caller can't save one that the sheet doesn't lead to.
export mutation save(edit db: State, edit tx: Tx, load: Load, seen: Seen<Plan>) {
  spec was = old db
  spec shown = seen.value
  spec own = was.placements.row((old tx).user_id) else ""

  // The preview's answers are saved, for its year and library and on its terms, and no others are.
  claim if succeeds {
    shown.year == db.year() and shown.library_id == own and every it in shown.answers {
      answers.are_put_to(was, (old tx).user_id, [it.question])
        and answers.has_answer(db, it.question.journal_id, own, it.choice)
    }
  }

  claim every id: Text {
    identical(db.journals.row(id), was.journals.row(id))
      or any it in shown.answers { it.question.journal_id == id }
  }

  // The buttons would have accepted each.
  claim if succeeds {
    every it in shown.answers {
      answers.may_answer(was, it.question.journal_id, own, it.choice)
    }
  }

  // A save that answers anything becomes the load to undo, with what each of its answers replaced.
  claim if succeeds {
    every it in shown.answers {
      db.last_loads.row(own) is some(last)
        and last.replaced.get(it.question.journal_id) is some(replaced)
        and replaced.was == was.holding_on_file(it.question.journal_id, own)
    }
  }

  // Nothing is discarded, reported or found.
  claim if succeeds {
    every id: Text {
      every library_id: Text {
        db.holding_on_file(id, library_id) == was.holding_on_file(id, library_id)
          or (library_id == own
            and was.holding_on_file(id, own) is not some(:discarded(_, _) | :missing)
            and db.holding_on_file(id, own) is some(:answered(_, _)))
      }
    }
  }

  // A promise is only made or taken back by a line that gives its title that answer.
  claim if succeeds {
    every it in shown.answers {
      (it.choice != :keep
          and not safeguards.promise_stands(was.holding_on_file(it.question.journal_id, own)))
        or is_written(it, match_sheet(was.journals.entries(), load).0)
    }
  }

  library_id = access.active_library(db, tx.user_id)
  _ = years.check_is_open(db, db.year())
  titles = access.titles(db, access.librarian(db, tx.user_id))
  (matches, scope) = match_sheet(titles, load)

  plan = plan_for(titles, matches, scope, library_id, db.round())
  seen.check_unchanged(plan)
  choices = Map.of(plan.answers, it => (copy it.question.journal_id, it.choice))
  prove every it in plan.answers { choices.get(it.question.journal_id) == it.choice }
  replaced = undo.replacements(db, library_id, choices)
  answers.save_all(edit db, edit tx, library_id, choices)
  prove every id, it in replaced { was.holding(id, library_id) == it.was }
  prove every id, _ in replaced {
    choices.get(id) is some(choice) and answers.has_answer(db, id, library_id, choice)
  }

  prove every id, it in replaced { db.holding(id, library_id) == it.now }
  undo.remember(edit db, edit tx, library_id, replaced)
}

// Which titles a load may answer.
data Scope { only_fills: Bool, answers_the_rest: Bool }

fn match_sheet(titles: [(Text, Journal)], load: Load) -> (List<Match>, Scope) {
  // No line's answer is made up. A pick is only used for a sheet that has no Answer column.
  claim if succeeds {
    result.0.map(it => it.line) == answer_sheets.read(load.sheet).lines
  }

  claim if succeeds {
    every it in result.0 {
      if it.verdict is :answer(choice) {
        if answer_sheets.read(load.sheet).has_answers {
          it.line.answer == :known(choice)
        } else {
          load.picked == choice
        }
      }
    }
  }

  sheet = answer_sheets.read(load.sheet)
  if not sheet.has_answers and load.picked is none {
    fail calls.invalid("That sheet has no Answer column, so pick one answer for its lines.")
      .with_code("pick_an_answer")
  }

  picked = if sheet.has_answers { none } else { load.picked }
  scope = Scope { only_fills: not sheet.has_answers, answers_the_rest: load.answers_the_rest }
  (matching.match_all(titles, sheet.lines, picked), scope)
}

fn plan_for(
  titles: [(Text, Journal)],
  matches: [Match],
  scope: Scope,
  library_id: Str,
  round: Round,
) -> Plan {
  proved require titles.all_distinct(it => it.0)
  claim result.answers.all_distinct(it => it.question.journal_id)
  claim result.year == round.year and result.library_id == library_id
  claim every it in result.answers {
    any (id, saved) in titles {
      it.question == answers.question_for(id, saved, library_id, round.year)
        and (is_written(it, matches)
          or is_of_the_rest(it, matches, saved.holdings.by_library.get(library_id)))
    }
  }

  verdicts = matching.verdicts(matches)
  var plan = Plan { year: round.year, library_id, answers: [], withheld: Map() }
  for (id, saved) in titles {
    treatment = treat(saved.holdings, verdicts.get(id), scope, library_id, round)
    match treatment {
      :answer(choice) => plan.answers.push(Answer {
        question: answers.question_for(id, saved, library_id, round.year),
        choice,
      })
      :set_aside(_) | :passed_over => plan.withheld[id] = treatment
      :left_alone => {}
    }
  }

  plan
}

// `verdict` is none if no line matches the title.
fn treat(
  held: Holdings,
  verdict: Verdict?,
  scope: Scope,
  library_id: Str,
  round: Round,
) -> Treatment {
  // A line's new answer is given exactly when the buttons would accept it, unless it only fills.
  claim if verdict is some(:answer(choice)) and not round.departed.has(library_id) {
    said = held.by_library.get(library_id)
    is_answered = said is some(:answered(_, year)) and year == round.year
    (result == :answer(choice))
      == (said != some(:answered(choice, round.year))
        and not (scope.only_fills and is_answered)
        and said is not some(:discarded(_, _) | :missing)
        and (choice == :keep or not holdings.promise_binds(held, library_id, round)))
  }

  match verdict {
    none if scope.answers_the_rest => treat_absence(held, library_id, round)
    none | some(:blank) => :left_alone
    some(:set_aside(reason)) => :set_aside(reason)
    some(:answer(choice)) => {
      current = held.choice_in(library_id, round.year)
      if current == choice or (scope.only_fills and current is not none) { return :left_alone }
      match held.by_library.get(library_id) {
        some(:discarded(_, _)) => :set_aside(:discarded)
        some(:missing) => :set_aside(:missing)
        _ if choice != :keep and held.is_bound(library_id, round) => :set_aside(:bound)
        else => :answer(choice)
      }
    }
  }
}

fn treat_absence(held: Holdings, library_id: Str, round: Round) -> Treatment {
  if coverage.position(held, library_id, round) is not (:silent | :held_over) { return :left_alone }
  match coverage.earlier_answer(held, library_id, round.year)?.choice {
    some(:keep | :wish_to_discard) => :passed_over
    else => :answer(:not_held)
  }
}

fn Preview.add_line(edit self, found: Match) {
  Match { line, ids, verdict, listed_as } = found
  shown = ShownLine {
    number: line.number,
    title: line.title,
    issn: line.issn,
    listed_as,
    reason: none,
  }

  id = ids.first() else return @ignored.push(shown)
  if listed_as is not none { @other_names.push(shown) }
  match (verdict, @plan.withheld.get(id)) {
    (:set_aside(reason), _) | (:answer(_), some(:set_aside(reason))) =>
      @set_aside.push(ShownLine { ..shown, reason })
    else => {}
  }
}

// ## The words that claims are written in

spec fn is_written(answer: Answer, matches: [Match]) -> Bool {
  any it in matches {
    it.ids.has(answer.question.journal_id) and it.verdict == :answer(answer.choice)
  }
}

// No line matches the title, and the library has never answered or last said that it lacks it.
spec fn is_of_the_rest(answer: Answer, matches: [Match], holding: Holding?) -> Bool {
  answer.choice == :not_held
    and holding is none | some(:answered(:not_held, _) | :outdated(:not_held, _))
    and every it in matches { not it.ids.has(answer.question.journal_id) }
}
