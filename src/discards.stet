// The sets that a library wishes to discard, and confirming that it will.
import calls { Seen }
import fields
import server/backend { Tx, User }
import ./access
import ./answers { Question }
import ./changes
import ./coverage
import ./history
import ./holdings { Holdings, Round }
import ./journal { Journal }
import ./state { State }

pub type Stage = cleared | waiting | discarded

// `keepers` names the libraries whose promises count. The page sends all of this back with
// a confirmation, since a note or a change of keeper could be a reason to hold on to the set. Once
// it's confirmed, `question` keeps the name and ISSN that it then had, and `is_at_risk` says
// whether fewer libraries are now committed than it relied on.
pub data Discard {
  question: Question,
  stage: Stage,
  minimum: Int,
  keepers: List<Text>,
  notes: Int,
  is_at_risk: Bool = false,
}

pub Discard is fields.Fields

spec fn is_ready(db: State, user_id: Str, journal_id: Str) -> Bool {
  db.placements.row(user_id) is some(own)
    and db.journals.row(journal_id) is some(saved)
    and holdings.may_discard(saved.holdings, own, db.round())
}

spec fn is_confirmed(db: State, user_id: Str, journal_id: Str) -> Bool {
  db.placements.row(user_id) is some(own)
    and db.journals.row(journal_id) is some(saved)
    and saved.holdings.by_library.get(own) is some(:discarded(_, _))
}

// The row has the title's terms, keepers and notes as they are now, apart from the name and ISSN of
// a discard that's been confirmed.
spec fn is_up_to_date(shown: Discard, db: State, user_id: Str) -> Bool {
  id = shown.question.journal_id
  db.placements.row(user_id) is some(own)
    and db.journals.row(id) is some(saved)
    and Question { ..shown.question, title: saved.title, issn: saved.issn }
      == answers.question_for(id, saved, own, db.year())
    and (shown.stage is :discarded
      or (shown.question.title == saved.title and shown.question.issn == saved.issn))
    and shown.minimum == saved.holdings.minimum
    and shown.keepers == changes.keepers_of(db.libraries, saved.holdings, db.round())
    and shown.notes == db.note_count(id)
    and shown.is_at_risk == has_lost_commitments(saved.holdings, own, db.round())
}

spec fn has_lost_commitments(held: Holdings, library_id: Str, round: Round) -> Bool {
  held.by_library.get(library_id) is some(:discarded(relied_on, _))
    and held.by_library.count((id, _) => coverage.is_committed(held, id, round)) < relied_on
}

export query list(user: User, db: State) -> List<Discard> {
  claim if succeeds {
    every row in result { is_up_to_date(row, db, user.id) }
  }

  // A title is shown as ready exactly when its discard would be accepted.
  claim if succeeds {
    every row in result {
      (row.stage is :cleared) == is_ready(db, user.id, row.question.journal_id)
    }
  }

  claim if succeeds {
    every (id, _) in db.journals.entries() {
      if is_ready(db, user.id, id) {
        any row in result { row.question.journal_id == id }
      }
    }
  }

  // "Discarded" lets a set leave the shelf too, so that's only shown once it has been confirmed.
  claim if succeeds {
    every row in result {
      (row.stage is :discarded) == is_confirmed(db, user.id, row.question.journal_id)
    }
  }

  viewer = access.viewer(db, user)
  (library_id, round) = (access.own_library(db, user.id), db.round())

  var discards = List<Discard>()
  for (id, saved) in access.titles(db, viewer) {
    held = saved.holdings
    stage: Stage = match coverage.position(held, library_id, round) {
      :wishes_to_discard => if held.is_cleared(library_id, round) { :cleared } else { :waiting }
      :discarded => :discarded
      else => continue
    }

    var row = row_for(db, id, saved, library_id, round, stage)
    if stage is :discarded
        and history.former_labels(db, viewer, id, saved).get(library_id) is some(label) {
      row.question = Question { ..row.question, title: label.title, issn: label.issn }
    }

    discards.push(row)
  }

  discards
}

fn row_for(
  db: State,
  id: Str,
  saved: Journal,
  library_id: Str,
  round: Round,
  stage: Stage,
) -> Discard {
  Discard {
    question: answers.question_for(id, saved, library_id, round.year),
    stage,
    minimum: saved.holdings.minimum,
    keepers: keeper_names(db, saved.holdings, round),
    notes: db.note_count(id),
    is_at_risk: is_at_risk(saved.holdings, library_id, round),
  }
}

fn is_at_risk(held: Holdings, library_id: Str, round: Round) -> Bool {
  claim result == has_lost_commitments(held, library_id, round)

  some(:discarded(relied_on, _)) = held.by_library.get(library_id) else return false
  coverage.count_committed(held, round) < relied_on
}

// The promises are counted here, whatever the page showed. Changes take effect one at a time, so
// none can be withdrawn between the count and the save.
export mutation confirm(edit db: State, edit tx: Tx, seen: Seen<Discard>) {
  spec was = old db
  spec user_id = (old tx).user_id
  spec shown = seen.value
  spec asked = shown.question.journal_id
  claim succeeds
    == (is_up_to_date(shown, was, user_id)
      and shown.stage is :cleared
      and is_ready(was, user_id, asked))
  claim db.journals.differs_only_at(was.journals, asked)
  claim if succeeds { is_confirmed(db, user_id, asked) }

  (library_id, round) = (access.active_library(db, tx.user_id), db.round())
  id = seen.value.question.journal_id
  var saved = access.title_to_change(db, id)
  current = row_for(db, id, saved, library_id, round, :cleared)
  saved.holdings.discard(library_id, round) catch refusal {
    fail calls.invalid("“{saved.title}” wasn't cleared: {answers.explain(refusal)}")
  }

  // This comes second, so that a librarian who has to keep their set is told why.
  seen.check_unchanged(current)
  db.journals.put(id, saved)
  keepers = keeper_names(db, saved.holdings, round)
  history.record(edit db, edit tx, id, library_id, :discarded(keepers))
}

fn keeper_names(db: State, held: Holdings, round: Round) -> List<Text> {
  claim result == changes.keepers_of(db.libraries, held, round)

  ids = held.by_library.keys()
    .filter(id => held.by_library.get(id) is some(holding) and round.counts(id, holding))
  ids.map(id => db.library_name(id)).sorted()
}
