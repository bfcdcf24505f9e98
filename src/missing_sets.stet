// A library reports that a set which it promised isn't on its shelves, or that it has turned up.
import calls { Seen }
import server/backend { Tx }
import ./access
import ./answers { Question }
import ./history
import ./holdings { Holding }
import ./letters
import ./state { State }

pub type Reason = state.Remark

export mutation report(edit db: State, edit tx: Tx, seen: Seen<Question>, reason: Reason) {
  spec asked = seen.value.journal_id
  spec own = (old db).placements.row((old tx).user_id) else ""

  // Any promise can be reported from an up-to-date screen, however much relies on it.
  claim if answers.are_put_to(old db, (old tx).user_id, [seen.value]) {
    succeeds
      == ((old db).holding_on_file(asked, own) is some(:answered(:keep, _) | :outdated(:keep, _)))
  }

  claim if succeeds { db.holding_on_file(asked, own) is some(:missing) }

  (library_id, id) = (access.active_library(db, tx.user_id), seen.value.journal_id)
  var saved = access.title_to_change(db, id)
  seen.check_unchanged(answers.question_for(id, saved, library_id, db.year()))
  saved.holdings.report_missing(library_id) catch refusal {
    fail calls.invalid("“{saved.title}”: {answers.explain(refusal)}")
  }

  db.journals.put(id, saved)
  history.record(edit db, edit tx, id, library_id, :reported_missing(reason))
  letters.tell_coordinators(edit tx, library_id)
}

// This is a promise for the open year.
export mutation mark_found(edit db: State, edit tx: Tx, seen: Seen<Question>) {
  spec own = (old db).placements.row((old tx).user_id) else ""
  claim if succeeds {
    db.holding_on_file(seen.value.journal_id, own) == some(:answered(:keep, db.year()))
  }

  (library_id, id) = (access.active_library(db, tx.user_id), seen.value.journal_id)
  var saved = access.title_to_change(db, id)
  seen.check_unchanged(answers.question_for(id, saved, library_id, db.year()))
  saved.holdings.mark_found(library_id, db.round()) catch refusal {
    fail calls.invalid("“{saved.title}”: {answers.explain(refusal)}")
  }

  db.journals.put(id, saved)
  history.record(edit db, edit tx, id, library_id, :found(db.year()))
}
