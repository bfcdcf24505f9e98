// The consortium at a glance, and what's waiting for one's own library.
import server/backend { User }
import ./access { Viewer }
import ./coverage
import ./holdings { Round }
import ./journal { Journal }
import ./state { State }
import ./tallies
import ./titles { TitleRow }

pub type Outcome = state.Outcome

// `unwanted` has the first few titles that some library wishes to discard and none is keeping.
// `libraries` and `finished` leave out those that have left.
pub data Overview {
  outcome: Outcome,
  libraries: Int,
  finished: Int,
  unwanted: List<TitleRow>,
  unwanted_count: Int,
  earlier: List<Outcome>,
}

pub data Chores { unanswered: Int = 0, cleared: Int = 0 }

const most_unwanted = 6

export query consortium(user: User, db: State) -> Overview {
  claim if succeeds {
    counts_every_title(result.outcome, db.journals.entries(), db.round())
  }

  claim if succeeds {
    every row in result.unwanted {
      titles.is_true_row(row, db) and row.coverage.status is :no_keeper
    }
  }

  viewer = access.viewer(db, user)
  saved = access.titles(db, viewer)
  library_ids = access.library_ids(db, viewer).filter(id => not db.departures.has(id))
  unwanted = titles.rows(db, viewer)
    .filter(row => row.coverage.status is :no_keeper and row.coverage.wishing > 0)
    .sorted_by(row => -row.coverage.wishing)

  Overview {
    outcome: outcome_so_far(db, viewer),
    libraries: library_ids.size,
    finished: library_ids.count(id => tallies.of_library(saved, id, db.round()).unanswered == 0),
    unwanted: unwanted[..min(most_unwanted, unwanted.size)],
    unwanted_count: unwanted.size,
    earlier: access.outcomes(db, viewer),
  }
}

spec fn counts_every_title(outcome: Outcome, listed: [(Text, Journal)], round: Round) -> Bool {
  outcome.covered + outcome.short + outcome.no_keeper == listed.size
    and outcome.no_keeper
      == listed.count(((_, it)) => not coverage.has_commitment(it.holdings, round))
    and outcome.covered
      == listed.count(((_, it)) => coverage.promises(it.holdings, round) >= it.holdings.minimum)
}

pub fn outcome_so_far(db: State, viewer: Viewer) -> Outcome {
  claim counts_every_title(result, db.journals.entries(), db.round())

  (library_ids, round) = (access.library_ids(db, viewer), db.round())
  var outcome = Outcome { year: round.year }
  listed = access.titles(db, viewer)
  for done, (_, saved) in listed {
    invariant counts_every_title(outcome, listed[..done], round)

    match coverage.measure(saved.holdings, library_ids, round).status {
      :covered => outcome.covered += 1
      :short => outcome.short += 1
      :no_keeper => outcome.no_keeper += 1
    }

    discards =
      saved.holdings.by_library.count((_, it) => it is :discarded(_, when) and when == round.year)
    outcome.freed += saved.length * discards
  }

  outcome
}

export query chores(user: User, db: State) -> Chores {
  claim if succeeds and db.placements.row(user.id) is some(own) {
    result.cleared == db.journals.entries()
      .count(((_, it)) => holdings.may_discard(it.holdings, own, db.round()))
  }

  viewer = access.viewer(db, user)
  library_id = viewer.library_id else return Chores {}
  (saved, round) = (access.titles(db, viewer), db.round())
  Chores {
    unanswered: tallies.of_library(saved, library_id, round).unanswered,
    cleared: saved.count(((_, title)) => title.holdings.is_cleared(library_id, round)),
  }
}
