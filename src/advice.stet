// What the coordinator's list of whom to ask has to say. Only claims use these functions.
import ./access
import ./coverage
import ./holdings { Holdings }
import ./shortfalls { Approach, Prospect, Shortfall }
import ./state { State }
import ./tallies

pub spec fn is_sound(row: Shortfall, db: State) -> Bool {
  is_true_row(row, db) and has_enough(row) and puts_bound_first(row) and spares_the_heavy(row)
}

pub spec fn lists_each_shortfall(rows: [Shortfall], db: State) -> Bool {
  rows.all_distinct(row => row.id) and every (id, saved) in db.journals.entries() {
    coverage.promises(saved.holdings, db.round()) >= saved.holdings.minimum
      or any row in rows { row.id == id }
  }
}

// The row is about a title that falls short, and lists each library that's been asked for it or
// could be suggested, just once.
pub spec fn is_true_row(row: Shortfall, db: State) -> Bool {
  db.journals.row(row.id) is some(saved)
    and row.title == saved.title
    and row.length == saved.length
    and coverage.is_true_coverage(row.coverage, saved.holdings, db.round())
    and row.coverage.status is not :covered
    and are_true_prospects(row.prospects, db, row.id, saved.holdings)
}

pub spec fn are_true_prospects(prospects: [Prospect], db: State, id: Text, held: Holdings) -> Bool {
  prospects.all_distinct(it => it.library_id)
    and (every prospect in prospects { is_true_prospect(prospect, db, id, held) })
    and every library_id: Text {
      if db.libraries.row(library_id) is not none
          and (may_be_suggested(db, id, held, library_id) or is_awaited(db, id, held, library_id)) {
        any prospect in prospects { prospect.library_id == library_id }
      }
    }
}

pub spec fn is_true_prospect(shown: Prospect, db: State, id: Text, held: Holdings) -> Bool {
  library_id = shown.library_id
  db.libraries.row(library_id)?.name == shown.library
    and shown.committed.units == tallies.commitment(db.journals.entries(), library_id, db.round())
    and shown.is_bound == holdings.promise_binds(held, library_id, db.round())
    and (shown.approach is :suggested | :holder) == may_be_suggested(db, id, held, library_id)
    and (shown.approach is :asked) == is_awaited(db, id, held, library_id)
}

// It hasn't left, and its latest answer says that it has the set. This year it hasn't
// promised, been asked or declined.
pub spec fn may_be_suggested(db: State, id: Text, held: Holdings, library_id: Text) -> Bool {
  not db.departures.has(library_id)
    and access.request_on_file(db, library_id, id) is none
    and match held.by_library.get(library_id) {
      some(:answered(:wish_to_discard, _) | :outdated(:keep | :wish_to_discard, _)) => true
      some(:answered(:keep, year)) => year != db.year()
      else => false
    }
}

// It's been asked this year, and hasn't left, declined, promised, or said that its set is gone.
pub spec fn is_awaited(db: State, id: Text, held: Holdings, library_id: Text) -> Bool {
  access.request_on_file(db, library_id, id) is some(request)
    and request.declined is none
    and not db.departures.has(library_id)
    and match held.by_library.get(library_id) {
      some(:discarded(_, _) | :missing) => false
      some(:answered(:keep | :not_held, year)) => year != db.year()
      else => true
    }
}

// The suggestions make up what the promises and requests leave lacking, or else every holder is
// suggested.
pub spec fn has_enough(row: Shortfall) -> Bool {
  tally(row, :suggested) == min(lacking(row), tally(row, :suggested) + tally(row, :holder))
}

pub spec fn lacking(row: Shortfall) -> Int {
  max(0, row.coverage.minimum - row.coverage.promised - tally(row, :asked))
}

pub spec fn tally(row: Shortfall, approach: Approach) -> Int {
  row.prospects.count(it => it.approach == approach)
}

// A holder that's bound to keep the title anyway isn't passed over for one that's free.
pub spec fn puts_bound_first(row: Shortfall) -> Bool {
  every chosen in row.prospects {
    every other in row.prospects {
      if chosen.approach is :suggested and other.approach is :holder and other.is_bound {
        chosen.is_bound
      }
    }
  }
}

// What a library would take on if it granted all that these rows ask or suggest, in centimeters.
pub spec fn extra_load(rows: [Shortfall], library_id: Text) -> Int {
  rows.sum(row => share(row, library_id))
}

pub spec fn share(row: Shortfall, library_id: Text) -> Int {
  if any it in row.prospects { it.library_id == library_id and is_burdened(it) } {
    row.length.units
  } else {
    0
  }
}

pub spec fn is_burdened(prospect: Prospect) -> Bool {
  prospect.approach is :asked | :suggested and not prospect.is_bound
}

pub spec fn shows_planned_loads(rows: [Shortfall]) -> Bool {
  every row in rows {
    every it in row.prospects {
      it.planned.units == it.committed.units + extra_load(rows, it.library_id)
    }
  }
}

// No library is asked for more shelf if it already keeps more than another holder would, even once
// that one had granted everything.
pub spec fn spares_the_heavy(row: Shortfall) -> Bool {
  every chosen in row.prospects {
    every other in row.prospects {
      if chosen.approach is :suggested and not chosen.is_bound and other.approach is :holder {
        chosen.committed <= other.planned
      }
    }
  }
}
