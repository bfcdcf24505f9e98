// Marking a library as having left the consortium, and undoing that.
import calls { Seen }
import server/backend { Staff, Tx, User }
import ./access { Viewer }
import ./account
import ./coverage
import ./holdings { Holdings, Round }
import ./state { Departure, State }

// `falling_short` is how many covered titles wouldn't be without this library.
pub data Warning { key library_id: Text, library: Text, falling_short: Int }

pub data Mark { key library_id: Text, person: Text, at: Moment }

export query warning(staff: Staff, db: State, id: Text) -> Warning {
  claim if succeeds {
    result.falling_short
      == db.journals.entries().count(((_, it)) => falls_short(it.holdings, id, db.round()))
  }

  (viewer, round) = (access.viewer(db, User.of_staff(staff)), db.round())
  falling_short = access.titles(db, viewer).count(((_, saved)) => {
    held = saved.holdings
    held.by_library.count((library, it) => round.counts(library, it)) >= held.minimum
      and not held.can_spare(id, round)
  })

  Warning { library_id: id, library: access.library(db, viewer, id).name, falling_short }
}

export mutation mark(staff: Staff, edit db: State, edit tx: Tx, seen: Seen<Warning>) {
  // The coordinator was told just how many titles this leaves short.
  claim if succeeds {
    seen.value.falling_short == (old db).journals.entries()
      .count(((_, it)) => falls_short(it.holdings, seen.value.library_id, (old db).round()))
  }

  claim if succeeds { db.departures.has(seen.value.library_id) }
  claim identical(db.journals, (old db).journals)

  Warning { library_id, library, .. } = seen.value
  if db.departures.has(library_id) {
    fail calls.invalid("{library} is already marked as having left.")
  }

  seen.check_unchanged(warning(staff, db, library_id))
  db.departures[library_id] = Departure { user_id: tx.user_id, at: tx.now }
}

export mutation undo(staff: Staff, edit db: State, seen: Seen<Mark>) {
  claim if succeeds { not db.departures.has(seen.value.library_id) }
  claim identical(db.journals, (old db).journals)

  id = seen.value.library_id
  seen.check_unchanged(mark_of(db, access.viewer(db, User.of_staff(staff)), id) else return)
  db.departures.swap_remove(id)
}

pub fn mark_of(db: State, _viewer: Viewer, library_id: Str) -> Mark? {
  Departure { user_id, at } = try db.departures.get(library_id)
  Mark { library_id, person: account.name_of(db, user_id), at }
}

// The title is covered, but not by the other libraries alone.
spec fn falls_short(held: Holdings, library_id: Str, round: Round) -> Bool {
  coverage.promises(held, round) >= held.minimum
    and holdings.others(held, library_id, round) < held.minimum
}
