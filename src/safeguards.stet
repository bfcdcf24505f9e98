// The brief's rules, as tests of one title's holdings before and after a change. `State.rules` runs
// them on whatever is about to be saved. They call nothing in holdings.stet, so that a mistake
// there can't be repeated here.
import ./holdings { Holding, Holdings, Replacement, Round }

// Claiming this of each step that a library can take keeps the proof of `State.rules` short.
pub spec fn all_pass(was: Holdings, now: Holdings, library: Text, round: Round) -> Bool {
  speaks_for_itself(was, now, library, round.year)
    and leaves_enough(was, now, round)
    and respects_discards_and_reports(was, now, round)
}

// These are the tests that an undo has to pass too. They don't limit a withdrawal.
pub spec fn respects_discards_and_reports(was: Holdings, now: Holdings, round: Round) -> Bool {
  discards_were_wished(was, now, round.year)
    and discards_are_cleared(was, now, round)
    and reports_hold_promises(was, now, round.year)
    and discards_are_final(was, now)
    and (backs_its_discards(now) or not backs_its_discards(was))
}

// Only `library`'s entry has changed, and it's dated `year`.
pub fn speaks_for_itself(was: Holdings, now: Holdings, library: Text?, year: Int) -> Bool {
  was.by_library.all((id, _) => now.by_library.has(id)) and now.by_library.all((id, holding) => {
    is_timely = match holding {
      :answered(_, dated) | :discarded(_, dated) => dated == year
      :missing => true
      :outdated(_, _) => false
    }

    was.by_library.get(id) == holding or (library == id and is_timely)
  })
}

// What an undo has to do: `library`'s entry goes from the load's answer to the one that it
// replaced, and no other changes.
pub fn goes_back(was: Holdings, now: Holdings, library: Str, replaced: Replacement) -> Bool {
  was.by_library.get(library) == replaced.now
    and now.by_library.get(library) == replaced.was
    and now.minimum == was.minimum
    and was.by_library.all((id, holding) => id == library or now.by_library.get(id) == holding)
    and now.by_library.all((id, _) => was.by_library.has(id))
}

// What a renaming has to do: each of this year's answers is outdated, and no other entry changes.
pub fn outdates_this_year(was: Holdings, now: Holdings, year: Int) -> Bool {
  now.by_library.all((id, _) => was.by_library.has(id)) and was.by_library.all((id, holding) => {
    now.by_library.get(id) == match holding {
      :answered(choice, given) if given == year => some(:outdated(choice, year))
      else => some(holding)
    }
  })
}

pub fn discards_were_wished(was: Holdings, now: Holdings, year: Int) -> Bool {
  now.by_library.all((id, holding) => {
    holding is not :discarded(_, _)
      or was.by_library.get(id) == holding
      or was.by_library.get(id) == some(:answered(:wish_to_discard, year))
  })
}

pub fn discards_are_cleared(was: Holdings, now: Holdings, round: Round) -> Bool {
  now.by_library.all((id, holding) => {
    :discarded(relied_on, _) = holding else return true
    was.by_library.get(id) == holding or (relied_on == now.minimum and is_covered(now, round))
  })
}

// Once there's a discard, a withdrawal has to leave the title covered.
pub fn leaves_enough(was: Holdings, now: Holdings, round: Round) -> Bool {
  is_relied_on = now.by_library.any((_, holding) => holding is :discarded(_, _))
  is_withdrawn = was.by_library.any(
    (id, holding) => promise_stands(holding) and not promise_stands(now.by_library.get(id))
  )

  not (is_relied_on and is_withdrawn) or is_covered(now, round)
}

// Undoing `library`'s promise may instead leave the title resting on earlier promises.
pub fn undo_leaves_enough(was: Holdings, now: Holdings, library: Str, round: Round) -> Bool {
  is_relied_on = was.by_library.any((_, holding) => holding is :discarded(_, _))
  not (is_relied_on and promise_stands(was.by_library.get(library)))
    or is_covered(now, round)
    or rests_on_earlier_promises(now, round)
}

// A report is of a promised set and only ends in a promise, so it's no way out of one.
pub fn reports_hold_promises(was: Holdings, now: Holdings, year: Int) -> Bool {
  now.by_library.all((id, holding) => {
    earlier = was.by_library.get(id)
    if holding is :missing { return promise_stands(earlier) }
    earlier is not some(:missing) or holding == :answered(:keep, year)
  })
}

pub fn discards_are_final(was: Holdings, now: Holdings) -> Bool {
  was.by_library.all((id, holding) => {
    holding is not :discarded(_, _) or now.by_library.get(id) == holding
  })
}

// Neither the standing promises nor the minimum is below what any discard relied on.
pub fn backs_its_discards(holdings: Holdings) -> Bool {
  standing = holdings.by_library.count((_, holding) => promise_stands(holding))
  holdings.by_library.all((_, holding) => {
    :discarded(relied_on, _) = holding else return true
    relied_on <= standing and relied_on <= holdings.minimum
  })
}

// It stands until it's withdrawn, whether or not it counts.
pub fn promise_stands(holding: Holding?) -> Bool {
  holding is some(:answered(:keep, _) | :outdated(:keep, _) | :missing)
}

fn is_covered(holdings: Holdings, round: Round) -> Bool {
  promised = holdings.by_library.count((id, holding) => {
    holding == :answered(:keep, round.year) and not round.departed.has(id)
  })

  promised >= holdings.minimum
}

// Every discard is an earlier year's, and promises of any year make up the minimum.
fn rests_on_earlier_promises(holdings: Holdings, round: Round) -> Bool {
  committed = holdings.by_library.count((id, holding) => {
    promise_stands(holding) and holding is not :missing and not round.departed.has(id)
  })

  committed >= holdings.minimum
    and not holdings.by_library.any((_, it) => it is :discarded(_, year) and year == round.year)
}
