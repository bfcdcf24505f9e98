// Chooses whom to ask to keep the titles that fall short.
import ./journal { Meters, SetLength }

// A library that could be asked, and the shelf length that it already has to find room for.
pub data Candidate { library_id: Text, load: Meters }

// A title that needs `missing` more promises, which any of `holders` could make.
pub data Need { journal_id: Text, length: SetLength, missing: Size, holders: List<Text> }

// Returns the ids of the libraries to ask, by journal. Each suggestion adds to that library's load,
// or else the lightest would be asked for everything.
pub fn plan(needs: [Need], take loads: Map<Text, Meters>) -> Map<Text, List<Text>> {
  proved require needs.all_distinct(it => it.journal_id)
  proved require every need in needs { need.holders.all_distinct(id => id) }
  claim every need in needs {
    result.get(need.journal_id) is some(chosen) and meets(need, chosen)
  }

  // When a title's turn comes, it goes to the lightest holders, counting all the earlier turns.
  claim every turn in 0..needs.size { is_fair_turn(in_turn(needs), turn, old loads, result) }

  // So no library is chosen if it starts out heavier than another holder ends up.
  claim every need in needs {
    result.get(need.journal_id) is some(chosen) and every id in chosen {
      every other in need.holders {
        chosen.has(other)
          or load_of(old loads, id) <= load_of(old loads, other) + added(needs, result, other)
      }
    }
  }

  ordered = in_turn(needs)
  var suggested = Map<Text, List<Text>>()
  for done, need in ordered {
    invariant every earlier in ordered[..done] {
      suggested.get(earlier.journal_id) is some(chosen) and meets(earlier, chosen)
    }

    invariant every id: Text {
      load_of(loads, id) == load_of(old loads, id) + added(ordered[..done], suggested, id)
    }

    invariant every turn in 0..done { is_fair_turn(ordered, turn, old loads, suggested) }

    invariant every id: Text { load_of(loads, id) >= load_of(old loads, id) }
    invariant every earlier in ordered[..done] {
      suggested.get(earlier.journal_id) is some(chosen) and every id in chosen {
        every other in earlier.holders {
          chosen.has(other) or load_of(old loads, id) <= load_of(loads, other)
        }
      }
    }

    spec so_far = suggested
    suggested[need.journal_id] = assign(need, edit loads)
    prove every turn in 0..=done {
      every id: Text {
        added(ordered[..turn], suggested, id) == added(ordered[..turn], so_far, id)
      }
    } by {
      added_is_unchanged(ordered[..turn], so_far, suggested)
    }
  }

  suggested
}

// Those with the least choice go first, and then the longest, so the rest can even things out.
fn in_turn(needs: [Need]) -> List<Need> {
  claim is_permutation(result, needs)

  needs.sorted_by(need => (need.holders.size - need.missing, -need.length.units))
}

// Picks the lightest holders of one title, and adds it to their loads.
fn assign(need: Need, edit loads: Map<Text, Meters>) -> List<Text> {
  proved require need.holders.all_distinct(id => id)
  claim meets(need, result)
  claim every id in result {
    every other in need.holders {
      result.has(other) or load_of(old loads, id) <= load_of(old loads, other)
    }
  }

  claim every id: Text {
    load_of(loads, id) == load_of(old loads, id) + share(need, result, id)
  }

  candidates = need.holders.map(id => Candidate { library_id: id, load: loads.get(id) else 0 })
  chosen = lightest(candidates, need.missing).map(candidate => candidate.library_id)
  for done, id in chosen {
    invariant every other: Text {
      load_of(loads, other) == load_of(old loads, other) + share(need, chosen[..done], other)
    }

    loads.get_or_insert(id, 0) += need.length
  }

  chosen
}

// A tie goes to the one that's listed first.
fn lightest(candidates: [Candidate], count: Size) -> List<Candidate> {
  claim result.size == min(count, candidates.size)
  claim every chosen in result { candidates.has(chosen) }
  claim if candidates.all_distinct(it => it.library_id) { result.all_distinct(it => it.library_id) }

  // No library is asked while one with a lighter load is passed over.
  claim every chosen in result {
    every other in candidates { result.has(other) or chosen.load <= other.load }
  }

  ranked = candidates.sorted_by(candidate => candidate.load.units)
  ranked[..min(count, ranked.size)]
}

// ## The words that claims are written in. Their lengths are in centimeters.

// These are different holders, and as many as the title lacks, or else all that there are.
pub spec fn meets(need: Need, chosen: [Text]) -> Bool {
  chosen.size == min(need.missing, need.holders.size)
    and chosen.all_distinct(id => id)
    and every id in chosen { need.holders.has(id) }
}

pub spec fn load_of(loads: Map<Text, Meters>, library_id: Text) -> Int {
  if loads.get(library_id) is some(load) { load.units } else { 0 }
}

pub spec fn share(need: Need, chosen: [Text], library_id: Text) -> Int {
  if chosen.has(library_id) { need.length.units } else { 0 }
}

// How much of these titles the plan gives to one library.
pub spec fn added(needs: [Need], suggested: Map<Text, List<Text>>, library_id: Text) -> Int {
  needs.sum(need => if suggested.get(need.journal_id) is some(chosen) {
    share(need, chosen, library_id)
  } else {
    0
  })
}

spec fn is_fair_turn(
  ordered: [Need],
  turn: Int,
  loads: Map<Text, Meters>,
  suggested: Map<Text, List<Text>>,
) -> Bool {
  ordered.get(turn) is some(need)
    and suggested.get(need.journal_id) is some(chosen)
    and every id in chosen {
      every other in need.holders {
        chosen.has(other)
          or load_of(loads, id) + added(ordered[..turn], suggested, id)
            <= load_of(loads, other) + added(ordered[..turn], suggested, other)
      }
    }
}

proof fn added_is_unchanged(needs: [Need], was: Map<Text, List<Text>>, now: Map<Text, List<Text>>) {
  require every need in needs { now.get(need.journal_id) == was.get(need.journal_id) }
  claim every id: Text { added(needs, now, id) == added(needs, was, id) }
}
