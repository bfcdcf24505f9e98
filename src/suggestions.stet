// Chooses whom to ask to keep the titles that fall short.
import ./journal { Meters }

// A library that could be asked, and the shelf length that it already has to find room for.
pub data Candidate { library_id: Text, load: Meters }

// A title that needs `missing` more promises, which any of `holders` could make.
pub data Need { journal_id: Text, length: Meters, missing: Size, holders: List<Text> }

// Returns the ids of the libraries to ask, by journal. Each suggestion adds to that library's load,
// or else the lightest would be asked for everything.
pub fn plan(needs: [Need], take loads: Map<Text, Meters>) -> Map<Text, List<Text>> {
  // Those with the least choice go first, and then the longest, so the rest can even things out.
  ordered = needs.sorted_by(need => (need.holders.size - need.missing, -need.length.units))

  var suggested = Map<Text, List<Text>>()
  for need in ordered {
    candidates = need.holders.map(id => Candidate { library_id: id, load: loads.get(id) else 0 })
    chosen = lightest(candidates, need.missing)
    for candidate in chosen { loads[candidate.library_id] = candidate.load + need.length }
    suggested[need.journal_id] = chosen.map(candidate => candidate.library_id)
  }

  suggested
}

// A tie goes to the one that's listed first.
fn lightest(candidates: [Candidate], count: Size) -> List<Candidate> {
  claim result.size == min(count, candidates.size)
  claim every chosen in result { candidates.has(chosen) }

  // No library is asked while one with a lighter load is passed over.
  claim every chosen in result {
    every other in candidates { result.has(other) or chosen.load <= other.load }
  }

  ranked = candidates.sorted_by(candidate => candidate.load.units)
  ranked[..min(count, ranked.size)]
}
