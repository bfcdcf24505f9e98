// Adds up one library's answers.
import ./coverage
import ./holdings { Round }
import ./journal { Journal, Meters }

// `freed` counts the discards of every year.
pub data Tally { unanswered: Int = 0, kept: Int = 0, committed: Meters = 0, freed: Meters = 0 }

pub fn of_library(titles: [(Text, Journal)], library_id: Str, round: Round) -> Tally {
  claim result.committed.units == commitment(titles, library_id, round)

  var tally = Tally {}
  for (_, saved) in titles {
    position = coverage.position(saved.holdings, library_id, round)
    if position is :silent | :held_over { tally.unanswered += 1 }
    if position is :discarded { tally.freed += saved.length }
    if position.is_commitment() {
      tally.kept += 1
      tally.committed += saved.length
    }
  }

  tally
}

// The length of the promises that count and of earlier ones that still bind, in centimeters.
pub spec fn commitment(titles: [(Text, Journal)], library_id: Str, round: Round) -> Int {
  titles.sum(((_, saved)) => {
    if coverage.is_committed(saved.holdings, library_id, round) { saved.length.units } else { 0 }
  })
}
