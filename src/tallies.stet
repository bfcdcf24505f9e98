// Adds up one library's answers.
import ./coverage
import ./journal { Journal, Meters }

// `freed` counts the discards of every year.
pub data Tally { unanswered: Int = 0, kept: Int = 0, committed: Meters = 0, freed: Meters = 0 }

pub fn of_library(titles: [(Text, Journal)], library_id: Str, year: Int) -> Tally {
  var tally = Tally {}
  for (_, saved) in titles {
    position = coverage.position(saved.holdings, library_id, year)
    if position is :silent | :held_over { tally.unanswered += 1 }
    if position is :discarded { tally.freed += saved.length }
    if position.is_commitment() {
      tally.kept += 1
      tally.committed += saved.length
    }
  }

  tally
}
