// Where each library stands on a title this year, and whether that's enough.
import ./holdings { Choice, Holdings }

// A library is `held_over` if it hasn't answered this year, but a discard still relies on its
// earlier promise.
pub type Position = promised | held_over | wishes_to_discard | silent | not_held | discarded

// The worst comes first.
pub type Status = no_keeper | short | covered

// How many libraries take each position that could leave a copy on a shelf.
pub data Coverage {
  status: Status,
  minimum: Int,
  promised: Int,
  held_over: Int,
  wishing: Int,
  silent: Int,
}

pub data EarlierAnswer { choice: Choice, year: Int }

pub fn position(holdings: Holdings, library: Str, year: Int) -> Position {
  claim (result is :promised) == (holdings.by_library.get(library) == some(:answered(:keep, year)))

  match holdings.by_library.get(library) {
    some(:discarded(_, _)) => :discarded
    some(:answered(choice, given)) if given == year => position_after(choice)
    else => if holdings.is_bound(library, year) { :held_over } else { :silent }
  }
}

table position_after(choice: Choice) -> Position {
  :keep            => :promised
  :wish_to_discard => :wishes_to_discard
  :not_held        => :not_held
}

// Whether the set has to stay on the library's shelves.
pub fn Position.is_commitment(self) -> Bool { self is :promised | :held_over }

// Returns what a library last said, unless it has answered this year.
pub fn earlier_answer(holdings: Holdings, library: Str, year: Int) -> EarlierAnswer? {
  :answered(choice, given) = (try holdings.by_library.get(library)) else return none
  if given == year { none } else { EarlierAnswer { choice, year: given } }
}

pub fn measure(holdings: Holdings, libraries: [Text], year: Int) -> Coverage {
  // However many libraries are silent, a title is only called covered on this year's promises.
  claim (result.status is :covered)
    == (holdings.by_library.values().count(it => it == :answered(:keep, year)) >= holdings.minimum)

  positions = libraries.map(library => position(holdings, library, year))
  promised = holdings.by_library.count((_, holding) => holding == :answered(:keep, year))
  held_over = positions.count(it => it is :held_over)
  Coverage {
    status: status_of(is_enough: promised >= holdings.minimum, is_kept: promised + held_over > 0),
    minimum: holdings.minimum,
    promised,
    held_over,
    wishing: positions.count(it => it is :wishes_to_discard),
    silent: positions.count(it => it is :silent),
  }
}

table status_of(is_enough: Bool, is_kept: Bool) -> Status {
  true  | _     => :covered
  false | true  => :short
  false | false => :no_keeper
}
