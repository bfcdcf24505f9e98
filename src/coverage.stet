// Where each library stands on a title this year, and whether that's enough.
import ./holdings { Choice, Holdings, Round, promise_binds, says_keep }
import ./safeguards { backs_its_discards }

// A library is `held_over` if it hasn't answered this year, but is bound by an earlier promise.
// One that has left is `left`, whatever it said, unless it has discarded its set.
pub type Position =
  | promised
  | held_over
  | wishes_to_discard
  | silent
  | missing
  | not_held
  | discarded
  | left

// The worst comes first. A title that has no keeper is only called `no_keeper` if no library is
// held over either.
pub type Status = no_keeper | short | covered

// How many libraries take each position that could leave a copy on a shelf.
pub data Coverage {
  status: Status,
  minimum: Size,
  promised: Size,
  held_over: Int,
  wishing: Int,
  silent: Int,
}

pub data EarlierAnswer { choice: Choice, year: Int }

pub fn position(holdings: Holdings, library: Str, round: Round) -> Position {
  claim is_true_position(result, holdings, library, round)

  match holdings.by_library.get(library) {
    some(:discarded(_, _)) => :discarded
    _ if round.departed.has(library) => :left
    some(:missing) => :missing
    some(:answered(choice, given)) if given == round.year => position_after(choice)
    else => if holdings.is_bound(library, round) { :held_over } else { :silent }
  }
}

table position_after(choice: Choice) -> Position {
  :keep            => :promised
  :wish_to_discard => :wishes_to_discard
  :not_held        => :not_held
}

// Whether the set has to stay on the library's shelves.
pub fn Position.is_commitment(self) -> Bool { self is :promised | :held_over }

// Returns what a library last said, unless it has answered this year and since any renaming.
pub fn earlier_answer(holdings: Holdings, library: Str, year: Int) -> EarlierAnswer? {
  match try holdings.by_library.get(library) {
    :answered(choice, given) if given != year => EarlierAnswer { choice, year: given }
    :outdated(choice, given) => EarlierAnswer { choice, year: given }
    else => none
  }
}

pub fn measure(holdings: Holdings, libraries: [Text], round: Round) -> Coverage {
  claim is_true_coverage(result, holdings, round)

  // Whatever has been discarded, somebody is still shown as keeping that title, unless every
  // promised set is missing or its library has left.
  claim if backs_its_discards(holdings) and result.status is :no_keeper and holdings.has_discard() {
    (any id, holding in holdings.by_library { holding is :missing or round.departed.has(id) })
      and every id, holding in holdings.by_library {
        holding is not (:answered(:keep, _) | :outdated(:keep, _)) or round.departed.has(id)
      }
  }

  positions = libraries.map(library => position(holdings, library, round))
  promised = holdings.by_library.count((id, holding) => round.counts(id, holding))
  committed = count_committed(holdings, round)
  Coverage {
    status: status_of(is_enough: promised >= holdings.minimum, is_kept: committed > 0),
    minimum: holdings.minimum,
    promised,
    held_over: committed - promised,
    wishing: positions.count(it => it is :wishes_to_discard),
    silent: positions.count(it => it is :silent),
  }
}

pub fn count_committed(holdings: Holdings, round: Round) -> Int {
  claim result == holdings.by_library.count((library, _) => is_committed(holdings, library, round))

  promised = holdings.by_library.count((id, holding) => round.counts(id, holding))
  if promised >= holdings.minimum or not holdings.has_discard() { return promised }

  // Earlier promises bind all together or not at all.
  holdings.by_library.count((id, holding) => says_keep(holding) and not round.departed.has(id))
}

table status_of(is_enough: Bool, is_kept: Bool) -> Status {
  true  | _     => :covered
  false | true  => :short
  false | false => :no_keeper
}

// ## What each position and status has to mean

pub spec fn is_true_position(
  shown: Position,
  holdings: Holdings,
  library: Str,
  round: Round,
) -> Bool {
  said = holdings.by_library.get(library)
  if round.departed.has(library) and said is not some(:discarded(_, _)) { return shown is :left }
  (shown is :promised) == (said == some(:answered(:keep, round.year)))
    and (shown is :wishes_to_discard) == (said == some(:answered(:wish_to_discard, round.year)))
    and (shown is :not_held) == (said == some(:answered(:not_held, round.year)))
    and (shown is :discarded) == (said is some(:discarded(_, _)))
    and shown is not :left
    and (shown is :missing) == (said is some(:missing))
    and (shown is :held_over)
      == (shown is not :promised and promise_binds(holdings, library, round))
}

// However many libraries are silent, a title is only called covered on this year's promises.
pub spec fn is_true_coverage(shown: Coverage, holdings: Holdings, round: Round) -> Bool {
  shown.minimum == holdings.minimum
    and shown.promised == promises(holdings, round)
    and shown.promised + shown.held_over
      == holdings.by_library.count((library, _) => is_committed(holdings, library, round))
    and (shown.status is :covered) == (promises(holdings, round) >= holdings.minimum)
    and (shown.status is :no_keeper) == (not has_commitment(holdings, round))
}

pub spec fn promises(holdings: Holdings, round: Round) -> Int {
  holdings.by_library.count(
    (id, it) => it == :answered(:keep, round.year) and not round.departed.has(id)
  )
}

pub spec fn has_commitment(holdings: Holdings, round: Round) -> Bool {
  any library, _ in holdings.by_library { is_committed(holdings, library, round) }
}

pub spec fn is_committed(holdings: Holdings, library: Str, round: Round) -> Bool {
  (holdings.by_library.get(library) == some(:answered(:keep, round.year))
      and not round.departed.has(library))
    or promise_binds(holdings, library, round)
}
