// What each library has said about one title, and what it may say next. These are plain values,
// with no idea of who is signed in.
//
// Every file uses these words in the same way:
// - A promise *stands* until it's withdrawn, even while its set is missing.
// - A library *says Keep* if its promise stands and its set isn't missing.
// - Its promise *counts* if it also hasn't left, and promised this year and since any renaming.
//   These libraries are the *keepers*, which a discard names.
// - It's *bound* if it says Keep and hasn't left, the title has a discard, and too few others'
//   promises count. It's *held over* if it's bound and its own promise doesn't count.
// - It's *committed* if its promise counts or it's bound.
import ./coverage
import ./safeguards { backs_its_discards }

pub type Copies = Int where 1 <= it <= 99, "Enter a number of copies from 1 to 99."

// The label is how the screens and the spreadsheets both word it.
pub table Choice  | label: Str {
  keep            | "Keep"
  wish_to_discard | "Wish to discard"
  not_held        | "Don't hold"
}

// `relied_on` is the title's minimum when the discard was cleared. A `missing` set was promised,
// and that promise stands, but counts for nothing until the set is found. An `outdated` answer was
// given before the title was renamed that year, and is treated as an earlier year's.
pub type Holding =
  | answered(choice: Choice, year: Int)
  | discarded(relied_on: Copies, year: Int)
  | outdated(choice: Choice, year: Int)
  | missing

// A library that has never answered has no entry.
pub data Holdings { minimum: Copies, by_library: Map<Text, Holding> = Map() }

// A library's entry just before a load answered for it, and just after.
pub data Replacement { was: Holding?, now: Holding }
  where was is not some(:discarded(_, _) | :missing) and now is :answered(_, _) and was != now

// The open year, and the ids of the libraries that have left. Both decide whose promises count.
pub data Round { year: Int, departed: Set<Text> = Set() }

pub type Refusal =
  | already_discarded
  | promise_is_needed
  | not_wished
  | too_few_promises
  | set_is_missing
  | not_promised
  | not_missing
  | has_left

pub fn Holdings.has_discard(self) -> Bool {
  @by_library.any((_, holding) => holding is :discarded(_, _))
}

pub fn says_keep(holding: Holding?) -> Bool {
  holding is some(:answered(:keep, _) | :outdated(:keep, _))
}

pub fn Holdings.choice_in(self, library: Str, year: Int) -> Choice? {
  match @by_library.get(library) {
    some(:answered(choice, given)) if given == year => choice
    else => none
  }
}

// Whether this library's entry is a promise that others may rely on.
pub fn Round.counts(self, library: Str, holding: Holding) -> Bool {
  holding == :answered(:keep, @year) and not @departed.has(library)
}

// Whether the title would have its minimum without this library's set.
pub fn Holdings.can_spare(self, library: Str, round: Round) -> Bool {
  @by_library.count((id, holding) => id != library and round.counts(id, holding)) >= @minimum
}

// Whether this library has only to confirm its discard.
pub fn Holdings.is_cleared(self, library: Str, round: Round) -> Bool {
  claim result == may_discard(self, library, round)

  @choice_in(library, round.year) == :wish_to_discard
    and not round.departed.has(library)
    and @can_spare(library, round)
}

// The promise may be from an earlier year, and needn't be one that any discard relied on.
pub fn Holdings.is_bound(self, library: Str, round: Round) -> Bool {
  claim result == promise_binds(self, library, round)

  says_keep(@by_library.get(library))
    and not round.departed.has(library)
    and @has_discard()
    and not @can_spare(library, round)
}

pub fn Holdings.answer(edit self, library: Str, choice: Choice, round: Round) {
  spec was = old self
  spec is_gone =
    was.by_library.get(library) is some(:discarded(_, _) | :missing) or round.departed.has(library)
  claim fails == (is_gone or (choice != :keep and promise_binds(was, library, round)))
  claim if succeeds {
    changes_only(was, self, library, :answered(choice, round.year))
  }

  claim if fails { identical(self, was) }
  claim safeguards.all_pass(was, self, library, round)

  if round.departed.has(library) { fail Refusal.has_left }
  if @by_library.get(library) is some(:discarded(_, _)) { fail Refusal.already_discarded }
  if @by_library.get(library) is some(:missing) { fail Refusal.set_is_missing }
  if choice != :keep and @is_bound(library, round) { fail Refusal.promise_is_needed }
  @by_library[library] = :answered(choice, round.year)
}

// A load's own Keep can be what binds its library. That may still be undone if no discard can have
// relied on it, and enough libraries would still be committed.
pub fn Holdings.may_go_back(self, library: Str, replaced: Replacement, round: Round) -> Bool {
  claim result == not has_to_stay(self, library, replaced, round)

  if not @is_bound(library, round) { return true }
  if @by_library.any((_, it) => it is :discarded(_, year) and year == round.year) { return false }

  // Too few promises count, so each of these would be bound.
  committed =
    @by_library.count((id, it) => id != library and says_keep(it) and not round.departed.has(id))
  committed + Int(says_keep(replaced.was)) >= @minimum
}

// Undoes a load's answer. That takes back this year's promise even if an earlier one returns, since
// the earlier one doesn't count.
pub fn Holdings.go_back(edit self, library: Str, replaced: Replacement, round: Round) {
  proved require @by_library.get(library) == replaced.now
  proved require not round.departed.has(library) and not has_to_stay(self, library, replaced, round)
  spec was = old self
  claim safeguards.goes_back(was, self, library, replaced)
  claim safeguards.undo_leaves_enough(was, self, library, round)
  claim safeguards.respects_discards_and_reports(was, self, round)
  claim if promise_binds(was, library, round) { has_enough_committed(self, round) }

  match replaced.was {
    some(holding) => @by_library[library] = holding
    none => _ = @by_library.swap_remove(library)
  }

  prove bindable(self, round)
    == bindable(was, round) - Int(says_keep(replaced.now)) + Int(says_keep(replaced.was))
  prove if promise_binds(was, library, round) { bindable(self, round) >= @minimum }
  proof if promise_binds(was, library, round) { bindable_are_committed(self, round) }
}

// This is never refused for want of other promises, since the set is gone either way.
pub fn Holdings.report_missing(edit self, library: Str) {
  spec was = old self
  claim succeeds == (was.by_library.get(library) is some(:answered(:keep, _) | :outdated(:keep, _)))
  claim if succeeds { changes_only(was, self, library, :missing) } else { identical(self, was) }
  claim every round: Round { safeguards.all_pass(was, self, library, round) }
  claim every round: Round { frees_nobody(was, round, self, round) }

  if @by_library.get(library) is some(:missing) { fail Refusal.set_is_missing }
  if not says_keep(@by_library.get(library)) { fail Refusal.not_promised }
  @by_library[library] = :missing
}

pub fn Holdings.mark_found(edit self, library: Str, round: Round) {
  spec was = old self
  claim succeeds == (was.by_library.get(library) is some(:missing))
  claim if succeeds {
    changes_only(was, self, library, :answered(:keep, round.year))
  }

  claim if fails { identical(self, was) }
  claim safeguards.all_pass(was, self, library, round)

  if @by_library.get(library) is not some(:missing) { fail Refusal.not_missing }
  @by_library[library] = :answered(:keep, round.year)
}

pub fn Holdings.discard(edit self, library: Str, round: Round) {
  spec was = old self
  claim succeeds == may_discard(was, library, round)
  claim if succeeds {
    changes_only(was, self, library, :discarded(was.minimum, round.year))
  }

  claim if fails { identical(self, was) }
  claim safeguards.all_pass(was, self, library, round)

  // Nobody throws out the last copy.
  claim if succeeds {
    any id, holding in @by_library {
      id != library and holding == :answered(:keep, round.year) and not round.departed.has(id)
    }
  }

  if round.departed.has(library) { fail Refusal.has_left }
  if @by_library.get(library) is some(:discarded(_, _)) { fail Refusal.already_discarded }
  if @choice_in(library, round.year) != :wish_to_discard { fail Refusal.not_wished }
  if not @can_spare(library, round) { fail Refusal.too_few_promises }
  @by_library[library] = :discarded(@minimum, round.year)
}

// For a title that's been renamed, since this year's answers may have been about another journal.
pub fn Holdings.outdate(edit self, year: Int) {
  spec was = old self
  claim @minimum == was.minimum and safeguards.outdates_this_year(was, self, year)
  claim if backs_its_discards(was) { backs_its_discards(self) }
  claim every round: Round {
    if round.year == year { frees_nobody(was, round, self, round) }
  }

  // No answer from before the renaming clears a discard, or frees anyone to withdraw.
  claim every _, holding in @by_library { not (holding is :answered(_, given) and given == year) }

  for _, edit holding in @by_library {
    if holding is :answered(choice, given) and given == year { holding = :outdated(choice, year) }
  }
}

pub fn Holdings.set_minimum(edit self, minimum: Copies) {
  spec was = old self
  claim fails
    == any _, holding in was.by_library { holding is :discarded(needed, _) and minimum < needed }
  claim identical(self, if fails { was } else { Holdings { ..was, minimum } })
  claim if backs_its_discards(was) { backs_its_discards(self) }

  if @by_library.any((_, holding) => holding is :discarded(relied_on, _) and relied_on > minimum) {
    fail Refusal.promise_is_needed
  }

  @minimum = minimum
}

pub proof fn leaving_frees_nobody(holdings: Holdings, before: Round, after: Round) {
  require after.year == before.year and every id in before.departed { after.departed.has(id) }
  claim frees_nobody(holdings, before, holdings, after)
}

proof fn bindable_are_committed(held: Holdings, round: Round) {
  require held.has_discard() and bindable(held, round) >= held.minimum
  claim held.by_library.count((id, _) => coverage.is_committed(held, id, round)) >= held.minimum

  prove if coverage.promises(held, round) < held.minimum {
    bindable(held, round)
      == held.by_library.count((id, _) => coverage.is_committed(held, id, round))
  }
}

// ## The words that claims are written in

// How many libraries are committed whenever a title with a discard falls short.
spec fn bindable(held: Holdings, round: Round) -> Int {
  held.by_library.count((id, it) => says_keep(it) and not round.departed.has(id))
}

// No discard has become ready. Whoever was bound still is, or else can't answer at all.
spec fn frees_nobody(was: Holdings, before: Round, now: Holdings, after: Round) -> Bool {
  every id: Text {
    (may_discard(was, id, before) or not may_discard(now, id, after))
      and if promise_binds(was, id, before) {
        promise_binds(now, id, after)
          or now.by_library.get(id) is some(:missing)
          or after.departed.has(id)
      }
  }
}

pub spec fn may_discard(holdings: Holdings, library: Str, round: Round) -> Bool {
  holdings.by_library.get(library) == some(:answered(:wish_to_discard, round.year))
    and not round.departed.has(library)
    and others(holdings, library, round) >= holdings.minimum
}

pub spec fn promise_binds(holdings: Holdings, library: Str, round: Round) -> Bool {
  holdings.by_library.get(library) is some(:answered(:keep, _) | :outdated(:keep, _))
    and not round.departed.has(library)
    and others(holdings, library, round) < holdings.minimum
    and any _, holding in holdings.by_library { holding is :discarded(_, _) }
}

// Without a bound library's promise too few count, so every library that still says Keep is
// committed, unless it has left.
pub spec fn has_to_stay(held: Holdings, own: Str, replaced: Replacement, round: Round) -> Bool {
  committed = held.by_library.count((id, holding) => {
    left = if id == own { replaced.was } else { some(holding) }
    left is some(:answered(:keep, _) | :outdated(:keep, _)) and not round.departed.has(id)
  })

  promise_binds(held, own, round)
    and (is_discarded_in(held, round.year) or committed < held.minimum)
}

// Nobody has discarded the title in the open year, and its minimum of libraries are committed.
pub spec fn has_enough_committed(held: Holdings, round: Round) -> Bool {
  not is_discarded_in(held, round.year)
    and held.by_library.count((id, _) => coverage.is_committed(held, id, round)) >= held.minimum
}

spec fn is_discarded_in(held: Holdings, year: Int) -> Bool {
  any _, holding in held.by_library { holding is :discarded(_, dated) and dated == year }
}

// How many other libraries have promised in that year, and haven't left.
pub spec fn others(holdings: Holdings, library: Str, round: Round) -> Int {
  holdings.by_library.count((id, holding) => {
    id != library and holding == :answered(:keep, round.year) and not round.departed.has(id)
  })
}

pub spec fn changes_only(was: Holdings, now: Holdings, library: Str, holding: Holding) -> Bool {
  now.minimum == was.minimum and now.by_library.get(library) == holding and every id: Text {
    id == library or now.by_library.get(id) == was.by_library.get(id)
  }
}
