// What each library has said about one title, and what it may say next. These are plain values,
// with no idea of who is signed in.
import ./safeguards { backs_its_discards }

pub type Copies = Int where 1 <= it <= 99, "Enter a number of copies from 1 to 99."

pub type Choice = keep | wish_to_discard | not_held

// `relied_on` is the title's minimum when the discard was cleared. A `missing` set was promised,
// and that promise stands, but counts for nothing until the set is found.
pub type Holding =
  | answered(choice: Choice, year: Int)
  | discarded(relied_on: Copies, year: Int)
  | missing

// A library that has never answered has no entry.
pub data Holdings { minimum: Copies, by_library: Map<Text, Holding> = Map() }

pub type Refusal =
  | already_discarded
  | promise_is_needed
  | not_wished
  | too_few_promises
  | set_is_missing
  | not_promised
  | not_missing

pub fn Holdings.has_discard(self) -> Bool {
  @by_library.any((_, holding) => holding is :discarded(_, _))
}

pub fn Holdings.choice_in(self, library: Str, year: Int) -> Choice? {
  match @by_library.get(library) {
    some(:answered(choice, given)) if given == year => choice
    else => none
  }
}

// Whether the title would have its minimum without this library's set.
pub fn Holdings.can_spare(self, library: Str, year: Int) -> Bool {
  @by_library.count((id, holding) => id != library and holding == :answered(:keep, year))
    >= @minimum
}

// Whether this library has only to confirm its discard.
pub fn Holdings.is_cleared(self, library: Str, year: Int) -> Bool {
  claim result == may_discard(self, library, year)

  @choice_in(library, year) == :wish_to_discard and @can_spare(library, year)
}

// Whether a discard relies on this library's promise, which may be from an earlier year.
pub fn Holdings.is_bound(self, library: Str, year: Int) -> Bool {
  claim result == promise_binds(self, library, year)

  @by_library.get(library) is some(:answered(:keep, _))
    and @has_discard()
    and not @can_spare(library, year)
}

pub fn Holdings.answer(edit self, library: Str, choice: Choice, year: Int) {
  spec was = old self
  spec is_gone = was.by_library.get(library) is some(:discarded(_, _) | :missing)
  claim fails == (is_gone or (choice != :keep and promise_binds(was, library, year)))
  claim if succeeds { changes_only(was, self, library, :answered(choice, year)) }
  claim if fails { identical(self, was) }
  claim safeguards.all_pass(was, self, library, year)

  if @by_library.get(library) is some(:discarded(_, _)) { fail Refusal.already_discarded }
  if @by_library.get(library) is some(:missing) { fail Refusal.set_is_missing }
  if choice != :keep and @is_bound(library, year) { fail Refusal.promise_is_needed }
  @by_library[library] = :answered(choice, year)
}

// This is never refused for want of other promises, since the set is gone either way.
pub fn Holdings.report_missing(edit self, library: Str) {
  spec was = old self
  claim succeeds == (was.by_library.get(library) is some(:answered(:keep, _)))
  claim if succeeds { changes_only(was, self, library, :missing) } else { identical(self, was) }
  claim every year: Int { safeguards.all_pass(was, self, library, year) }

  if @by_library.get(library) is some(:missing) { fail Refusal.set_is_missing }
  if @by_library.get(library) is not some(:answered(:keep, _)) { fail Refusal.not_promised }
  @by_library[library] = :missing
}

pub fn Holdings.mark_found(edit self, library: Str, year: Int) {
  spec was = old self
  claim succeeds == (was.by_library.get(library) is some(:missing))
  claim if succeeds { changes_only(was, self, library, :answered(:keep, year)) }
  claim if fails { identical(self, was) }
  claim safeguards.all_pass(was, self, library, year)

  if @by_library.get(library) is not some(:missing) { fail Refusal.not_missing }
  @by_library[library] = :answered(:keep, year)
}

pub fn Holdings.discard(edit self, library: Str, year: Int) {
  spec was = old self
  claim succeeds == may_discard(was, library, year)
  claim if succeeds {
    changes_only(was, self, library, :discarded(was.minimum, year))
  }

  claim if fails { identical(self, was) }
  claim safeguards.all_pass(was, self, library, year)

  // Nobody throws out the last copy.
  claim if succeeds {
    any id, holding in @by_library { id != library and holding == :answered(:keep, year) }
  }

  if @by_library.get(library) is some(:discarded(_, _)) { fail Refusal.already_discarded }
  if @choice_in(library, year) != :wish_to_discard { fail Refusal.not_wished }
  if not @can_spare(library, year) { fail Refusal.too_few_promises }
  @by_library[library] = :discarded(@minimum, year)
}

pub fn Holdings.set_minimum(edit self, minimum: Copies) {
  spec was = old self
  claim fails
    == any _, holding in was.by_library { holding is :discarded(needed, _) and minimum < needed }
  claim identical(self, if fails { was } else { Holdings { ..was, minimum } })
  claim if backs_its_discards(was) { backs_its_discards(self) }

  if @by_library.any((_, holding) => holding is :discarded(relied_on, _) and relied_on > minimum) {
    fail Refusal.promise_is_needed
  }

  @minimum = minimum
}

// ## The words that claims are written in

pub spec fn may_discard(holdings: Holdings, library: Str, year: Int) -> Bool {
  holdings.by_library.get(library) == some(:answered(:wish_to_discard, year))
    and others(holdings, library, year) >= holdings.minimum
}

pub spec fn promise_binds(holdings: Holdings, library: Str, year: Int) -> Bool {
  holdings.by_library.get(library) is some(:answered(:keep, _))
    and others(holdings, library, year) < holdings.minimum
    and any _, holding in holdings.by_library { holding is :discarded(_, _) }
}

// How many other libraries have promised in that year.
spec fn others(holdings: Holdings, library: Str, year: Int) -> Int {
  holdings.by_library.count((id, holding) => id != library and holding == :answered(:keep, year))
}

pub spec fn changes_only(was: Holdings, now: Holdings, library: Str, holding: Holding) -> Bool {
  now.minimum == was.minimum and now.by_library.get(library) == holding and every id: Text {
    id == library or now.by_library.get(id) == was.by_library.get(id)
  }
}
