import ./safeguards

pub const in_2027 = Round { year: 2027 }
pub const in_2028 = Round { year: 2028 }

// Two copies are needed. Alder and Birch promise, and Cedar wishes to discard.
fn just_covered() -> Holdings {
  var title = Holdings { minimum: 2 }
  title.answer("alder", :keep, in_2027)
  title.answer("birch", :keep, in_2027)
  title.answer("cedar", :wish_to_discard, in_2027)
  title
}

test "a discard needs a wish, and then the minimum of promises" {
  var title = just_covered()
  expect title.discard(each("alder", "dogwood"), in_2027) fails Refusal.not_wished
  title.answer("birch", each(Choice.wish_to_discard, Choice.not_held), in_2027)
  expect title.discard("cedar", in_2027) fails Refusal.too_few_promises
  title.answer("dogwood", :keep, in_2027)
  title.discard("cedar", in_2027)
  expect title.answer("cedar", :keep, in_2027) fails Refusal.already_discarded
}

test "a promise that a discard relies on is only released by another in its place" {
  var title = just_covered()
  title.discard("cedar", in_2027)
  withdrawal = each(Choice.wish_to_discard, Choice.not_held)
  expect title.answer("alder", withdrawal, in_2027) fails Refusal.promise_is_needed
  title.answer("dogwood", :keep, in_2027)
  title.answer("alder", withdrawal, in_2027)
  expect title.answer("dogwood", withdrawal, in_2027) fails Refusal.promise_is_needed
}

test "last year's answers don't clear a discard" {
  var title = just_covered()
  expect title.discard("cedar", in_2028) fails Refusal.not_wished
  title.answer("cedar", :wish_to_discard, in_2028)
  title.answer("alder", :keep, in_2028)
  expect title.discard("cedar", in_2028) fails Refusal.too_few_promises
}

test "last year's promise still binds, but doesn't release anyone else" {
  var title = just_covered()
  title.discard("cedar", in_2027)
  title.answer("dogwood", :keep, in_2028)
  expect title.answer("alder", :not_held, in_2028) fails Refusal.promise_is_needed
  title.answer("birch", :keep, in_2028)
  title.answer("alder", :not_held, in_2028)
}

test "a library that has left clears no discard, frees nobody, and can't act" {
  var title = just_covered()
  without_alder = Round { year: 2027, departed: Set.of(["alder"]) }
  expect title.discard("cedar", without_alder) fails Refusal.too_few_promises
  title.answer("dogwood", :keep, without_alder)
  expect title.discard("cedar", Round {
    year: 2027,
    departed: Set.of(["cedar"]),
  }) fails Refusal.has_left

  title.discard("cedar", without_alder)
  expect title.answer("birch", :not_held, without_alder) fails Refusal.promise_is_needed
  expect title.answer("alder", each(Choice.all), without_alder) fails Refusal.has_left
  title.answer("birch", :not_held, in_2027)
}

type Member = alder | birch | cedar | dogwood

type Step =
  | answer(Member, Choice)
  | discard(Member)
  | report(Member)
  | find(Member)
  | leave(Member)
  | come_back(Member)
  | rename
  | next_year

test "no run of answers, discards, reports, departures, renamings and new years gets past a safeguard" (
  steps: List<Step>,
) {
  var title = just_covered(), round = in_2027
  for step in steps {
    was = copy title
    match step {
      :answer(member, choice) => title.answer(member.name, choice, round) catch _ {}
      :discard(member) => title.discard(member.name, round) catch _ {}
      :report(member) => title.report_missing(member.name) catch _ {}
      :find(member) => title.mark_found(member.name, round) catch _ {}
      :leave(member) => round.departed.add(member.name)
      :come_back(member) => round.departed.swap_remove(member.name)
      :rename => title.outdate(round.year)
      :next_year => round.year += 1
    }

    expect safeguards.discards_were_wished(was, title, round.year)
    expect safeguards.discards_are_cleared(was, title, round)
    expect safeguards.leaves_enough(was, title, round)
    expect safeguards.reports_hold_promises(was, title, round.year)
    expect safeguards.discards_are_final(was, title) and safeguards.backs_its_discards(title)
    if step is :answer(member, _) | :discard(member) | :report(member) | :find(member) {
      expect safeguards.speaks_for_itself(was, title, member.name, round.year)
    }
  }
}
