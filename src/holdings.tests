import ./safeguards

// Two copies are needed. Alder and Birch promise, and Cedar wishes to discard.
fn just_covered() -> Holdings {
  var title = Holdings { minimum: 2 }
  title.answer("alder", :keep, 2027)
  title.answer("birch", :keep, 2027)
  title.answer("cedar", :wish_to_discard, 2027)
  title
}

test "a discard needs a wish, and then the minimum of promises" {
  var title = just_covered()
  expect title.discard(each("alder", "dogwood"), 2027) fails Refusal.not_wished
  title.answer("birch", each(Choice.wish_to_discard, Choice.not_held), 2027)
  expect title.discard("cedar", 2027) fails Refusal.too_few_promises
  title.answer("dogwood", :keep, 2027)
  title.discard("cedar", 2027)
  expect title.answer("cedar", :keep, 2027) fails Refusal.already_discarded
}

test "a promise that a discard relies on is only released by another in its place" {
  var title = just_covered()
  title.discard("cedar", 2027)
  withdrawal = each(Choice.wish_to_discard, Choice.not_held)
  expect title.answer("alder", withdrawal, 2027) fails Refusal.promise_is_needed
  title.answer("dogwood", :keep, 2027)
  title.answer("alder", withdrawal, 2027)
  expect title.answer("dogwood", withdrawal, 2027) fails Refusal.promise_is_needed
}

test "last year's answers don't clear a discard" {
  var title = just_covered()
  expect title.discard("cedar", 2028) fails Refusal.not_wished
  title.answer("cedar", :wish_to_discard, 2028)
  title.answer("alder", :keep, 2028)
  expect title.discard("cedar", 2028) fails Refusal.too_few_promises
}

test "last year's promise still binds, but doesn't release anyone else" {
  var title = just_covered()
  title.discard("cedar", 2027)
  title.answer("dogwood", :keep, 2028)
  expect title.answer("alder", :not_held, 2028) fails Refusal.promise_is_needed
  title.answer("birch", :keep, 2028)
  title.answer("alder", :not_held, 2028)
}

type Member = alder | birch | cedar | dogwood
type Step = answer(Member, Choice) | discard(Member) | report(Member) | find(Member) | next_year

test "no run of answers, discards, reports and new years gets past a safeguard" (
  steps: List<Step>,
) {
  var title = just_covered(), year = 2027
  for step in steps {
    was = copy title
    match step {
      :answer(member, choice) => title.answer(member.name, choice, year) catch _ {}
      :discard(member) => title.discard(member.name, year) catch _ {}
      :report(member) => title.report_missing(member.name) catch _ {}
      :find(member) => title.mark_found(member.name, year) catch _ {}
      :next_year => year += 1
    }

    expect safeguards.discards_were_wished(was, title, year)
    expect safeguards.discards_are_cleared(was, title, year)
    expect safeguards.leaves_enough(was, title, year)
    expect safeguards.reports_hold_promises(was, title, year)
    expect safeguards.discards_are_final(was, title) and safeguards.backs_its_discards(title)
    if step is :answer(member, _) | :discard(member) | :report(member) | :find(member) {
      expect safeguards.speaks_for_itself(was, title, member.name, year)
    }
  }
}
