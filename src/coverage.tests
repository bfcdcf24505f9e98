import ./holdings { in_2027, in_2028 }

const everyone: List<Text> = ["alder", "birch", "cedar", "dogwood"]

test "a title that everyone leaves to the others has no keeper" {
  var title = Holdings { minimum: 2 }
  title.answer("alder", :wish_to_discard, in_2027)
  title.answer("birch", :wish_to_discard, in_2027)
  title.answer("cedar", :not_held, in_2027)
  expect measure(title, everyone, in_2027)
    == Coverage { status: :no_keeper, minimum: 2, promised: 0, held_over: 0, wishing: 2, silent: 1 }

  title.answer("alder", :keep, in_2027)
  expect measure(title, everyone, in_2027).status is :short
  title.answer("dogwood", :keep, in_2027)
  expect measure(title, everyone, in_2027).status is :covered
}

test "in a new year, a promise lapses unless the title has a discard" {
  var title = Holdings { minimum: 1 }
  title.answer("alder", :keep, in_2027)
  title.answer("birch", :wish_to_discard, in_2027)
  expect position(title, "alder", in_2028) is :silent
  expect measure(title, everyone, in_2028).status is :no_keeper
  expect earlier_answer(title, "alder", 2028) == EarlierAnswer { choice: :keep, year: 2027 }

  title.discard("birch", in_2027)
  expect everyone.map(id => position(title, id, in_2028))
    == [:held_over, :discarded, :silent, :silent]
  expect measure(title, everyone, in_2028)
    == Coverage { status: :short, minimum: 1, promised: 0, held_over: 1, wishing: 0, silent: 2 }
}

test "a bound library is committed, whichever libraries are listed" {
  var title = Holdings { minimum: 1 }
  title.answer("elm", :keep, in_2027)
  title.answer("birch", :wish_to_discard, in_2027)
  title.discard("birch", in_2027)
  expect measure(title, everyone, Round { year: each(2028, 9999) }).status is :short
}

test "a library that has left is in no coverage, though its discard still shows" {
  var title = Holdings { minimum: 1 }
  title.answer("alder", :keep, in_2027)
  for id in ["birch", "cedar"] { title.answer(id, :wish_to_discard, in_2027) }
  title.discard("birch", in_2027)

  round = Round { year: each(2027, 2028), departed: Set.of(everyone) }
  expect everyone.map(id => position(title, id, round)) == [:left, :discarded, :left, :left]
  expect measure(title, everyone, round)
    == Coverage { status: :no_keeper, minimum: 1, promised: 0, held_over: 0, wishing: 0, silent: 0 }
}
