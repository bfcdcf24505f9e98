const everyone: List<Text> = ["alder", "birch", "cedar", "dogwood"]

test "a title that everyone leaves to the others has no keeper" {
  var title = Holdings { minimum: 2 }
  title.answer("alder", :wish_to_discard, 2027)
  title.answer("birch", :wish_to_discard, 2027)
  title.answer("cedar", :not_held, 2027)
  expect measure(title, everyone, 2027)
    == Coverage { status: :no_keeper, minimum: 2, promised: 0, held_over: 0, wishing: 2, silent: 1 }

  title.answer("alder", :keep, 2027)
  expect measure(title, everyone, 2027).status is :short
  title.answer("dogwood", :keep, 2027)
  expect measure(title, everyone, 2027).status is :covered
}

test "in a new year, a promise lapses unless a discard relies on it" {
  var title = Holdings { minimum: 1 }
  title.answer("alder", :keep, 2027)
  title.answer("birch", :wish_to_discard, 2027)
  expect position(title, "alder", 2028) is :silent
  expect measure(title, everyone, 2028).status is :no_keeper
  expect earlier_answer(title, "alder", 2028) == EarlierAnswer { choice: :keep, year: 2027 }

  title.discard("birch", 2027)
  expect everyone.map(id => position(title, id, 2028)) == [:held_over, :discarded, :silent, :silent]
  expect measure(title, everyone, 2028)
    == Coverage { status: :short, minimum: 1, promised: 0, held_over: 1, wishing: 0, silent: 2 }
}

test "a bound library is a keeper, whichever libraries are listed" {
  var title = Holdings { minimum: 1 }
  title.answer("elm", :keep, 2027)
  title.answer("birch", :wish_to_discard, 2027)
  title.discard("birch", 2027)
  expect measure(title, everyone, each(2028, 9999)).status is :short
}
