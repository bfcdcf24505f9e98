import test_tabs { becomes_true, css, in_row, wait }
import server/scenarios { TestClient }
import ./main { play }
import ./scenes {
  Librarian, add_library, add_title, ask_to_keep, open_2028, open_office, suggested_for,
  three_libraries,
}

with scenarios

// Alder keeps one title of 9 m, Birch two that come to 5 m, and Cedar nothing. Alder and Birch wish
// to discard Mind, which is 6 m and whose id is returned. Cedar doesn't hold it.
fn unwanted_mind(office: TestClient) -> (Librarian, Librarian, Text) {
  (alder, birch, cedar) = three_libraries(office)
  alder.answer(add_title(office, "Nature", 1, length: 9), :keep)
  for title in ["Speculum", "Science"] {
    birch.answer(add_title(office, title, 1, length: 2.5), :keep)
  }

  mind = add_title(office, "Mind", 1, length: 6)
  for library in [alder, birch] { library.answer(mind, :wish_to_discard) }
  cedar.answer(mind, :not_held)
  (alder, birch, mind)
}

test "the holder with the least shelf is suggested, and then the next if it declines"
    with test_tabs {
  play(() => {
    office = open_office()
    ((alder, birch, mind), _) = (unwanted_mind(office), add_library(office, "Dogwood"))
    tab = office.open_tab("/shortfalls")
    expect tab.texts(css(".journal")) == ["Mind"]
    expect tab.texts(css(".prospect")) == ["Birch Keeps 5.00 m, or 11.00 m if it agrees to all Ask"]

    tab.click("Ask Birch to keep Mind")
    expect tab.texts(css(".prospect small")) == ["Asked, and hasn't replied"]
    birch.client.send(birch.declining(mind, "No room"))
    wait(3s)
    expect tab.texts(css(".prospect"))
      == ["Birch Declined: No room", "Alder Keeps 9.00 m, or 15.00 m if it agrees to all Ask"]

    tab.click("Ask all suggested")
    tab.click("Send")
    expect alder.asked_for() == ["Mind"]
    alder.answer(mind, :keep)
    expect becomes_true(3s, () => tab.is_visible("No title falls short."))
  })
}

test "a library that withdraws the promise that it was asked for has declined" with test_tabs {
  play(() => {
    office = open_office()
    ((alder, birch, _), mind) = (three_libraries(office), add_title(office, "Mind", 1, length: 2))
    for library in [copy alder, birch] { library.answer(mind, :wish_to_discard) }
    ask_to_keep(office, alder, mind)
    alder.answer(mind, :keep)
    alder.answer(mind, :wish_to_discard)
    expect office.open_tab("/shortfalls").texts(css(".prospect")) == [
      "Alder Declined: Withdrew its promise",
      "Birch Keeps 0.00 m, or 2.00 m if it agrees to all Ask",
    ]
  })
}

test "the coordinator can ask a library that isn't suggested, and stop asking" with test_tabs {
  play(() => {
    office = open_office()
    (alder, _) = (add_library(office, "Alder"), add_title(office, "Mind", 1))
    tab = office.open_tab("/shortfalls")
    expect tab.is_visible("No other library is known to hold it.")
    tab.click("Ask someone else about Mind")
    tab.click("Alder · 0.00 m · may not hold it")
    expect alder.asked_for() == ["Mind"]
    tab.click("Stop asking Alder to keep Mind")
    expect alder.asked_for().is_empty()
  })
}

test "what a library is being asked for, or would be, counts toward its load" {
  play(() => {
    office = open_office()
    ((alder, birch, mind), isis) = (unwanted_mind(office), add_title(office, "Isis", 1))
    for library in [alder, birch] { library.answer(isis, :wish_to_discard) }
    expect suggested_for(office, "Isis") == ["Alder"]
    ask_to_keep(office, birch, mind)
    expect suggested_for(office, "Isis") == ["Alder"] and suggested_for(office, "Mind").is_empty()

    awaited = office.send(Server.shortfalls.list(Query { filter: "next_step:wait" }))
    expect awaited.page.rows.map(row => row.title) == ["Mind"]
  })
}

test "in a new year, last year's holders are suggested and last year's refusal is forgotten" {
  play(() => {
    office = open_office()
    (alder, birch, mind) = unwanted_mind(office)
    alder.answer(mind, :not_held)
    ask_to_keep(office, birch, mind)
    birch.client.send(birch.declining(mind, "No room"))
    expect suggested_for(office, "Mind").is_empty()
    open_2028(office)
    expect suggested_for(office, "Mind") == ["Birch"]
      and suggested_for(office, "Nature") == ["Alder"]
  })
}

test "a library that's bound to keep a title anyway is asked before a lighter one" {
  play(() => {
    office = open_office()
    ((alder, birch, cedar), mind) =
      (three_libraries(office), add_title(office, "Mind", 1, length: 6))
    alder.answer(mind, :keep)
    birch.answer(mind, :wish_to_discard)
    cedar.discard(mind)
    open_2028(office)

    prospects = copy office.send(Server.shortfalls.list(Query {})).page.rows[0].prospects
    expect prospects.map(it => "{it.library} {it.approach.name} {it.planned}")
      == ["Birch holder 0.00", "Alder suggested 6.00"]
  })
}

test "of two libraries that are bound, the lighter is asked to renew" {
  play(() => {
    office = open_office()
    ((alder, birch, cedar), mind) = (three_libraries(office), add_title(office, "Mind", 1))
    alder.answer(mind, :keep)
    birch.answer(mind, :keep)
    cedar.discard(mind)
    open_2028(office)
    expect suggested_for(office, "Mind") == ["Alder"]
    alder.answer(add_title(office, "Isis", 1), :keep)
    expect suggested_for(office, "Mind") == ["Birch"]
  })
}

test "titles with no keeper come first, and each gets just the suggestions that it lacks"
    with test_tabs {
  play(() => {
    office = open_office()
    (alder, birch, cedar) = three_libraries(office)
    (isis, mind) = (add_title(office, "Isis", 2), add_title(office, "Mind", 2))
    for library in [copy alder, birch, cedar] {
      for id in [isis, mind] { library.answer(id, :wish_to_discard) }
    }

    alder.answer(isis, :keep)
    tab = office.open_tab("/shortfalls")
    expect tab.texts(css(".journal")) == ["Mind", "Isis"]
    expect ["Mind", "Isis"].map(title => tab.count(in_row(title, css(".prospect")))) == [2, 1]
  })
}
