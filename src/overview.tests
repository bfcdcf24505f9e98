import test_tabs { css }
import server/scenarios { TestClient }
import ./main { play }
import ./scenes {
  Librarian, Start, add_title, figures, mark_left, open_2028, open_office, three_libraries,
  undo_mark, usual_start,
}

with scenarios, test_tabs

// Two titles are covered, one is short and three have no keeper. Returns Birch.
fn a_busy_year(office: TestClient) -> Librarian {
  (alder, birch, cedar) = three_libraries(office)
  (isis, mind) = (add_title(office, "Isis", 1, length: 2.5), add_title(office, "Mind", 1))
  (nature, science) = (add_title(office, "Nature", 2), add_title(office, "Science", 1))
  speculum = add_title(office, "Speculum", 1)
  alder.answer(add_title(office, "Traditio", 1), :not_held)
  for id in [isis, mind, nature] { alder.answer(id, :keep) }
  for id in [science, speculum] { alder.answer(id, :wish_to_discard) }
  for id in [mind, nature, speculum] { birch.answer(id, :wish_to_discard) }
  for library in [birch, cedar] { library.discard(isis) }
  birch
}

test "the overview counts the titles, and names those that everyone leaves to the others" {
  play(() => {
    tab = a_busy_year(open_office()).client.open_tab("/")
    expect tab.texts(css(".chores a")) == ["Answer for 2 titles", "1 discard is ready to confirm"]
    expect figures(tab) == ["2 of 6", "1 of 3", "5.00 m"]
    expect tab.texts(css(".legend a")) == ["Covered: 2", "Short: 1", "No keeper: 3"]
    expect (tab.attribute(css(".part-no_keeper"), "style") else "").contains("3")
    expect tab.texts(css(".unwanted a")) == ["Speculum", "Science"]
    expect tab.texts(css(".unwanted small"))[0] == "2 would discard it · 1 yet to answer"

    tab.click("Short: 1")
    expect tab.texts(css(".journal")) == ["Nature"]
  })
}

test "a new year starts from nothing, and remembers how the last one ended" {
  play(() => {
    office = open_office()
    birch = a_busy_year(office)
    open_2028(office)
    tab = birch.client.open_tab("/")
    expect figures(tab) == ["0 of 6", "0 of 3", "0.00 m"]
    expect tab.texts(css(".chores a")) == ["Answer for 5 titles"]
    expect tab.is_visible("No title is in that position.")
    expect tab.texts(css(".earlier li"))
      == ["2027 2 covered, 1 short, 3 with no keeper, 5.00 m freed"]
  })
}

test "a long list of unwanted titles is cut short, and says by how many" {
  play(() => {
    office = open_office()
    (alder, _, _) = three_libraries(office)
    for n in 1..=8 {
      alder.answer(add_title(office, "Series {n}", 1), :wish_to_discard)
    }

    tab = office.open_tab("/")
    expect tab.count(css(".unwanted li")) == 6 and tab.has_text(css("main"), "And 2 more.")
    tab.click("See every title with no keeper")
    expect tab.count(css(".journal")) == 8
  })
}

test "the overview tells a library that it has left, and tells nobody else" {
  play(() => {
    Start { office, alder, birch, .. } = usual_start()
    notice = "Your library has left the consortium."
    mark_left(office, alder)
    for other in [office, birch.client] {
      expect not other.open_tab("/").has_text(css("main"), notice)
    }

    tab = alder.client.open_tab("/")
    expect tab.has_text(css("main"), notice)
    undo_mark(office, alder)
    tab.reload()
    expect not tab.has_text(css("main"), notice)
  })
}
