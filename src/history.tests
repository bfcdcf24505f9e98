import calls { Edit }
import test_tabs { css }
import server/scenarios
import ./catalog { Details }
import ./main { play }
import ./scenes { add_library, add_title, open_2028, open_office, remove_library, three_libraries }

test "a title's history has each change once, and whom a discard relied on"
    with scenarios, test_tabs {
  play(() => {
    office = open_office()
    ((alder, birch, cedar), mind) = (three_libraries(office), add_title(office, "Mind", 1))
    cedar.answer(mind, :keep)
    open_2028(office)
    for _ in 0..2 { alder.answer(mind, :keep) }
    alder.answer(add_title(office, "Isis", 1), :keep)
    birch.discard(mind)
    cedar.answer(mind, :not_held)

    tab = alder.client.open_tab("/titles/{mind}")
    expect tab.texts(css(".history span")) == [
      "Cedar didn't hold it in 2028.",
      "Birch discarded its set, relying on Alder.",
      "Birch wished to discard it in 2028.",
      "Alder promised to keep it in 2028.",
      "Cedar promised to keep it in 2027.",
      "Listed as “Mind”, no ISSN, 1.00 m a set, needing 1 copy.",
    ]
    expect tab.texts(css(".history small"))[0].starts_with("cedar · Mar 1, 2027")
  })
}

test "a long history shows its latest eight entries, and the rest on request"
    with scenarios, test_tabs {
  play(() => {
    office = open_office()
    (alder, mind) = (add_library(office, "Alder"), add_title(office, "Mind", 1, length: 2))
    for _ in 0..4 {
      alder.answer(mind, :keep)
      alder.answer(mind, :not_held)
    }

    tab = alder.client.open_tab("/titles/{mind}")
    expect tab.count(css(".history li")) == 8
    tab.click("Show all 9")
    expect tab.texts(css(".history span"))[8..]
      == ["Listed as “Mind”, no ISSN, 2.00 m a set, needing 1 copy."]
  })
}

test "the history shows the name, ISSN and length that a promise was made under"
    with scenarios, test_tabs {
  play(() => {
    office = open_office()
    (alder, birch, _) = three_libraries(office)
    first = Details { title: "Nature", issn: "0028-0836", length: 12.5, minimum: 1 }
    id = office.send(Server.catalog.add(first))
    alder.answer(id, :keep)
    birch.discard(id)

    second = Details { ..first, issn: "0036-8075" }
    third = Details { title: "Science", length: 3, minimum: 1 }
    for change in [Edit.of(first, second), Edit.of(second, second), Edit.of(second, third)] {
      _ = office.send(Server.catalog.update(id, change))
    }

    expect alder.client.open_tab("/titles/{id}").texts(css(".history span")) == [
      "Changed from “Nature” to “Science”, from ISSN 0036-8075 to no ISSN, and from 12.50 m a set to 3.00 m a set.",
      "Changed from ISSN 0028-0836 to ISSN 0036-8075.",
      "Birch discarded its set, relying on Alder.",
      "Birch wished to discard it in 2027.",
      "Alder promised to keep it in 2027.",
      "Listed as “Nature”, ISSN 0028-0836, 12.50 m a set, needing 1 copy.",
    ]
  })
}

test "a note reaches the other libraries, and one that's about to discard is told of it"
    with scenarios, test_tabs {
  play(() => {
    office = open_office()
    ((alder, birch, _), mind) = (three_libraries(office), add_title(office, "Mind", 1))
    alder.answer(mind, :keep)
    birch.answer(mind, :wish_to_discard)
    writer = alder.client.open_tab("/titles/{mind}")
    writer.type(css("textarea"), "Volume 3 is missing.")
    writer.click("Add note")

    reader = birch.client.open_tab("/discards")
    expect reader.is_visible("Kept by Alder. This title has 1 note to read")
    reader.click("Mind")
    expect reader.texts(css(".notes li span")) == ["Alder: Volume 3 is missing."]
  })
}

test "a note still reads as a library's after that library is removed" with scenarios, test_tabs {
  play(() => {
    office = open_office()
    ((alder, birch, _), mind) = (three_libraries(office), add_title(office, "Mind", 1))
    alder.client.send(Server.history.add_note(mind, "Volume 3 is missing."))
    remove_library(office, alder)
    expect birch.client.open_tab("/titles/{mind}").texts(css(".notes li span"))
      == ["A former library: Volume 3 is missing."]
  })
}

test "a discard's name is found among the entries that the first release saved too" {
  terms = journal.Terms { title: "Isis", issn: "0021-1753", length: 1, minimum: 1 }
  oldest_first: List<(Text?, Change)> = [
    (none, :listed("Mind", 1)),
    ("alder", :discarded([])),
    (none, :listed("Isis", 1)),
    ("birch", :discarded([])),
    (none, :set_terms(terms, journal.Terms { ..terms, title: "Nature", issn: none })),
    ("cedar", :discarded([])),
  ]
  events = oldest_first.reversed()
    .map(((library_id, change)) => Event { at: Moment.epoch(), user_id: "", library_id, change })
  expect labels_in(events, Label { title: "Nature", issn: none })
      .map((id, it) => "{id}: {it.text()}")
    == ["birch: Isis (ISSN 0021-1753)", "alder: Mind (ISSN 0021-1753)"]
}
