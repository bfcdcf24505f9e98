import test_tabs { becomes_true, css }
import server/scenarios
import ./main { play }
import ./scenes { add_title, open_office, three_libraries }

with scenarios, test_tabs

test "the list puts the worst covered titles first, and follows new answers" {
  play(() => {
    office = open_office()
    (alder, birch, cedar) = three_libraries(office)
    alder.answer(add_title(office, "Isis", 1, length: 2), :keep)
    alder.answer(add_title(office, "Mind", 2), :keep)
    nature = add_title(office, "Nature", 1, length: 12.5)
    for library in [alder, birch] { library.answer(nature, :wish_to_discard) }

    tab = office.open_tab("/titles")
    expect tab.texts(css(".journal")) == ["Nature", "Mind", "Isis"]
    expect tab.texts(css("tbody td"))[..5] == ["Nature", "0 of 1 No keeper", "2", "1", "12.50 m"]
    cedar.answer(nature, :keep)
    expect becomes_true(3s, () => tab.texts(css(".journal")) == ["Mind", "Isis", "Nature"])
    tab.visit("/titles?filter=coverage.status:short")
    expect tab.texts(css(".journal")) == ["Mind"]
  })
}

test "a title's screen shows each library's set, and what's still needed" {
  play(() => {
    office = open_office()
    ((alder, birch, cedar), mind) = (three_libraries(office), add_title(office, "Mind", 2))
    alder.answer(mind, :not_held)
    tab = cedar.client.open_tab("/titles/{mind}")
    expect tab.is_visible(
      "Nobody has promised to keep this. It needs 2 more promises before any set can go."
    )
    expect not tab.is_visible("Edit")

    tab.click("Keep Mind")
    expect tab.texts(css(".shelf b")) == ["Cedar", "Birch", "Alder"]
    expect tab.texts(css(".shelf small"))
      == ["Promised to keep", "No answer yet", "Doesn't hold it"]
    expect tab.texts(css(".set-promised b")) == ["Cedar"]

    birch.answer(mind, :not_held)
    expect becomes_true(3s, () => tab.has_text(css(".verdict"), "At most 1 set is left"))
    birch.answer(mind, :wish_to_discard)
    expect becomes_true(3s, () => tab.is_visible("It needs 1 more promise before any set can go."))
    birch.answer(mind, :keep)
    expect becomes_true(3s, () => tab.has_text(css(".verdict"), "Enough copies are promised."))
  })
}

test "the coordinator adds a title, edits it and removes it" {
  play(() => {
    tab = open_office().open_tab("/titles")
    tab.click("Add a title")
    tab.type("Journal title", "Nature")
    tab.type("ISSN, if it has one", "0028-0837")
    tab.type("Shelf length of a full set, in meters", "12.5")
    tab.click("Add")
    expect tab.has_text(css("dialog"), "That isn't a valid ISSN.")
    tab.type("ISSN, if it has one", "00280836")
    tab.click("Add")

    tab.click("Nature")
    tab.click("Edit")
    tab.type("Copies to preserve", "3")
    tab.click("Save")
    expect tab.is_visible("ISSN 0028-0836 · 12.50 m a set · 3 copies to preserve")
    tab.click("Remove")
    tab.click("Remove it")
    expect tab.address() == "/titles" and tab.is_visible("No titles are listed yet.")
  })
}
