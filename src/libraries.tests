import test_tabs { css, in_row }
import server/scenarios
import ./account { joined, signed_in }
import ./main { play }
import ./scenes { add_title, open_2028, open_office, three_libraries }

test "the coordinator lists libraries, each just once" with scenarios, test_tabs {
  play(() => {
    tab = signed_in("admin").open_tab("/libraries")
    for name in ["Birch", "Alder", " alder "] {
      tab.type("New library", name)
      tab.click("Add library")
    }

    expect tab.is_visible("That library is already listed.")
    expect tab.texts(css(".library-name")) == ["Alder", "Birch"]
  })
}

test "nobody else can list a library" with scenarios {
  play(() => {
    expect joined("ann").send(Server.libraries.add("Alder")) fails e and e.kind is :forbidden
  })
}

test "each library's progress, load and freed shelf are its own" with scenarios, test_tabs {
  play(() => {
    office = open_office()
    (alder, birch, cedar) = three_libraries(office)
    (isis, mind) =
      (add_title(office, "Isis", 1, length: 2), add_title(office, "Mind", 1, length: 6))
    for id in [isis, mind] { alder.answer(id, :keep) }
    birch.answer(isis, :keep)
    cedar.answer(isis, :wish_to_discard)
    cedar.discard(mind)

    tab = birch.client.open_tab("/libraries")
    expect tab.texts(css("td .badge")) == ["Nothing to answer", "1 to answer", "Nothing to answer"]
    expect tab.texts(css(".load"))
      == ["8.00 m in 2 titles", "2.00 m in 1 title", "0.00 m in 0 titles"]
    expect tab.texts(css(".freed")) == ["0.00 m", "0.00 m", "6.00 m"]
    expect (tab.attribute(in_row("Birch", css(".track i")), "style") else "").contains("25%")
    expect not tab.is_visible("Add library") and not tab.is_visible("Change Alder")
  })
}

test "any library can be renamed, but only an unused one removed" with scenarios, test_tabs {
  play(() => {
    office = open_office()
    three_libraries(office).0.answer(add_title(office, "Mind", 1), :keep)
    _ = office.send(Server.libraries.add("Dogwood"))
    tab = office.open_tab("/libraries")
    for (name, outcome) in [
      ("Alder", "has given answers"),
      ("Birch", "still has librarians"),
      ("Dogwood", "1–3 of 3"),
    ] {
      tab.click("Change {name}")
      tab.click("Remove")
      expect tab.has_text(css("body"), outcome)
    }

    tab.click("Change Alder")
    tab.click("Rename")
    tab.type("Its name", "Elm")
    tab.click("Save")
    expect tab.texts(css(".library-name")) == ["Birch", "Cedar", "Elm"]
  })
}

test "a promise that's held over is a commitment, but not an answer" with scenarios, test_tabs {
  play(() => {
    office = open_office()
    ((alder, birch, _), mind) = (three_libraries(office), add_title(office, "Mind", 1, length: 6))
    alder.answer(mind, :keep)
    birch.discard(mind)
    open_2028(office)
    tab = office.open_tab("/libraries")
    expect tab.texts(css("td .badge")) == ["1 to answer", "Nothing to answer", "1 to answer"]
    expect tab.texts(css(".load"))[0] == "6.00 m in 1 title"
  })
}
