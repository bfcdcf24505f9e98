import test_tabs
import server/scenarios
import ./account { signed_in }
import ./main { play }
import ./scenes { add_library, add_title, open_office, remove_title }

with scenarios

const nature = Details { title: "Nature", issn: "00280836", length: 12.5 }

test "no title or ISSN is listed twice, however it's typed" {
  play(() => {
    office = signed_in("admin")
    id = office.send(Server.catalog.add(nature))
    expect office.send(Server.catalog.listing(id)).details.issn == "0028-0836"
    expect office.send(Server.catalog.add(Details { title: " NATURE", length: 1 })) fails e
      and e.message.contains("already listed")

    mind = Details { title: "Mind", length: 1 }
    renumbering = Edit.of(mind, Details { ..mind, issn: "0028-0836" })
    expect office.send(
      Server.catalog.update(office.send(Server.catalog.add(mind)), renumbering)
    ) fails e and e.message == "“Nature” already has that ISSN."
  })
}

test "a title isn't edited or removed from a screen that's out of date" {
  play(() => {
    office = signed_in("admin")
    seen = office.send(Server.catalog.listing(office.send(Server.catalog.add(nature))))
    _ = office.send(Server.catalog.update(seen.id, Edit.of(seen.details, Details {
      ..nature,
      minimum: 3,
    })))

    late_edit =
      Server.catalog.update(seen.id, Edit.of(seen.details, Details { ..nature, minimum: 1 }))
    expect office.send(late_edit) fails e and e.code == "changed_elsewhere"
    expect office.send(Server.catalog.remove(Seen.of(seen))) fails e
      and e.code == "changed_elsewhere"

    remove_title(office, seen.id)
    expect office.send(Server.catalog.listing(seen.id)) fails e and e.kind is :not_found
  })
}

test "a promise that arrives while the question is up isn't removed unseen" with test_tabs {
  play(() => {
    office = open_office()
    (alder, mind) = (add_library(office, "Alder"), add_title(office, "Mind", 1))
    tab = office.open_tab("/titles/{mind}")
    tab.click("Remove")
    alder.answer(mind, :keep)
    scenarios.wait(3s)
    tab.click("Remove it")
    expect office.send(Server.catalog.listing(mind)) succeeds

    tab.click("Remove")
    tab.click("Remove it")
    expect office.send(Server.catalog.listing(mind)) fails e and e.kind is :not_found
  })
}
