import test_tabs { css }
import server/scenarios
import ./account { joined, signed_in }
import ./main { play }

test "the coordinator lists libraries, each just once" with scenarios, test_tabs {
  play(() => {
    tab = signed_in("admin").open_tab("/libraries")
    for name in ["Birch", "Alder", " alder "] {
      tab.type("New library", name)
      tab.click("Add library")
    }

    expect tab.is_visible("That library is already listed.")
    expect tab.texts(css(".library-name")) == ["Alder", "Birch"]
  })
}

test "nobody else can list a library" with scenarios {
  play(() => {
    expect joined("ann").send(Server.libraries.add("Alder")) fails e and e.kind is :forbidden
  })
}
