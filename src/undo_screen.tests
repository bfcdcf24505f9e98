import test_tabs { BrowserTab, css }
import server/scenarios { wait }
import ./main { play }
import ./scenes { Shelves, cells_under, figures, five_titles, mark_left, mistaken_keep, open_2028 }

with scenarios, test_tabs

fn left_alone(tab: BrowserTab) -> List<Text> { cells_under(tab, "Titles that did not go back") }

test "a librarian is offered the undo, is asked first, and is told what went back" {
  play(() => {
    Shelves { alder, mind, nature, isis, .. } = five_titles()
    alder.answer(mind, :wish_to_discard)
    alder.answer(nature, :keep)
    alder.load("Mind,Keep\nNature,Don't hold\nIsis,Keep")
    tab = alder.add_colleague().client.open_tab("/questionnaire")
    expect tab.texts(css(".last-load span"))
      == ["alder saved the last load on Mar 1, 2027, 9:00 AM. It answered 3 titles."]

    tab.click("Undo last load")
    tab.click("Cancel")
    expect figures(tab) == ["3 of 5", "5.00 m", "0.00 m"]

    tab.click("Undo last load")
    tab.set_network(:lost_reply(1))
    tab.click("Undo it")
    wait(1m)
    expect tab.is_visible("The load is undone, and 3 titles went back.")
    expect figures(tab) == ["2 of 5", "10.00 m", "2.00 m"]
    expect left_alone(tab).is_empty() and not tab.is_visible("Undo last load")

    tab.visit("/titles/{mind}")
    expect tab.is_visible("Alder undid a load, so its answer for 2027 is “Wish to discard” again.")
    expect tab.texts(css(".history small"))[0].starts_with("ash")
    tab.visit("/titles/{isis}")
    expect tab.is_visible("Alder undid a load, so it has no answer for 2027.")
  })
}

test "the librarian is told which titles didn't go back, and why" {
  play(() => {
    shelves = five_titles()
    ash = shelves.alder.add_colleague()
    shelves.load_and_move_on(ash)
    tab = ash.client.open_tab("/questionnaire")
    tab.click("Undo last load")
    tab.click("Undo it")
    expect tab.is_visible("The load is undone, and 1 title went back.")
    expect left_alone(tab).chunks(2).map(row => row.join(": ")) == [
      "Mind: Your library has answered it again since",
      "Nature: Your library has answered it again since",
      "Osiris: It has been renamed since",
    ]
    expect tab.is_visible("Before it was renamed you said: Keep")
  })
}

test "a librarian whose promise stays is told that it counts, and to report a set that they lack" {
  play(() => {
    start = mistaken_keep()
    start.alder.answer(start.mind, :not_held)
    tab = start.cedar.client.open_tab("/questionnaire")
    tab.click("Undo last load")
    tab.click("Undo it")
    expect tab.is_visible("The load is undone, and 0 titles went back.")
    expect left_alone(tab) == [
      "Mind",
      "Your set is bound, so your promise still counts. If you don't hold it, report the set missing on the title's page",
    ]
  })
}

test "an undo is refused if a colleague loads or undoes while the librarian is being asked" {
  play(() => {
    alder = five_titles().alder
    ash = alder.add_colleague()
    alder.load("Mind,Keep")
    tab = alder.client.open_tab("/questionnaire")
    tab.click("Undo last load")

    (loads_another, has_heard) = (each(true, false), each(true, false))
    if not has_heard { tab.set_network(:offline) }
    if loads_another { ash.load("Nature,Keep") } else { _ = ash.undo_load() }
    before = alder.positions()
    wait(3s)

    // Stet withdraws a question once its button has gone.
    if has_heard and not loads_another {
      expect tab.screen().contains("This page changed before you could answer")
    } else {
      tab.click("Undo it")
      tab.set_network(:ok)
      wait(20s)
      expect tab.screen()
        .contains(if loads_another { "Another load" } else { "already been undone" })
    }

    expect alder.positions() == before and not tab.screen().contains("went back")
    expect tab.is_visible("Undo last load") == loads_another
  })
}

test "no undo is shown with no load, after leaving or in the next year" {
  play(() => {
    Shelves { office, alder, birch, .. } = five_titles()
    alder.load("Mind,Keep")
    expect not birch.client.open_tab("/questionnaire").is_visible("Undo last load")
    expect not office.open_tab("/questionnaire").is_visible("Undo last load")
    if each(true, false) { mark_left(office, alder) } else { open_2028(office) }
    tab = alder.client.open_tab("/questionnaire")
    expect figures(tab).size == 3 and not tab.is_visible("Undo last load")
  })
}
