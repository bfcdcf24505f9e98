import test_tabs { becomes_true, css, in_row }
import server/scenarios { anonymous }
import ./account { joined, signed_in }
import ./main { play }
import ./scenes { Start, add_library, add_title, figures, open_2028, open_office, usual_start }

with scenarios

test "only a librarian can answer, and only for their own library" {
  play(() => {
    office = open_office()
    (alder, birch) = (add_library(office, "Alder"), add_library(office, "Birch"))
    mind = add_title(office, "Mind", 1)
    for_alder = alder.answering(mind, :keep)
    expect anonymous().send(for_alder) fails e and e.kind is :signed_out
    expect joined("mal").send(for_alder) fails e and e.kind is :forbidden
    expect office.send(for_alder) fails e and e.kind is :forbidden
    expect birch.client.send(for_alder) fails e and e.code == "changed_elsewhere"
    expect alder.row(mind).coverage.promised == 0

    alder.client.send(for_alder)
    expect alder.row(mind).position is :promised and birch.row(mind).position is :silent
  })
}

test "nobody answers before the first questionnaire opens" {
  play(() => {
    office = signed_in("admin")
    expect add_library(office, "Alder").answer(add_title(office, "Mind", 1), :keep) fails e
      and e.message == "The questionnaire hasn't opened yet."
  })
}

test "an old screen can't overwrite a colleague's answer, or promise for a new year" {
  play(() => {
    office = open_office()
    (alder, mind) = (add_library(office, "Alder"), add_title(office, "Mind", 1))
    colleague = alder.add_colleague()
    late_promise = alder.answering(mind, :keep)
    colleague.answer(mind, :not_held)
    expect alder.client.send(late_promise) fails e and e.code == "changed_elsewhere"

    open_2028(office)
    expect alder.client.send(late_promise) fails e and e.code == "changed_elsewhere"
    expect alder.row(mind).position is :silent
  })
}

// ## Through the page

test "the questionnaire saves each answer, and adds up the shelves" with test_tabs {
  play(() => {
    office = open_office()
    (alder, birch) = (add_library(office, "Alder"), add_library(office, "Birch"))
    birch.answer(add_title(office, "Nature", 3, length: 12.5), :keep)
    _ = (add_title(office, "Isis", 1, length: 2), add_title(office, "Mind", 2, length: 0.75))
    tab = alder.client.open_tab("/questionnaire")
    expect figures(tab) == ["0 of 3", "0.00 m", "0.00 m"]

    tab.click("Keep Nature")
    tab.click("Keep Isis")
    tab.click("Wish to discard Mind")
    expect figures(tab) == ["3 of 3", "14.50 m", "0.75 m"]
    expect tab.texts(css("[aria-pressed=true]")) == ["Keep", "Wish to discard", "Keep"]
    expect tab.texts(css(".tally")) == ["1 of 1", "0 of 2", "2 of 3"]
    expect tab.texts(css("td .badge")) == ["No keeper", "Short"]
    expect (tab.count(css(".spine")), tab.count(css(".gap"))) == (3, 3)
  })
}

test "a librarian answers for several titles at once, even if the reply is lost" with test_tabs {
  play(() => {
    office = open_office()
    alder = add_library(office, "Alder")
    ids = ["Isis", "Mind", "Nature"].map(title => add_title(office, title, 1))
    tab = alder.client.open_tab("/questionnaire")
    for title in ["Isis", "Nature"] { tab.click(in_row(title, css("input"))) }
    tab.set_network(each(:ok, :lost_reply(1)))
    tab.click(css(".bulk-bar button", text: "Don't hold"))
    expect becomes_true(45s, () => tab.is_visible("Answered for 2 titles."))
    expect ids.map(id => alder.row(id).position) == [:not_held, :silent, :not_held]
  })
}

test "an answer to every row skips a set that's been discarded" with test_tabs {
  play(() => {
    Start { office, birch, mind, .. } = usual_start()
    _ = add_title(office, "Isis", 1, length: 3)
    tab = birch.client.open_tab("/questionnaire")
    tab.click(css("thead input"))
    tab.click(css(".bulk-bar button", text: "Keep"))
    expect tab.is_visible("Answered for 1 title.") and birch.row(mind).position is :discarded
    expect figures(tab) == ["2 of 2", "3.00 m", "0.00 m"]
  })
}

test "a new year's questionnaire is blank, and shows which old promises still bind" with test_tabs {
  play(() => {
    office = open_office()
    (alder, birch) = (add_library(office, "Alder"), add_library(office, "Birch"))
    (isis, mind) =
      (add_title(office, "Isis", 1, length: 2), add_title(office, "Mind", 1, length: 3))
    alder.answer(isis, :keep)
    alder.answer(mind, :keep)
    birch.discard(mind)
    open_2028(office)

    tab = alder.client.open_tab("/questionnaire")
    expect figures(tab) == ["0 of 2", "3.00 m", "0.00 m"]
    expect tab.texts(css(".answer small"))
      == ["In 2027 you said: Keep", "A discard relies on your 2027 promise"]
    expect tab.is_disabled("Don't hold Mind") and tab.is_enabled("Don't hold Isis")
    tab.click("Keep Mind")
    expect tab.texts(css(".tally")) == ["0 of 1", "1 of 1"]
  })
}

test "a selection can't overwrite what a colleague answered after it was ticked" with test_tabs {
  play(() => {
    office = open_office()
    (alder, mind) = (add_library(office, "Alder"), add_title(office, "Mind", 1))
    tab = alder.add_colleague().client.open_tab("/questionnaire")
    tab.click("Select Mind")
    alder.answer(mind, :keep)
    scenarios.wait(3s)
    tab.click(css(".bulk-bar button", text: "Don't hold"))
    expect tab.has_text(css("body"), "changed since") and alder.row(mind).position is :promised
    expect not tab.is_checked("Select Mind")
  })
}

test "a librarian renews all of last year's promises by filtering on them" with test_tabs {
  play(() => {
    office = open_office()
    alder = add_library(office, "Alder")
    ids = ["Isis", "Mind", "Nature"].map(title => add_title(office, title, 1))
    alder.answer(ids[0], :keep)
    alder.answer(ids[1], :not_held)
    open_2028(office)

    tab = alder.client.open_tab("/questionnaire")
    tab.click("Filter by Earlier answer")
    tab.click("Keep")
    tab.press("escape")
    tab.click(css("thead input"))
    tab.click(css(".bulk-bar button", text: "Keep"))
    expect ids.map(id => alder.row(id).position) == [:promised, :silent, :silent]
  })
}
