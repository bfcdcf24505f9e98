import test_tabs { css }
import server/scenarios { anonymous }
import server/two_worlds
import ./holdings { Choice }
import ./loads { Load }
import ./main { play }
import ./scenes {
  Ending, add_title, ask_to_keep, end_request, open_2028, open_office, three_libraries,
}

with scenarios

test "a request isn't a promise, and stays until it's settled or no longer needed" {
  play(() => {
    office = open_office()
    ((alder, birch, cedar), mind) = (three_libraries(office), add_title(office, "Mind", 1))
    ask_to_keep(office, alder, mind)
    expect alder.asked_for() == ["Mind"] and birch.asked_for().is_empty()
    expect cedar.discard(mind) fails e and e.message.contains("too few")

    end_request(office, alder, birch, mind, each(Ending.all))
    expect alder.asked_for().is_empty()
  })
}

test "a request that was ever granted isn't awaited again, whatever is answered next" {
  set_time_limit(2m)
  play(() => {
    office = open_office()
    ((alder, _, _), ids) =
      (three_libraries(office), ["Isis", "Mind"].map(title => add_title(office, title, 1)))
    for id in ids { ask_to_keep(office, alder, id) }

    var was_granted = false
    for _ in 0..3 {
      choice = each(Choice.all)
      questions = ids.map(id => alder.row(id).question)
      alder.client.send(Server.answers.give(Seen.of(questions), choice))
      was_granted = was_granted or choice is :keep
      expect alder.asked_for().size == if was_granted or choice is :not_held { 0 } else { 2 }
    }
  })
}

test "a library isn't asked for a set that it lacks, or asked again once it has declined" {
  play(() => {
    office = open_office()
    ((alder, birch, cedar), mind) = (three_libraries(office), add_title(office, "Mind", 1))
    birch.answer(mind, :not_held)
    expect ask_to_keep(office, birch, mind) fails e
      and e.message.contains("no point in asking Birch")
    expect cedar.client.send(cedar.declining(mind, "No")) fails e
      and e.message.contains("no longer asking")

    ask_to_keep(office, alder, mind)
    alder.client.send(alder.declining(mind, "No room"))
    canceling = Server.requests.cancel(2027, Ask { journal_id: mind, library_id: alder.library_id })
    expect office.send(canceling) fails e and e.message == "That library has already declined."
    ask_to_keep(office, alder, mind)
    expect alder.asked_for().is_empty()

    open_2028(office)
    expect ask_to_keep(office, cedar, mind) fails e
      and e.message == "The 2027 questionnaire has closed."
  })
}

test "no other library can tell that one was asked, or that it declined" {
  set_time_limit(5m)
  two_worlds.run(play, worlds => {
    office = open_office()
    ((alder, birch, cedar), mind) = (three_libraries(office), add_title(office, "Mind", 1))
    isis = add_title(office, "Isis", 1)
    ask_to_keep(office, birch, mind)
    _ = worlds.secretly(owner: alder.client, outsiders: [birch.client, anonymous()], () => {
      for id in [isis, mind] { ask_to_keep(office, alder, id) }
      alder.client.post_call(alder.declining(mind, "Our annex is being sold"))
    })

    birch.client.send(birch.declining(mind, "No room"))
    expect birch.discard(mind) fails _
    birch.answer(isis, :keep)
    birch.report(isis)
    birch.find(isis)
    birch.answer(isis, :not_held)  // While Isis is covered, Alder's request has lapsed.
    nature = add_title(office, "Nature", 1)
    cedar.answer(nature, :keep)
    birch.discard(nature)
    birch.client.send(birch.saving(Load { sheet: "Title,Answer\nMind,Keep\nIsis,Wish to discard" }))

    _ = birch.undo_load()
    birch.answer(mind, :not_held)
  })
}

test "a librarian agrees to one request and declines another" with test_tabs {
  play(() => {
    office = open_office()
    (alder, _, _) = three_libraries(office)
    (isis, mind) =
      (add_title(office, "Isis", 1, length: 2), add_title(office, "Mind", 1, length: 3.5))
    for id in [isis, mind] { ask_to_keep(office, alder, id) }

    tab = alder.client.open_tab("/")
    expect tab.has_text(css(".requests"), "asking for 5.50 m")
    tab.click("Promise to keep Mind")
    expect tab.texts(css(".requests a")) == ["Isis"] and alder.row(mind).position is :promised
    tab.click("Decline Isis")
    tab.type("Your reason", "Ours has gaps")
    tab.click("Tell the coordinator")
    expect tab.count(css(".requests")) == 0
    expect office.open_tab("/shortfalls").is_visible("Declined: Ours has gaps")
  })
}
