import test_tabs { css }
import server/scenarios { kill, start }
import ./holdings { Choice }
import ./main { play }
import ./scenes {
  Start, add_title, ask_to_keep, figures, open_2028, race, suggested_for, usual_start,
}
import ./spreadsheets
import ./overview
import ./requests

with scenarios

test "a missing set stops counting at once" with test_tabs {
  play(() => {
    Start { office, alder, cedar, mind, .. } = usual_start()
    cedar.answer(mind, :wish_to_discard)
    expect cedar.stages() == [:cleared]
    from_earlier_screen = cedar.discarding(mind)

    alder.report(mind)
    expect cedar.row(mind).coverage.status is :no_keeper and alder.committed() == 0
    expect cedar.stages() == [:waiting]
    expect cedar.client.send(from_earlier_screen) fails e and e.message.contains("too few")
    expect suggested_for(office, "Mind") == ["Cedar"]
    expect ask_to_keep(office, alder, mind) fails e and e.message.contains("no point in asking")
    expect office.send(Server.spreadsheets.register()).lines()[1]
      == "Mind,,2.00,1,0,missing,discarded,wishes to discard"

    tab = cedar.client.open_tab("/titles/{mind}")
    expect tab.texts(css(".set-missing")) == ["Alder Reported missing"]
    expect tab.texts(css(".history span"))[0] == "Alder reported its set missing: Flood"
    expect tab.texts(css(".history small"))[0].starts_with("alder · ")
  })
}

test "a report lasts and takes no answer, until the set is found and so promised" with test_tabs {
  play(() => {
    Start { office, alder, mind, .. } = usual_start()
    alder.report(mind)
    kill()
    start([])
    open_2028(office)
    for choice in Choice.all {
      expect alder.answer(mind, choice) fails e and e.message.contains("reported its set missing")
    }

    expect alder.row(mind).position is :missing
    expect alder.client.send(Server.overview.chores()).unanswered == 0

    alder.find(mind)
    expect alder.row(mind).coverage.status is :covered and alder.committed() == 2
    expect alder.answer(mind, :wish_to_discard) fails e and e.message.contains("relies on your")
    expect office.open_tab("/titles/{mind}").texts(css(".history span"))[0]
      == "Alder found its set, and promised to keep it in 2028."
  })
}

test "a report puts right a mistaken Keep, and binds the real keeper again" {
  play(() => {
    Start { office, alder, cedar, mind, .. } = usual_start()
    open_2028(office)
    cedar.answer(mind, :keep)
    cedar.client.send(cedar.reporting(mind, reason: "Never held"))

    row = alder.row(mind)
    expect (row.coverage.status, row.coverage.promised, row.position) == (:short, 0, :held_over)
    expect alder.answer(mind, :wish_to_discard) fails e and e.message.contains("relies on your")
  })
}

test "only its own librarians report a library's set, and only if it was promised" {
  play(() => {
    Start { office, alder, birch, cedar, mind } = usual_start()
    for_alder = alder.reporting(mind)
    expect office.send(for_alder) fails e and e.kind is :forbidden
    expect cedar.client.send(for_alder) fails e and e.code == "changed_elsewhere"
    expect alder.find(mind) fails e and e.message.contains("isn't reported missing")

    if each(none, some(Choice.wish_to_discard), some(Choice.not_held)) is some(choice) {
      cedar.answer(mind, choice)
    }

    for library in [birch, cedar] {
      expect library.report(mind) fails e and e.message.contains("hasn't promised")
    }
  })
}

test "a request lapses while the set is missing" {
  play(() => {
    Start { office, alder, mind, .. } = usual_start()
    open_2028(office)
    asks = [requests.Ask { journal_id: mind, library_id: alder.library_id }]
    office.send(Server.requests.ask(2028, asks))
    expect alder.asked_for() == ["Mind"]
    alder.report(mind)
    expect alder.asked_for().is_empty()
  })
}

test "a report that races a withdrawal is accepted, and no discard follows" {
  play(() => {
    Start { alder, cedar, mind, .. } = usual_start()
    cedar.answer(mind, :keep)
    replies = race(
      (alder.client, alder.reporting(mind)),
      (cedar.client, cedar.answering(mind, :wish_to_discard)),
    )
    expect replies[0].status() == 200

    latest = copy alder.client.send(Server.history.of_title(mind))[..2]
    expect latest[0].change is :reported_missing(_)
    expect (replies[1].status() == 200) == (latest[1].change == :answered(:wish_to_discard, 2027))
    expect cedar.client.send(cedar.discarding(mind)) fails e and e.kind is :invalid
  })
}

// ## Through the page

test "a bound librarian reports a set, which an answer to all then skips, and finds it"
    with test_tabs {
  play(() => {
    Start { office, alder, mind, .. } = usual_start()
    isis = add_title(office, "Isis", 1, length: 3)
    expect not alder.client.open_tab("/titles/{isis}").is_visible("Report our set missing")

    tab = alder.client.open_tab("/titles/{mind}")
    tab.click("Report our set missing")
    tab.type("Your reason", "Flood")
    tab.click("Report it")
    expect tab.texts(css(".our-answer .badge")) == ["Missing"]
      and tab.count(css("dialog[open]")) == 0
    expect not tab.is_visible("Keep Mind") and not tab.is_visible("Report our set missing")

    open_2028(office)
    tab.visit("/questionnaire")
    tab.click(css("thead input"))
    tab.click(css(".bulk-bar button", text: "Keep"))
    expect tab.is_visible("Answered for 1 title.") and alder.row(mind).position is :missing
    expect figures(tab) == ["2 of 2", "3.00 m", "0.00 m"]

    tab.click("Found it: Mind")
    expect figures(tab) == ["2 of 2", "5.00 m", "0.00 m"]
      and tab.is_disabled("Wish to discard Mind")
  })
}
