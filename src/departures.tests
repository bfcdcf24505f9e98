import test_tabs { css }
import server/scenarios { checkpoint, kill, start }
import ./holdings { Choice }
import ./main { play }
import ./scenes {
  Start, add_library, add_title, ask_to_keep, letter_counts, mark_left, marking_left, open_2028,
  open_office, race, suggested_for, three_libraries, undo_mark, usual_start,
}
import ./overview
import ./spreadsheets
import ./history
import ./libraries

with scenarios

test "a library's promises stop counting when it leaves, and count again if that's undone" {
  play(() => {
    office = open_office()
    ((alder, birch, cedar), elm) = (three_libraries(office), add_library(office, "Elm"))
    mind = add_title(office, "Mind", 2, length: 2)
    for library in [copy alder, copy cedar, copy elm] { library.answer(mind, :keep) }
    birch.discard(mind)

    expect mark_left(office, elm) == 0 and elm.committed() == 0
    expect alder.answer(mind, :wish_to_discard) fails e and e.message.contains("relies on your")
    for choice in Choice.all {
      expect elm.answer(mind, choice) fails e and e.message.contains("has left")
    }

    expect mark_left(office, cedar) == 1
    kill()
    start([])
    coverage = copy alder.row(mind).coverage
    expect (coverage.status, coverage.promised) == (:short, 1)
      and suggested_for(office, "Mind").is_empty()

    undo_mark(office, elm)
    expect alder.row(mind).coverage.status is :covered and elm.committed() == 2
  })
}

test "a library that has left can't discard, report or decline, and isn't asked or awaited" {
  play(() => {
    Start { office, alder, birch, cedar, mind } = usual_start()
    (isis, lost, nature) =
      (add_title(office, "Isis", 1), add_title(office, "Lost", 1), add_title(office, "Nature", 1))
    for id in [isis, lost] { cedar.answer(id, :keep) }
    cedar.report(lost)
    cedar.answer(mind, :wish_to_discard)
    ask_to_keep(office, cedar, nature)
    from_earlier_screens = [
      cedar.discarding(mind),
      cedar.reporting(isis),
      cedar.declining(nature, "No room"),
    ]

    for library in [copy birch, copy cedar] { mark_left(office, library) }
    for call in from_earlier_screens {
      expect cedar.client.send(call) fails e and e.message.contains("has left")
    }

    expect cedar.find(lost) fails e and e.message.contains("has left")
    expect cedar.asked_for().is_empty()
      and cedar.stages().is_empty()
      and birch.stages() == [:discarded]
    expect ask_to_keep(office, birch, nature) fails e and e.message.contains("no point in asking")
    expect alder.row(nature).coverage.silent == 1
    summary = office.send(Server.overview.consortium())
    expect (summary.finished, summary.libraries) == (0, 1)
    expect office.send(Server.spreadsheets.register()).lines()[1..] == [
      "Isis,,1.00,1,0,silent,left,left",
      "Lost,,1.00,1,0,silent,left,left",
      "Mind,,2.00,1,1,promised,discarded,left",
      "Nature,,1.00,1,0,silent,left,left",
    ]

    undo_mark(office, cedar)
    expect cedar.asked_for() == ["Nature"] and cedar.row(lost).position is :missing
  })
}

test "a discard doesn't name, or rely on, a keeper that has left" {
  play(() => {
    Start { office, alder, cedar, mind, .. } = usual_start()
    elm = add_library(office, "Elm")
    elm.answer(mind, :keep)
    cedar.answer(mind, :wish_to_discard)
    from_earlier_screen = cedar.discarding(mind)
    mark_left(office, alder)
    expect cedar.client.send(from_earlier_screen) fails e and e.code == "changed_elsewhere"
    cedar.discard(mind)
    expect office.send(Server.history.of_title(mind))[0].change == :discarded(["Elm"])
  })
}

test "a library that has left gets no letter, even one that was waiting" {
  play(() => {
    Start { office, alder, birch, .. } = usual_start()
    since = checkpoint()
    mark_left(office, alder)
    open_2028(office)
    mark_left(office, birch)
    expect office.send(Server.libraries.remind(alder.library_id)) fails e and e.kind is :invalid
    expect letter_counts(since) == [0, 0, 1]
  })
}

test "only a coordinator marks a library, and only on a warning that's still true" {
  play(() => {
    Start { office, alder, .. } = usual_start()
    marking = marking_left(office, alder)
    expect alder.client.send(marking) fails e and e.kind is :forbidden
    alder.answer(add_title(office, "Isis", 1), :keep)
    alder.answer(add_title(office, "Nature", 2), :keep)
    expect office.send(marking) fails e and e.code == "changed_elsewhere"
    expect mark_left(office, alder) == 2
    expect mark_left(office, alder) fails e and e.message.contains("already marked")
  })
}

test "when a discard races its only keeper's departure, it's saved first or not at all" {
  play(() => {
    Start { office, alder, cedar, mind, .. } = usual_start()
    cedar.answer(mind, :wish_to_discard)
    replies = race((office, marking_left(office, alder)), (cedar.client, cedar.discarding(mind)))
    expect replies[0].status() == 200
    if replies[1].status() == 200 {
      expect office.send(Server.history.of_title(mind))[0].change == :discarded(["Alder"])
    } else {
      expect cedar.stages() == [:waiting]
    }
  })
}

// ## Through the page

test "the coordinator is warned, marks a library and undoes it, and everyone sees that"
    with test_tabs {
  play(() => {
    Start { office, alder, cedar, mind, .. } = usual_start()
    tab = office.open_tab("/libraries")
    for (name, warning, reply) in [
      ("Cedar", "No covered title", "Cancel"), ("Alder", "1 covered title", "Mark it"),
    ] {
      tab.click("Change {name}")
      tab.click("Mark as having left")
      expect tab.has_text(css("dialog"), "{warning} would fall short.")
      tab.click(reply)
    }

    onlooker = cedar.client.open_tab("/libraries")
    expect onlooker.texts(css("td .badge")) == ["Left", "Nothing to answer", "1 to answer"]
    expect onlooker.has_text(css("tbody"), "Marked as having left by Coordinator · Mar 1, 2027")
    expect onlooker.texts(css(".load"))[0] == "0.00 m in 0 titles"

    leaver = alder.client.open_tab("/titles/{mind}")
    expect leaver.texts(css(".set-left")) == ["Alder Has left"]
    expect leaver.is_visible("Left the consortium") and leaver.count(css(".our-answer button")) == 0

    tab.click("Change Alder")
    tab.click("Undo its leaving")
    expect tab.texts(css(".load"))[0] == "2.00 m in 1 title"
  })
}

test "a library that has left still writes notes, but isn't counted as holding its set"
    with test_tabs {
  play(() => {
    Start { office, alder, cedar, mind, .. } = usual_start()
    mark_left(office, alder)
    leaver = alder.client.open_tab("/titles/{mind}")
    leaver.type(css("textarea"), "Ours went to Elm.")
    leaver.click("Add note")

    tab = cedar.client.open_tab("/titles/{mind}")
    expect tab.texts(css(".notes li span")) == ["Alder: Ours went to Elm."]
    tab.click("Don't hold Mind")
    expect tab.is_visible(
      "Nobody has promised to keep this. It needs 1 more promise before any set can go. No library holds it."
    )
  })
}
