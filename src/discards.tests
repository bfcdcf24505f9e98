import calls { Edit }
import test_tabs { css }
import server/scenarios { kill, start, wait }
import ./catalog { Details }
import ./history
import ./holdings { Choice }
import ./main { play }
import ./scenes {
  Librarian, Start, add_library, add_title, day, edit_title, figures, mark_left, open_2028,
  open_office, race, rename, three_libraries, usual_start,
}
import ./years

with scenarios

// Returns Alder, Birch and the id of a title that Birch may discard on Alder's promise alone.
fn ready_to_discard() -> (Librarian, Librarian, Text) {
  office = open_office()
  (alder, birch) = (add_library(office, "Alder"), add_library(office, "Birch"))
  mind = add_title(office, "Mind", 1)
  alder.answer(mind, :keep)
  birch.answer(mind, :wish_to_discard)
  (alder, birch, mind)
}

test "silence clears no discard, even after the due date" {
  play(() => {
    office = open_office()
    ((alder, birch, cedar), mind) = (three_libraries(office), add_title(office, "Mind", 2))
    _ = office.send(Server.years.set_due(2027, Edit.of(day("2027-04-30"), day("2027-03-01"))))
    alder.answer(mind, :keep)
    wait(25h)
    expect cedar.discard(mind) fails e and e.message.contains("too few other libraries")

    birch.answer(mind, :keep)
    cedar.discard(mind)
    expect cedar.row(mind).position is :discarded
  })
}

test "a discard holds its promises in place, through a restart and into the next year" {
  play(() => {
    office = open_office()
    ((alder, birch, cedar), mind) = (three_libraries(office), add_title(office, "Mind", 1))
    alder.answer(mind, :keep)
    cedar.discard(mind)
    kill()
    start([])
    if each(false, true) { open_2028(office) }

    for choice in [Choice.wish_to_discard, Choice.not_held] {
      expect alder.answer(mind, choice) fails e and e.message.contains("relies on your promise")
    }

    expect cedar.answer(mind, :keep) fails e and e.message.contains("already discarded")
    birch.answer(mind, :keep)
    alder.discard(mind)
    expect birch.row(mind).is_bound
  })
}

test "the coordinator can't remove a discarded title, or lower what the discard relied on" {
  play(() => {
    office = open_office()
    ((alder, birch, cedar), mind) = (three_libraries(office), add_title(office, "Mind", 2))
    alder.answer(mind, :keep)
    birch.answer(mind, :keep)
    cedar.discard(mind)

    seen = office.send(Server.catalog.listing(mind))
    expect office.send(Server.catalog.remove(Seen.of(seen))) fails e
      and e.message.contains("stay on record")
    (one, three) = (Details { ..seen.details, minimum: 1 }, Details { ..seen.details, minimum: 3 })
    expect office.send(Server.catalog.update(mind, Edit.of(seen.details, one))) fails e
      and e.message.contains("relying on more copies")
    _ = office.send(Server.catalog.update(mind, Edit.of(seen.details, three)))
    _ = office.send(Server.catalog.update(mind, Edit.of(three, seen.details)))
  })
}

test "nobody promises or discards a title whose name, ISSN or length has changed since they saw it" {
  play(() => {
    office = open_office()
    ((alder, birch, cedar), mind) = (three_libraries(office), add_title(office, "Mind", 1))
    alder.answer(mind, :keep)
    birch.answer(mind, :wish_to_discard)
    (late_discard, late_promise) = (birch.discarding(mind), cedar.answering(mind, :keep))

    seen = copy office.send(Server.catalog.listing(mind)).details
    edited = each(
      Details { ..seen, title: "Nature" },
      Details { ..seen, issn: "0028-0836" },
      Details { ..seen, length: 80 },
    )
    _ = office.send(Server.catalog.update(mind, Edit.of(seen, edited)))
    expect birch.client.send(late_discard) fails e
      and if edited.length == 80 {
        e.code == "changed_elsewhere"
      } else {
        e.message.contains("under its present name")
      }

    expect cedar.client.send(late_promise) fails e and e.code == "changed_elsewhere"

    cedar.answer(mind, :keep)
    birch.discard(mind)
  })
}

test "if one answer of several would withdraw a needed promise, none is saved" {
  play(() => {
    office = open_office()
    (alder, birch) = (add_library(office, "Alder"), add_library(office, "Birch"))
    (isis, mind) = (add_title(office, "Isis", 1), add_title(office, "Mind", 1))
    alder.answer(mind, :keep)
    birch.discard(mind)
    both: List<Question> = [alder.row(isis).question, alder.row(mind).question]
    expect alder.client.send(Server.answers.give(Seen.of(both), :not_held)) fails e
      and e.message.starts_with("“Mind”")
    expect alder.row(isis).position is :silent
  })
}

test "of two libraries that withdraw at once, only the one that can be spared does" {
  play(() => {
    office = open_office()
    ((alder, birch, cedar), mind) = (three_libraries(office), add_title(office, "Mind", 1))
    for keeper in [alder, birch] { keeper.answer(mind, :keep) }
    cedar.discard(mind)

    replies = race(
      (alder.client, alder.answering(mind, :wish_to_discard)),
      (birch.client, birch.answering(mind, :wish_to_discard)),
    )
    expect replies.count(reply => reply.contains("relies on your promise")) == 1
    expect cedar.row(mind).coverage.promised == 1
  })
}

test "when a discard races the withdrawal of the promise that it needs, just one happens" {
  play(() => {
    (alder, birch, mind) = ready_to_discard()
    _ = race(
      (alder.client, alder.answering(mind, :not_held)),
      (birch.client, birch.discarding(mind)),
    )
    outcome = (alder.row(mind).position, birch.row(mind).position)
    expect outcome is (:promised, :discarded) | (:not_held, :wishes_to_discard)
  })
}

test "a discard is confirmed once, even if the server crashes or its disk fails" {
  play(() => {
    (alder, birch, mind) = ready_to_discard()
    (same_call, discarding) =
      (birch.client.with_header("idempotency-key", "k1"), birch.discarding(mind))
    _ = simulate(() => same_call.post_call(discarding))
    same_call.send(discarding)
    expect birch.row(mind).position is :discarded and alder.row(mind).is_bound
  })
}

test "a discard is at risk below the minimum that it relied on, and not today's" {
  play(() => {
    office = open_office()
    ((alder, birch, cedar), mind) = (three_libraries(office), add_title(office, "Mind", 2))
    dogwood = add_library(office, "Dogwood")
    for keeper in [alder, cedar, dogwood] { keeper.answer(mind, :keep) }
    birch.discard(mind)
    edit_title(office, mind, it => { it.minimum = 4 })
    if each(false, true) { rename(office, mind, "Mind (Oxford)") }

    alder.report(mind)
    expect birch.at_risk().is_empty()
    cedar.report(mind)
    expect birch.at_risk() == ["Mind"] and dogwood.at_risk().is_empty()
  })
}

// ## Through the page

test "a library is warned to hold on to a discarded set while its keeper is gone" with test_tabs {
  play(() => {
    Start { office, alder, birch, mind, .. } = usual_start()
    warning = "Hold on to Mind if you still have it, and tell the coordinator."
    open_2028(office)
    tab = birch.client.open_tab("/discards")
    expect tab.count(css(".alert")) == 0

    alder.report(mind)
    wait(3s)
    expect tab.is_visible(warning)
    tab.click("Discarded (1)")
    expect tab.texts(css("td .badge")) == ["Hold on to it"]
    expect not tab.has_text(css("main"), "can leave the shelf")

    alder.find(mind)
    wait(3s)
    expect tab.count(css(".alert, td .badge")) == 0
      and tab.has_text(css("main"), "can leave the shelf")

    mark_left(office, alder)
    wait(3s)
    expect tab.is_visible(warning) and birch.stages() == [:discarded]
  })
}

test "a warning about many sets names five, and lists them all first" with test_tabs {
  play(() => {
    Start { office, alder, birch, cedar, .. } = usual_start()
    for n in 1..=7 {
      id = add_title(office, "Series {n}", 1)
      (if n == 1 { cedar } else { alder }).answer(id, :keep)
      birch.discard(id)
    }

    mark_left(office, alder)
    tab = birch.client.open_tab("/discards?stage=discarded")
    expect tab.has_text(css(".alert"), "Series 5, and 2 more if you still have them")
    expect tab.count(css("td .badge")) == 7
      and tab.texts(css(".journal"))[6..] == ["Series 7", "Series 1"]
  })
}

test "a librarian sees which sets may go, and confirms one" with test_tabs {
  play(() => {
    office = open_office()
    (alder, birch, cedar) = three_libraries(office)
    (isis, mind) =
      (add_title(office, "Isis", 3, length: 2), add_title(office, "Mind", 2, length: 3.5))
    for id in [isis, mind] {
      alder.answer(id, :keep)
      birch.answer(id, :keep)
      cedar.answer(id, :wish_to_discard)
    }

    tab = cedar.client.open_tab("/discards")
    expect figures(tab) == ["3.50 m", "2.00 m", "0.00 m"]
    expect tab.texts(css(".journal")) == ["Mind"] and tab.is_visible("Kept by Alder and Birch")
    tab.click("Confirm discard of Mind")
    tab.click("Cancel")
    expect cedar.row(mind).position is :wishes_to_discard
    tab.click("Confirm discard of Mind")
    tab.click("Discard our set")
    expect figures(tab) == ["0.00 m", "2.00 m", "3.50 m"]

    tab.click("Waiting (1)")
    expect tab.texts(css(".journal")) == ["Isis"] and tab.texts(css(".tally")) == ["2 of 3"]
    expect not tab.is_visible("Confirm discard of Isis")
  })
}

test "a librarian is told if a promise is withdrawn just as they confirm" with test_tabs {
  play(() => {
    (alder, birch, mind) = ready_to_discard()
    tab = birch.client.open_tab("/discards")
    tab.click("Confirm discard of Mind")
    tab.set_network(:late_request(2s))
    tab.click("Discard our set")
    alder.answer(mind, :not_held)
    wait(5s)
    expect tab.has_text(css("body"), "so hold on to your set")
    expect birch.row(mind).position is :wishes_to_discard
  })
}

test "the question goes away if a promise is withdrawn while it's being asked" with test_tabs {
  play(() => {
    (alder, birch, mind) = ready_to_discard()
    tab = birch.client.open_tab("/discards")
    tab.click("Confirm discard of Mind")
    alder.answer(mind, :not_held)
    wait(3s)
    expect not tab.is_visible("Discard our set") and tab.is_visible("Waiting (1)")
  })
}

test "a note that arrives while the question is up stops the discard until it's shown"
    with test_tabs {
  play(() => {
    (alder, birch, mind) = ready_to_discard()
    tab = birch.client.open_tab("/discards")
    tab.click("Confirm discard of Mind")
    alder.client.send(Server.history.add_note(mind, "Our set was lost in a flood."))
    wait(3s)
    tab.click("Discard our set")
    expect birch.row(mind).position is :wishes_to_discard

    tab.click("Confirm discard of Mind")
    expect tab.has_text(css("dialog"), "This title has 1 note to read")
    tab.click("Discard our set")
    expect birch.row(mind).position is :discarded
  })
}
