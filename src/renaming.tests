// What becomes of a title's answers when the coordinator changes its name or ISSN.
import test_tabs { css }
import server/scenarios { checkpoint, last_as_reply }
import ./catalog { Details }
import ./main { play }
import ./scenes {
  Start, add_title, ask_to_keep, edit_title, editing_title, letter_counts, mark_left, open_office,
  race, rename, suggested_for, three_libraries, undo_mark, usual_start,
}
import ./spreadsheets

with scenarios

test "after a renaming, libraries are emailed and answer again, and a promise still binds"
    with test_tabs {
  play(() => {
    Start { office, alder, cedar, mind, .. } = usual_start()
    cedar.answer(mind, :wish_to_discard)
    since = checkpoint()
    edit_title(office, mind, it => { it.length = 3 })
    rename(office, mind, "MIND")
    expect cedar.stages() == [:cleared] and letter_counts(since) == [0, 0, 0]

    tab = office.open_tab("/titles/{mind}")
    tab.click("Edit")
    expect tab.has_text(css("dialog"), "sets aside this year's answers")
    tab.type("Journal title", "Nature")
    tab.click("Save")
    tab.close()
    expect (alder.row(mind).position, cedar.row(mind).position) == (:held_over, :silent)
    expect alder.answer(mind, :not_held) fails e and e.message.contains("relies on your promise")
    expect suggested_for(office, "Nature") == ["Alder"]
    expect letter_counts(since) == [1, 0, 1]
    expect last_as_reply(since.outgoing_calls("MAIL cedar")).contains("- Nature")
    expect cedar.client.open_tab("/questionnaire").texts(css(".answer small"))
      == ["Before it was renamed you said: Wish to discard"]

    alder.answer(mind, :keep)
    expect cedar.stages().is_empty()
    cedar.answer(mind, :wish_to_discard)
    expect cedar.stages() == [:cleared]
  })
}

test "an edit is a renaming exactly when the name or the ISSN reads differently" {
  play(() => {
    office = open_office()
    (alder, _, _) = three_libraries(office)
    numbered = Details { title: "New Mind", issn: "0003-066X", length: 1, minimum: 1 }
    plain = Details { ..numbered, issn: none }
    (was, now, is_renaming) = each(
      (numbered, Details { ..numbered, title: " new\u{a0} MI\u{ad}ND" }, false),
      (numbered, Details { ..numbered, issn: "0003066x", length: 2, minimum: 2 }, false),
      (plain, Details { ..plain, issn: "0000-0000" }, false),
      (numbered, Details { ..numbered, title: "New Mind." }, true),
      (numbered, Details { ..numbered, issn: "0028-0836" }, true),
      (numbered, plain, true),
      (plain, numbered, true),
    )
    id = office.send(Server.catalog.add(was))
    alder.answer(id, :keep)

    // Changing it back doesn't bring the promise back.
    for details in [now, was] {
      edit_title(office, id, it => { it = details })
      expect alder.row(id).position == if is_renaming { :silent } else { :promised }
    }
  })
}

test "a renaming reaches a library that's away, and leaves a missing set missing" {
  play(() => {
    Start { office, alder, cedar, mind, .. } = usual_start()
    cedar.answer(mind, :keep)
    cedar.report(mind)
    mark_left(office, alder)
    since = checkpoint()
    rename(office, mind, "Nature")
    expect letter_counts(since) == [0, 0, 0]

    undo_mark(office, alder)
    expect (alder.row(mind).position, cedar.row(mind).position) == (:held_over, :missing)
    alder.report(mind)
    expect alder.row(mind).coverage.status is :no_keeper
  })
}

test "withdrawing an outdated promise declines a request only if it had granted that" {
  play(() => {
    office = open_office()
    ((alder, _, _), mind) = (three_libraries(office), add_title(office, "Mind", 1))
    was_asked_first = each(true, false)
    if was_asked_first { ask_to_keep(office, alder, mind) }
    alder.answer(mind, :keep)
    rename(office, mind, "Nature")
    if not was_asked_first { ask_to_keep(office, alder, mind) }

    expect alder.asked_for() == ["Nature"]
    alder.answer(mind, :wish_to_discard)
    expect alder.asked_for().is_empty() == was_asked_first
  })
}

test "a promise that races a renaming never counts for the new name" {
  play(() => {
    Start { office, cedar, mind, .. } = usual_start()
    renaming = editing_title(office, mind, it => { it.title = "Nature" })
    replies = race((office, renaming), (cedar.client, cedar.answering(mind, :keep)))
    expect replies[0].status() == 200 and cedar.row(mind).coverage.promised == 0
  })
}

test "a discard shows the name and ISSN that it was confirmed under" with test_tabs {
  play(() => {
    Start { office, alder, birch, cedar, mind } = usual_start()
    rename(office, mind, "MIND")
    edit_title(office, mind, it => { it.issn = "0026-4423" })
    alder.answer(mind, :keep)
    cedar.discard(mind)
    edit_title(office, mind, it => { it = Details { ..it, title: "Nature", issn: "0028-0836" } })

    expect birch.client.open_tab("/discards?stage=discarded").texts(css(".journal")) == ["Mind"]
    tab = cedar.client.open_tab("/discards?stage=discarded")
    expect tab.texts(css("tbody td"))[..2] == ["MIND Nobody has promised this year", "0026-4423"]
    tab.visit("/questionnaire")
    expect tab.texts(css(".answer")) == ["Discarded as MIND (ISSN 0026-4423)"]
    tab.visit("/titles/{mind}")
    expect tab.texts(css(".set-discarded"))
      == ["Birch Discarded as Mind", "Cedar Discarded as MIND (ISSN 0026-4423)"]
    expect office.send(Server.spreadsheets.register()).lines()[1]
      == "Nature,0028-0836,2.00,1,0,held over,discarded as Mind,discarded as MIND (ISSN 0026-4423)"
  })
}

test "a renamed title's old name may be listed afresh, and binds nobody" {
  play(() => {
    Start { office, alder, mind, .. } = usual_start()
    rename(office, mind, "Nature")
    afresh = add_title(office, "Mind", 1)
    expect (alder.row(mind).position, alder.row(afresh).position) == (:held_over, :silent)
  })
}
