import test_tabs { css }
import server/scenarios
import ./account { signed_in }
import ./main { play }
import ./scenes {
  Shelves, add_library, add_title, catalog_export, doubtful_sheet, edit_title, five_titles,
  mark_left, open_2028, race, refused_sheet, remove_title, rename, swap, tied_up,
}
import ./people

with scenarios

fn Preview.new_answers(self) -> List<(Text, Choice)> {
  @plan.answers.map(it => (copy it.question.title, it.choice))
}

fn Preview.reasons(self) -> List<(Int, Reason?)> { @set_aside.map(it => (it.number, it.reason)) }

test "a doubtful line is set aside, and keeps its titles out of the rest" {
  play(() => {
    alder = five_titles().alder
    shown = alder.preview(Load { sheet: doubtful_sheet, answers_the_rest: true })
    expect shown.reasons() == [
      (2, :other_issn), (3, :issns_of_two_titles), (4, :disagreement), (5, :disagreement),
      (6, :unknown_answer),
    ]
    expect shown.new_answers().is_empty()

    sheet = "{doubtful_sheet}\nBulletin,0007-4977,wish to discard"
    longer = alder.preview(Load { sheet, answers_the_rest: true })
    expect longer.new_answers() == [("Bulletin", :wish_to_discard)]
    expect longer.reasons() == shown.reasons()
  })
}

test "an unchanged worksheet has nothing to save, and no line to question" {
  play(() => {
    Shelves { office, alder, isis, .. } = tied_up()
    alder.answer(add_title(office, `=Études, "A"`, 1), :keep)
    if each(false, true) { open_2028(office) }
    if each(false, true) { rename(office, isis, "Osiris") }

    sheet = alder.client.send(Server.answer_sheets.worksheet())
    shown =
      alder.preview(Load { sheet, picked: each(none, some(Choice.keep)), answers_the_rest: true })

    expect shown == Preview { plan: Plan { ..shown.plan, answers: [], withheld: Map() } }
  })
}

test "a picked answer replaces nothing, and is set aside where the buttons would refuse it" {
  play(() => {
    Shelves { office, alder, .. } = tied_up()
    sheet = "Title\nMind\nNature\nBulletin\nIsis\nGazette"
    expect alder.preview(Load { sheet }) fails e and e.code == "pick_an_answer"

    shown = alder.preview(Load { sheet, picked: :not_held })
    expect shown.new_answers() == [("Bulletin", :not_held)]
    expect shown.reasons() == [(3, :missing), (6, :discarded)]

    open_2028(office)
    later = alder.preview(Load { sheet, picked: :not_held })
    expect later.new_answers() == [("Bulletin", :not_held), ("Isis", :not_held)]
    expect later.reasons() == [(2, :bound), (3, :missing), (6, :discarded)]
  })
}

test "the rest passes over what was held before a renaming, and only if the box is ticked" {
  play(() => {
    Shelves { office, alder, mind, isis, .. } = five_titles()
    alder.answer(mind, each(Choice.keep, :wish_to_discard))
    alder.answer(isis, :not_held)
    rename(office, mind, "Brain")
    rename(office, isis, "Osiris")

    sheet = "Title,Answer\nNature,\nBulletin,\nGazette,"
    shown = alder.preview(Load { sheet, answers_the_rest: true })
    expect shown.new_answers() == [("Osiris", :not_held)]
    expect shown.passed_over.map(it => it.title) == ["Brain"]
    unticked = alder.preview(Load { sheet })
    expect unticked.new_answers().is_empty() and unticked.passed_over.is_empty()
  })
}

test "there's no preview before the first year opens" {
  play(() => {
    alder = add_library(signed_in("admin"), "Alder")
    expect alder.preview(Load { sheet: "Title,Answer" }) fails e
      and e.message.contains("hasn't opened")
  })
}

// ## Saving

test "a catalog's export answers its titles and the rest, once" {
  play(() => {
    alder = five_titles().alder
    load = Load { sheet: catalog_export, picked: :keep, answers_the_rest: true }
    call = alder.saving(load)
    expect alder.positions().all(it => it is :silent) and alder.history_sizes() == [1, 1, 1, 1, 1]

    alder.client.send(call)
    expect alder.positions() == [:not_held, :promised, :not_held, :promised, :not_held]
    expect alder.committed() == 13 and alder.history_sizes() == [2, 2, 2, 2, 2]
    expect alder.preview(load).new_answers().is_empty()
  })
}

test "a sheet does only what the buttons would, and a withdrawal declines a request"
    with test_tabs {
  play(() => {
    Shelves { office, alder, isis, .. } = tied_up()
    load = Load { sheet: refused_sheet, answers_the_rest: true }
    shown = alder.preview(load)
    expect shown.reasons() == [(2, :bound), (3, :missing), (4, :discarded)]
    expect shown.plan.answers
      == [Answer { question: alder.row(isis).question, choice: :wish_to_discard }]

    alder.client.send(alder.saving(load))
    expect alder.positions() == [:promised, :missing, :silent, :wishes_to_discard, :discarded]
    expect alder.asked_for().is_empty()
    expect office.open_tab("/shortfalls").has_text(css("main"), "Withdrew its promise")
  })
}

test "a new year's load leaves this year's answers and last year's promises alone" {
  play(() => {
    Shelves { office, alder, birch, mind, nature, isis, .. } = five_titles()
    for id in [mind, isis] { alder.answer(id, :keep) }
    birch.discard(mind)
    open_2028(office)
    alder.answer(nature, :wish_to_discard)

    load = Load { sheet: "Title\nNature\nGazette", picked: :keep, answers_the_rest: true }
    expect alder.preview(load).passed_over.map(it => it.title) == ["Mind", "Isis"]
    alder.client.send(alder.saving(load))
    expect alder.positions() == [:held_over, :wishes_to_discard, :not_held, :silent, :promised]
    expect alder.committed() == 6
  })
}

type Meanwhile =
  | mind_is_discarded
  | colleague_answers
  | colleague_agrees
  | isis_is_renamed
  | isis_gets_an_issn
  | isis_grows
  | isis_is_removed
  | year_opens
  | librarian_moves

test "nothing is saved if the preview is no longer true" {
  set_time_limit(2m)
  play(() => {
    Shelves { office, alder, birch, cedar, mind, isis, .. } = five_titles()
    alder.answer(mind, :keep)
    birch.answer(mind, :wish_to_discard)
    colleague = alder.add_colleague()
    call = alder.saving(swap)

    meanwhile = each(Meanwhile.all)
    match meanwhile {
      :mind_is_discarded => birch.discard(mind)
      :colleague_answers => colleague.answer(isis, :not_held)
      :colleague_agrees => colleague.answer(isis, :keep)
      :isis_is_renamed => rename(office, isis, each("Osiris", "ISIS"))
      :isis_gets_an_issn => edit_title(office, isis, it => { it.issn = "0021-1753" })
      :isis_grows => edit_title(office, isis, it => { it.length = 30 })
      :isis_is_removed => remove_title(office, isis)
      :year_opens => open_2028(office)
      :librarian_moves => office.send(Server.people.place(alder.user_id, cedar.library_id))
    }

    before = alder.history_sizes()
    expect alder.client.send(call) fails e and e.code == "changed_elsewhere"
    expect alder.history_sizes() == before
    if meanwhile is :mind_is_discarded {
      expect alder.row(isis).position is :silent and alder.preview(swap).reasons() == [(2, :bound)]
    }
  })
}

test "a change that treats no title differently doesn't stop a save" {
  play(() => {
    Shelves { office, alder, birch, cedar, mind, nature, isis, gazette, .. } = five_titles()
    alder.answer(mind, :keep)
    birch.answer(mind, :wish_to_discard)
    call = alder.saving(swap)

    cedar.answer(isis, :keep)
    if each(false, true) {
      alder.answer(nature, :keep)
      rename(office, gazette, "Courier")
      edit_title(office, isis, it => { it.minimum = 3 })
      _ = add_title(office, "Science", 1)
    }

    alder.client.send(call)
    expect (alder.row(mind).position, alder.row(isis).position) == (:wishes_to_discard, :promised)
  })
}

test "a save is stopped by a new title among the rest, or by one that's no longer set aside" {
  play(() => {
    Shelves { office, alder, cedar, mind, .. } = tied_up()
    call = alder.saving(Load { sheet: refused_sheet, answers_the_rest: true })
    if each(false, true) { cedar.answer(mind, :keep) } else { _ = add_title(office, "Science", 1) }
    expect alder.client.send(call) fails e and e.code == "changed_elsewhere"
  })
}

test "of two keepers that save a withdrawal at once, just one saves its sheet" {
  play(() => {
    Shelves { alder, birch, cedar, mind, isis, .. } = five_titles()
    keepers = [alder, cedar]
    for keeper in keepers { keeper.answer(mind, :keep) }
    birch.discard(mind)

    replies = race((alder.client, alder.saving(swap)), (cedar.client, cedar.saving(swap)))
    expect replies.count(reply => reply.status() == 200) == 1
    for i, keeper in keepers {
      expect (keeper.row(mind).position, keeper.row(isis).position)
        == if replies[i].status() == 200 {
          (:wishes_to_discard, :promised)
        } else {
          (:promised, :silent)
        }
    }
  })
}

test "a sheet is saved whole and once, even if the server crashes or its disk fails" {
  set_time_limit(2m)
  play(() => {
    alder = five_titles().alder
    call = alder.saving(Load { sheet: catalog_export, picked: :keep, answers_the_rest: true })
    same_call = alder.client.with_header("idempotency-key", "k1")
    _ = simulate(() => same_call.post_call(call))
    expect alder.positions().count(it => it is :silent) is 0 | 5
    same_call.send(call)
    expect alder.history_sizes() == [2, 2, 2, 2, 2]
  })
}

test "a library that has left can't load a sheet, and nor can a coordinator who isn't placed" {
  play(() => {
    Shelves { office, alder, .. } = five_titles()
    call = alder.saving(swap)
    mark_left(office, alder)
    (client, reason) = each((copy office, "placed at a library"), (copy alder.client, "has left"))
    expect client.send(Server.loads.preview(swap)) fails e and e.message.contains(reason)
    expect client.send(call) fails e and e.kind is :forbidden and e.message.contains(reason)
  })
}
