import server/scenarios { TestClient }
import ./account { signed_in }
import ./catalog { Details }
import ./journal { Issn, SetLength, Title }
import ./main { play }
import ./requests { ask_to_keep }
import ./scenes {
  Librarian, add_library, add_title, mark_left, open_2028, open_office, rename, three_libraries,
}

with scenarios

pub data Shelves {
  office: TestClient,
  alder: Librarian,
  birch: Librarian,
  cedar: Librarian,
  mind: Text,
  nature: Text,
  bulletin: Text,
  isis: Text,
  gazette: Text,
}

fn list_title(office: TestClient, title: Title, issn: Issn?, length: SetLength) -> Text {
  office.send(Server.catalog.add(Details { title, issn, length, minimum: 1 }))
}

pub fn five_titles() -> Shelves {
  office = open_office()
  (alder, birch, cedar) = three_libraries(office)
  mind = list_title(office, "Mind", "0026-4423", 2)
  nature = list_title(office, "Nature", "0028-0836", 10)
  bulletin = list_title(office, "Bulletin", "0007-4977", 1)
  (isis, gazette) = (list_title(office, "Isis", none, 3), list_title(office, "Gazette", none, 4))
  Shelves { office, alder, birch, cedar, mind, nature, bulletin, isis, gazette }
}

// Alder is bound for Mind, is missing Nature, has granted a request for Isis and has discarded
// Gazette.
pub fn tied_up() -> Shelves {
  shelves = five_titles()
  Shelves { office, alder, birch, cedar, mind, nature, isis, gazette, .. } = shelves
  ask_to_keep(office, alder, isis)
  for id in [mind, nature, isis] { alder.answer(id, :keep) }
  birch.discard(mind)
  alder.report(nature)
  cedar.answer(gazette, :keep)
  alder.discard(gazette)
  shelves
}

pub fn previewed(library: Librarian, load: Load) -> Preview {
  library.client.send(Server.loads.preview(load))
}

fn Preview.new_answers(self) -> List<(Text, Choice)> {
  @plan.answers.map(it => (copy it.question.title, it.choice))
}

fn Preview.reasons(self) -> List<(Int, Reason?)> { @set_aside.map(it => (it.number, it.reason)) }

pub const doubtful_sheet = """
  Title,ISSN,Answer
  Bulletin,0036-8075,Keep
  Mind,0026-4423;0028-0836,Keep
  Isis,,Keep
  Isis,,don’t hold
  Gazette,,Maybe
  """

test "a doubtful line is set aside, and keeps its titles out of the rest" {
  play(() => {
    alder = five_titles().alder
    shown = previewed(alder, Load { sheet: doubtful_sheet, answers_the_rest: true })
    expect shown.reasons() == [
      (2, :other_issn), (3, :issns_of_two_titles), (4, :disagreement), (5, :disagreement),
      (6, :unknown_answer),
    ]
    expect shown.new_answers().is_empty()

    sheet = "{doubtful_sheet}\nBulletin,0007-4977,wish to discard"
    longer = previewed(alder, Load { sheet, answers_the_rest: true })
    expect longer.new_answers() == [("Bulletin", :wish_to_discard)]
    expect longer.reasons() == shown.reasons()
  })
}

test "an unchanged worksheet has nothing to save, and no line to question" {
  play(() => {
    Shelves { office, alder, isis, .. } = tied_up()
    alder.answer(add_title(office, `=Études, "A"`, 1), :keep)
    if each(false, true) { open_2028(office) }
    if each(false, true) { rename(office, isis, "Osiris") }

    sheet = alder.client.send(Server.answer_sheets.worksheet())
    shown = previewed(alder, Load {
      sheet,
      picked: each(none, some(Choice.keep)),
      answers_the_rest: true,
    })

    expect shown == Preview { plan: Plan { ..shown.plan, answers: [], withheld: Map() } }
  })
}

test "a picked answer replaces nothing, and is set aside where the buttons would refuse it" {
  play(() => {
    Shelves { office, alder, .. } = tied_up()
    sheet = "Title\nMind\nNature\nBulletin\nIsis\nGazette"
    expect previewed(alder, Load { sheet }) fails e and e.code == "pick_an_answer"

    shown = previewed(alder, Load { sheet, picked: :not_held })
    expect shown.new_answers() == [("Bulletin", :not_held)]
    expect shown.reasons() == [(3, :missing), (6, :discarded)]

    open_2028(office)
    later = previewed(alder, Load { sheet, picked: :not_held })
    expect later.new_answers() == [("Bulletin", :not_held), ("Isis", :not_held)]
    expect later.reasons() == [(2, :bound), (3, :missing), (6, :discarded)]
  })
}

test "the rest passes over what was held before a renaming, and only if the box is ticked" {
  play(() => {
    Shelves { office, alder, mind, isis, .. } = five_titles()
    alder.answer(mind, each(Choice.keep, :wish_to_discard))
    alder.answer(isis, :not_held)
    rename(office, mind, "Brain")
    rename(office, isis, "Osiris")

    sheet = "Title,Answer\nNature,\nBulletin,\nGazette,"
    shown = previewed(alder, Load { sheet, answers_the_rest: true })
    expect shown.new_answers() == [("Osiris", :not_held)]
    expect shown.passed_over.map(it => it.title) == ["Brain"]
    unticked = previewed(alder, Load { sheet })
    expect unticked.new_answers().is_empty() and unticked.passed_over.is_empty()
  })
}

test "there's no preview before the first year opens" {
  play(() => {
    alder = add_library(signed_in("admin"), "Alder")
    expect previewed(alder, Load { sheet: "Title,Answer" }) fails e
      and e.message.contains("hasn't opened")
  })
}
