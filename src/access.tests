import calls { Edit }
import server/access_test { Customer }
import server/scenarios { anonymous }
import server/two_worlds
import ./account { joined, signed_in }
import ./journal { Issn }
import ./main { play }
import ./people { invited }
import ./scenes { add_library, add_title, ask_to_keep, mark_left, open_office, undo_mark }
import ./catalog
import ./spreadsheets
import ./answers

// This finds each export by itself, and fails if someone can use one that isn't listed for them
// below. The libraries all work on one list, so it doesn't try to keep their data apart.
test "each kind of person is refused whatever isn't meant for them" with scenarios {
  set_time_limit(5m)
  access_test.run(play_in_2027, set_up_library, [:shared("/*")])
}

const for_anyone = "/_calls/account/* /_calls/reset/* /_calls/session /_calls/sign_out"
const for_librarians = """
  /_calls/answers/list /_calls/answers/give /_calls/discards/* /_calls/requests/decline
  /_calls/missing_sets/* /_calls/answer_sheets/worksheet /_calls/loads/* /_calls/undo/*
  """
const for_members = """
  /_calls/answers/one /_calls/catalog/listing /_calls/history/* /_calls/libraries/list
  /_calls/libraries/names /_calls/overview/* /_calls/requests/ours /_calls/spreadsheets/register
  /_calls/titles/* /_calls/years/current
  """

fn play_in_2027(scene: fn()) {
  play(() => {
    _ = open_office()
    scene()
  })
}

// This is called for each of two libraries, on one server.
fn set_up_library(name: Str) -> Customer {
  office = signed_in("admin")
  (librarian, newcomer) = (add_library(office, name), joined("new-{name}"))
  keeper = add_library(office, "keeper-{name}")
  for title in ["Old {name}", "New {name}"] {
    id = add_title(office, title, 1)
    keeper.answer(id, :keep)
    librarian.answer(id, :wish_to_discard)
    if title.starts_with("Old") { librarian.discard(id) }
  }

  for title in ["Annals of {name}", "Letters of {name}"] {
    id = add_title(office, title, 1)
    ask_to_keep(office, librarian, id)
    if title.starts_with("Annals") { librarian.client.send(librarian.declining(id, "No room")) }
  }

  for title in ["Lost {name}", "Found {name}"] {
    id = add_title(office, title, 1)
    librarian.answer(id, :keep)
    librarian.report(id)
    if title.starts_with("Found") { librarian.find(id) }
  }

  _ = add_title(office, "Loaded {name}", 1)
  librarian.load("Loaded {name},Keep")
  _ = librarian.undo_load()
  librarian.load("Loaded {name},Don't hold")

  mark_left(office, keeper)
  undo_mark(office, keeper)
  mark_left(office, add_library(office, "gone-{name}"))

  number: Issn = if name == access_test.names[0] { "0028-0836" } else { "0036-8075" }
  weekly = catalog.Details { title: "{name} Weekly", issn: number, length: 1 }
  longer = Edit.of(weekly, catalog.Details { ..weekly, length: 2 })
  _ = office.send(Server.catalog.update(office.send(Server.catalog.add(weekly)), longer))
  _ = office.send(Server.spreadsheets.import_titles("Title,Meters,Copies\n{name} Review,1,1"))

  signed_out = librarian.add_colleague(name: "old-{name}").client
  expect signed_out.post("/_calls/sign_out", "").status() == 204
  (leaver, leaver_id) = invited("left-{name}", :coordinator, librarian.library_id)
  office.send(Server.people.set_disabled(leaver_id, true))
  Customer {
    people: [copy office, copy librarian.client],
    refused: [
      (leaver, "/_calls/* except {for_anyone}"),
      (signed_out, "/_calls/account/me {for_members} {for_librarians}"),
      (newcomer, "/_calls/* except {for_anyone}"),
      (librarian.client, "/_calls/* except {for_anyone} {for_members} {for_librarians}"),
      (office, for_librarians),
    ],
  }
}

// This plays a scene twice, changing only a secret, and fails if any route then sends an outsider
// something different.
test "only coordinators can tell what someone's email address is" with scenarios {
  set_time_limit(5m)
  two_worlds.run(play, worlds => {
    office = open_office()
    birch = add_library(office, "Birch")
    outsiders = [copy birch.client, anonymous()]
    _ = worlds.secretly_either(
      owner: office,
      outsiders: outsiders,
      () => office.post_call(Server.people.invite("Ann", "ann@example.com", :librarian, none)),
      () => office.post_call(Server.people.invite("Ann", "amy@example.com", :librarian, none)),
    )

    importing = Server.spreadsheets.import_titles("Title,Meters,Copies\nMind,1,1")
    for outsider in outsiders { expect outsider.send(importing) fails _ }
    expect office.send(importing).added == 1
    birch.load("Mind,Keep")
    expect birch.undo_load() == (1, [])

    mind = copy birch.client.send(Server.answers.list())[0].question.journal_id
    ask_to_keep(office, birch, mind)
    birch.client.send(birch.declining(mind, "No room"))
    birch.answer(mind, :keep)
    birch.report(mind)
    birch.find(mind)
    add_library(office, "Alder").answer(mind, :keep)
    birch.discard(mind)
  })
}
