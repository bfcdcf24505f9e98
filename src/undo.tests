import calls { ExportCall, Seen }
import tasks
import extra/data_table { Query }
import server/scenarios { TestClient, kill, start, wait }
import ./access { NamedLibrary }
import ./coverage { EarlierAnswer }
import ./loads { Load, history_sizes, positions, saving }
import ./main { play }
import ./people { invited }
import ./scenes {
  Librarian, add_library, add_title, ask_to_keep, edit_title, mark_left, open_2028, open_office,
  rename, undo_mark,
}
import ./shortfalls
import ./catalog
import ./libraries

with scenarios

pub data Pair {
  office: TestClient,
  alder: Librarian,
  birch: Librarian,
  mind: Text,
  nature: Text,
  isis: Text,
  gazette: Text,
}

// Each title needs one copy.
pub fn four_titles() -> Pair {
  office = open_office()
  (alder, birch) = (add_library(office, "Alder"), add_library(office, "Birch"))
  mind = add_title(office, "Mind", 1, length: 2)
  nature = add_title(office, "Nature", 1, length: 10)
  isis = add_title(office, "Isis", 1, length: 3)
  gazette = add_title(office, "Gazette", 1, length: 4)
  Pair { office, alder, birch, mind, nature, isis, gazette }
}

// Ash works at the same library.
pub fn colleague_of(library: Librarian) -> Librarian {
  (client, user_id) = invited("ash", library_id: library.library_id)
  Librarian { ..library, client, user_id }
}

pub fn load(library: Librarian, lines: Str) {
  library.client.send(saving(library, Load { sheet: "Title,Answer\n{lines}" }))
}

pub fn offered(library: Librarian) -> Offer? { library.client.send(Server.undo.offer()) }

test "the offer has who saved the library's last load, when, and how many titles it answered" {
  play(() => {
    Pair { alder, birch, isis, .. } = four_titles()
    ash = colleague_of(alder)
    alder.answer(isis, :keep)
    expect offered(alder) is none

    load(alder, "Mind,Keep\nNature,Keep\nIsis,Keep\nGazette,")
    first = offered(ash) else panic("there's a load")
    expect (first.person, first.titles) == ("alder", 2) and offered(birch) is none

    wait(1h)
    load(ash, "Gazette,Keep")
    second = offered(alder) else panic("there's a load")
    expect (second.person, second.titles) == ("ash", 1) and 1h <= second.at - first.at < 61m
  })
}

test "a save that answers nothing isn't a load" {
  play(() => {
    alder = four_titles().alder
    load(alder, "Mind,Keep")
    first = offered(alder)
    load(alder, "Mind,Keep")
    expect first is not none and offered(alder) == first
  })
}

test "nothing is offered while the library has left, or once the next year is open" {
  play(() => {
    Pair { office, alder, .. } = four_titles()
    load(alder, "Mind,Keep")
    mark_left(office, alder)
    expect offered(alder) is none
    undo_mark(office, alder)
    expect offered(alder) is not none
    open_2028(office)
    expect offered(alder) is none
  })
}

// ## Undoing

pub fn undoing(library: Librarian) -> ExportCall<Report> {
  Server.undo.last_load(offered(library)?.load_id else panic("no undo is offered"))
}

// Returns how many titles went back, and why the others didn't.
pub fn undo_load(library: Librarian) -> (Int, List<(Text, Reason)>) {
  report = library.client.send(undoing(library))
  (report.went_back, report.left_alone.map(it => (copy it.title, it.reason)))
}

test "each title goes back to this year's answer or to none, and its history says so" {
  play(() => {
    Pair { alder, mind, nature, isis, .. } = four_titles()
    alder.answer(mind, :wish_to_discard)
    alder.answer(nature, :keep)
    load(alder, "Mind,Keep\nNature,Don't hold\nIsis,Keep")
    expect alder.committed() == 5 and history_sizes(alder) == [3, 3, 2, 1]

    expect undo_load(colleague_of(alder)) == (3, [])
    expect positions(alder) == [:wishes_to_discard, :promised, :silent, :silent]
    expect alder.committed() == 10 and history_sizes(alder) == [4, 4, 3, 1]
    expect offered(alder) is none and alder.row(isis).earlier is none

    newest = [mind, nature, isis].map(id => copy alder.client.send(Server.history.of_title(id))[0])
    expect newest.all(it => it.person == "ash" and it.library == "Alder")
    expect newest.map(it => it.change)
      == [:undid_load(:wish_to_discard, 2027), :undid_load(:keep, 2027), :undid_load(none, 2027)]
  })
}

test "an earlier answer comes back for the year in which it was given" {
  play(() => {
    Pair { office, alder, mind, nature, isis, gazette, .. } = four_titles()
    alder.answer(mind, :keep)
    alder.answer(nature, :wish_to_discard)
    open_2028(office)
    picked = Load { sheet: "Title\nMind\nNature\nIsis", picked: :keep, answers_the_rest: true }
    alder.client.send(saving(alder, picked))
    expect alder.committed() == 15

    expect undo_load(alder) == (4, [])
    expect positions(alder).all(it => it is :silent) and alder.committed() == 0
    expect [mind, nature, isis, gazette].map(id => alder.row(id).earlier) == [
      EarlierAnswer { choice: :keep, year: 2027 },
      EarlierAnswer { choice: :wish_to_discard, year: 2027 },
      none,
      none,
    ]

    rows = copy office.send(Server.shortfalls.list(Query {})).page.rows
    suggested = rows.filter(row => row.prospects.any(it => it.approach is :suggested))
    expect suggested.map(row => row.id).sorted() == [mind, nature]
  })
}

test "an answer from before a renaming comes back, and still doesn't count" {
  play(() => {
    Pair { office, alder, birch, mind, .. } = four_titles()
    alder.answer(mind, :keep)
    rename(office, mind, "Brain")
    before = alder.row(mind)
    load(alder, "Brain,Keep")
    expect undo_load(alder) == (1, []) and alder.row(mind) == before
    expect birch.discard(mind) fails e and e.message.contains("too few")
  })
}

// Alder loads Keep for every title, and then only Gazette can go back.
pub fn load_and_move_on(pair: Pair, colleague: Librarian) {
  load(pair.alder, "Mind,Keep\nNature,Keep\nIsis,Keep\nGazette,Keep")
  colleague.answer(pair.mind, :wish_to_discard)
  for choice in [Choice.not_held, :keep] { colleague.answer(pair.nature, choice) }
  rename(pair.office, pair.isis, "Osiris")
  edit_title(pair.office, pair.gazette, it => { it.length = 5 })
}

test "a title is left alone if it was renamed or its answer was changed, even back again" {
  play(() => {
    pair = four_titles()
    ash = colleague_of(pair.alder)
    load_and_move_on(pair, ash)
    expect undo_load(ash) == (1, [("Mind", :changed), ("Nature", :changed), ("Osiris", :renamed)])
    expect positions(ash) == [:wishes_to_discard, :promised, :silent, :silent]
    expect ash.row(pair.isis).earlier?.choice == :keep and ash.row(pair.gazette).earlier is none
    expect history_sizes(ash) == [3, 4, 3, 4]
  })
}

test "a removed title isn't mentioned, and a name that was changed back is still a renaming" {
  play(() => {
    Pair { office, alder, mind, isis, .. } = four_titles()
    load(alder, "Mind,Keep\nIsis,Keep")
    office.send(Server.catalog.remove(Seen.of(office.send(Server.catalog.listing(mind)))))
    alder.answer(add_title(office, "Mind", 1), :keep)
    rename(office, isis, "Osiris")
    rename(office, isis, "Isis")
    expect offered(alder)?.titles == 2 and undo_load(alder) == (0, [("Isis", :renamed)])
    expect offered(alder) is none and alder.committed() == 1
  })
}

test "a note, the same answer again, a respelling and another library's answer stop nothing" {
  play(() => {
    Pair { office, alder, birch, mind, .. } = four_titles()
    load(alder, "Mind,Keep")
    alder.client.send(Server.history.add_note(mind, "Ours has gaps"))
    alder.answer(mind, :keep)
    rename(office, mind, "MIND")
    birch.answer(mind, :keep)
    expect undo_load(alder) == (1, [])
    expect (alder.row(mind).position, birch.row(mind).position) == (:silent, :promised)
  })
}

test "an undo reverses no discard, no report and no finding" {
  play(() => {
    Pair { alder, birch, mind, nature, isis, .. } = four_titles()
    load(alder, "Mind,Wish to discard\nNature,Keep\nIsis,Keep")
    birch.answer(mind, :keep)
    alder.discard(mind)
    for id in [nature, isis] { alder.report(id) }
    alder.find(isis)
    expect undo_load(alder) == (0, [("Mind", :discarded), ("Nature", :missing), ("Isis", :changed)])
    expect positions(alder) == [:discarded, :missing, :promised, :silent]
  })
}

test "a promise that a discard relies on stays, unless another library has taken its place" {
  play(() => {
    Pair { office, alder, birch, mind, .. } = four_titles()
    if each(false, true) { alder.answer(mind, each(Choice.keep, :wish_to_discard)) }
    open_2028(office)
    load(alder, "Mind,Keep\nNature,Keep")
    birch.discard(mind)

    if each(false, true) {
      add_library(office, "Cedar").answer(mind, :keep)
      expect undo_load(alder) == (2, []) and alder.row(mind).position is :silent
    } else {
      expect undo_load(alder) == (1, [("Mind", :bound)]) and alder.row(mind).position is :promised
    }
  })
}

test "a bound library's renewal of its promise stays once it has cleared a discard" {
  play(() => {
    Pair { office, alder, birch, mind, .. } = four_titles()
    alder.answer(mind, :keep)
    birch.discard(mind)
    open_2028(office)
    load(alder, "Mind,Keep")
    add_library(office, "Cedar").discard(mind)
    expect undo_load(alder) == (0, [("Mind", :bound)]) and alder.row(mind).position is :promised
  })
}

test "no undo is accepted with no load, after leaving, in the next year or from outside" {
  play(() => {
    Pair { office, alder, birch, .. } = four_titles()
    load(alder, "Mind,Keep")
    call = undoing(alder)
    expect birch.client.send(call) fails e and e.kind is :invalid
    load(birch, "Mind,Keep")
    expect birch.client.send(call) fails e and e.kind is :invalid
    expect office.send(call) fails e and e.kind is :forbidden
    expect office.send(Server.undo.offer()) fails e and e.kind is :forbidden

    mark_left(office, alder)
    expect alder.client.send(call) fails e and e.kind is :forbidden
    undo_mark(office, alder)
    open_2028(office)
    expect alder.client.send(call) fails e and e.message.contains("year has closed")
    expect history_sizes(alder) == [3, 1, 1, 1]
  })
}

// ## Requests

// Returns each title that a library is shown as having declined, with its reason.
fn refusals(office: TestClient) -> List<Text> {
  rows = copy office.send(Server.shortfalls.list(Query {})).page.rows
  rows.flat_map(
    row => row.prospects.filter_map(it => it.reason).map(reason => "{row.title}: {reason}")
  )
}

test "a request that the load granted is open again, and one that it declined is granted again" {
  play(() => {
    Pair { office, alder, mind, isis, .. } = four_titles()
    for id in [mind, isis] { ask_to_keep(office, alder, id) }
    alder.answer(isis, :keep)
    load(alder, "Mind,Keep\nIsis,Wish to discard")
    expect alder.asked_for().is_empty() and refusals(office) == ["Isis: Withdrew its promise"]

    expect undo_load(alder) == (2, [])
    expect alder.asked_for() == ["Mind"] and alder.row(isis).position is :promised

    // A renaming opens a granted request again, and would show one that's still declined.
    rename(office, isis, "Osiris")
    expect alder.asked_for() == ["Mind", "Osiris"] and refusals(office).is_empty()

    load(alder, "Osiris,Wish to discard")
    expect refusals(office) == ["Osiris: Withdrew its promise"] and undo_load(alder) == (1, [])
    expect alder.asked_for() == ["Mind", "Osiris"] and refusals(office).is_empty()
  })
}

test "a refusal stays if the load didn't make it, or its title doesn't go back" {
  play(() => {
    Pair { office, alder, mind, nature, isis, gazette, .. } = four_titles()
    for id in [mind, nature, isis, gazette] { ask_to_keep(office, alder, id) }
    for id in [mind, nature, gazette] { alder.answer(id, :keep) }
    for id in [mind, nature] { alder.answer(id, :wish_to_discard) }
    load(alder, "Mind,Don't hold\nNature,Keep\nIsis,Wish to discard\nGazette,Don't hold")
    alder.client.send(alder.declining(isis, "No room"))
    alder.answer(gazette, :wish_to_discard)

    expect undo_load(alder) == (3, [("Gazette", :changed)])
    expect refusals(office) == [
      "Gazette: Withdrew its promise",
      "Isis: No room",
      "Mind: Withdrew its promise",
      "Nature: Withdrew its promise",
    ]
  })
}

test "a library whose only answers were undone can be removed, and its history stays" {
  play(() => {
    Pair { office, alder, mind, .. } = four_titles()
    load(alder, "Mind,Keep")
    _ = undo_load(alder)
    office.send(Server.people.place(alder.user_id, none))
    office.send(Server.libraries.remove(Seen.of(NamedLibrary {
      id: alder.library_id,
      name: "Alder",
    })))

    expect office.send(Server.history.of_title(mind)).map(it => it.library)
      == ["A former library", "A former library", none]
  })
}

test "a library can be removed along with a load whose titles have all been removed" {
  play(() => {
    Pair { office, alder, mind, .. } = four_titles()
    load(alder, "Mind,Keep")
    office.send(Server.catalog.remove(Seen.of(office.send(Server.catalog.listing(mind)))))
    office.send(Server.people.place(alder.user_id, none))
    office.send(Server.libraries.remove(Seen.of(NamedLibrary {
      id: alder.library_id,
      name: "Alder",
    })))

    expect office.send(Server.libraries.names()).map(it => it.name) == ["Birch"]
  })
}

// ## Races and crashes

test "only the latest load can be undone, by just one of two librarians who try at once" {
  set_time_limit(2m)
  play(() => {
    Pair { alder, birch, .. } = four_titles()
    staff = [copy alder, colleague_of(alder)]
    load(alder, "Mind,Keep")
    stale = undoing(alder)
    load(staff[1], "Nature,Keep")
    expect alder.client.send(stale) fails e and e.message.contains("Another load")
    expect history_sizes(alder) == [2, 2, 1, 1]

    load(birch, "Nature,Keep")
    call = undoing(alder)
    replies = simulate(only: [], () => tasks.map_index(2, i => staff[i].client.post_call(call)))
    expect replies.map(it => it.status()).sorted() == [200, 400]
    expect positions(alder) == [:promised, :silent, :silent, :silent] and offered(alder) is none
    expect alder.client.send(stale) fails e and e.kind is :invalid
    expect positions(birch) == [:silent, :promised, :silent, :silent]
    expect undo_load(birch) == (1, [])
  })
}

test "an undo and a discard that would rely on its promise never both go through" {
  set_time_limit(2m)
  play(() => {
    Pair { alder, birch, mind, .. } = four_titles()
    load(alder, "Mind,Keep")
    birch.answer(mind, :wish_to_discard)
    (undo, discard) = (undoing(alder), birch.discarding(mind))
    _ = simulate(only: [], () => tasks.map_index(2, i => {
      if i == 0 { alder.client.post_call(undo) } else { birch.client.post_call(discard) }
    }))

    expect offered(alder) is none
    expect (alder.row(mind).position, birch.row(mind).position) is (:promised, :discarded)
      | (:silent, :wishes_to_discard)
  })
}

test "an undo is saved whole and once, even if the server crashes or its disk fails" {
  set_time_limit(2m)
  play(() => {
    alder = four_titles().alder
    load(alder, "Mind,Keep\nNature,Keep\nIsis,Keep")
    kill()
    start([])

    (call, same_call) = (undoing(alder), alder.client.with_header("idempotency-key", "k1"))
    _ = simulate(() => same_call.post_call(call))
    expect (alder.committed(), offered(alder)?.titles) is (15, some(3)) | (0, none)
    expect same_call.send(call) == Report { went_back: 3 } and history_sizes(alder) == [3, 3, 3, 1]
  })
}
