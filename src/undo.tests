// Undoing a load. undo_bound.tests has what happens if the library is bound.
import extra/data_table { Query }
import server/scenarios { TestClient, kill, start, wait }
import ./coverage { EarlierAnswer }
import ./loads { Load }
import ./main { play }
import ./scenes {
  Shelves, add_library, add_title, ask_to_keep, five_titles, mark_left, open_2028, open_office,
  race, remove_library, remove_title, rename, undo_mark,
}
import ./shortfalls
import ./libraries

with scenarios

test "the offer has who saved the library's last load, when, and how many titles it answered" {
  play(() => {
    Shelves { alder, birch, isis, .. } = five_titles()
    ash = alder.add_colleague()
    alder.answer(isis, :keep)
    expect alder.undo_offer() is none

    alder.load("Mind,Keep\nNature,Keep\nIsis,Keep\nGazette,")
    first = ash.undo_offer() else panic("there's a load")
    expect (first.person, first.titles) == ("alder", 2) and birch.undo_offer() is none

    wait(1h)
    ash.load("Gazette,Keep")
    second = alder.undo_offer() else panic("there's a load")
    expect (second.person, second.titles) == ("ash", 1) and 1h <= second.at - first.at < 61m
  })
}

test "a save that answers nothing isn't a load" {
  play(() => {
    alder = five_titles().alder
    alder.load("Mind,Keep")
    first = alder.undo_offer()
    alder.load("Mind,Keep")
    expect first is not none and alder.undo_offer() == first
  })
}

test "nothing is offered while the library has left, or once the next year is open" {
  play(() => {
    Shelves { office, alder, .. } = five_titles()
    alder.load("Mind,Keep")
    mark_left(office, alder)
    expect alder.undo_offer() is none
    undo_mark(office, alder)
    expect alder.undo_offer() is not none
    open_2028(office)
    expect alder.undo_offer() is none
  })
}

// ## Undoing

test "each title goes back to this year's answer or to none, and its history says so" {
  play(() => {
    Shelves { alder, mind, nature, isis, .. } = five_titles()
    alder.answer(mind, :wish_to_discard)
    alder.answer(nature, :keep)
    alder.load("Mind,Keep\nNature,Don't hold\nIsis,Keep")
    expect alder.committed() == 5 and alder.history_sizes() == [3, 3, 1, 2, 1]

    expect alder.add_colleague().undo_load() == (3, [])
    expect alder.positions() == [:wishes_to_discard, :promised, :silent, :silent, :silent]
    expect alder.committed() == 10 and alder.history_sizes() == [4, 4, 1, 3, 1]
    expect alder.undo_offer() is none and alder.row(isis).earlier is none

    newest = [mind, nature, isis].map(id => copy alder.client.send(Server.history.of_title(id))[0])
    expect newest.all(it => it.person == "ash" and it.library == "Alder")
    expect newest.map(it => it.change)
      == [:undid_load(:wish_to_discard, 2027), :undid_load(:keep, 2027), :undid_load(none, 2027)]
  })
}

test "an earlier answer comes back for the year in which it was given" {
  play(() => {
    Shelves { office, alder, mind, nature, isis, gazette, .. } = five_titles()
    alder.answer(mind, :keep)
    alder.answer(nature, :wish_to_discard)
    open_2028(office)
    picked = Load { sheet: "Title\nMind\nNature\nIsis", picked: :keep, answers_the_rest: true }
    alder.client.send(alder.saving(picked))
    expect alder.committed() == 15

    expect alder.undo_load() == (5, [])
    expect alder.positions().all(it => it is :silent) and alder.committed() == 0
    expect [mind, nature, isis, gazette].map(id => alder.row(id).earlier) == [
      EarlierAnswer { choice: :keep, year: 2027 },
      EarlierAnswer { choice: :wish_to_discard, year: 2027 },
      none,
      none,
    ]

    rows = copy office.send(Server.shortfalls.list(Query {})).page.rows
    suggested = rows.filter(row => row.prospects.any(it => it.approach is :suggested))
    expect suggested.map(row => row.id).sorted() == [mind, nature]
  })
}

test "an answer from before a renaming comes back, and still doesn't count" {
  play(() => {
    Shelves { office, alder, birch, mind, .. } = five_titles()
    alder.answer(mind, :keep)
    rename(office, mind, "Brain")
    before = alder.row(mind)
    alder.load("Brain,Keep")
    expect alder.undo_load() == (1, []) and alder.row(mind) == before
    expect birch.discard(mind) fails e and e.message.contains("too few")
  })
}

test "a title is left alone if it was renamed or its answer was changed, even back again" {
  play(() => {
    shelves = five_titles()
    ash = shelves.alder.add_colleague()
    shelves.load_and_move_on(ash)
    expect ash.undo_load() == (1, [("Mind", :changed), ("Nature", :changed), ("Osiris", :renamed)])
    expect ash.positions() == [:wishes_to_discard, :promised, :silent, :silent, :silent]
    expect ash.row(shelves.isis).earlier?.choice == :keep
      and ash.row(shelves.gazette).earlier is none
    expect ash.history_sizes() == [3, 4, 1, 3, 4]
  })
}

test "a removed title isn't mentioned, and a name that was changed back is still a renaming" {
  play(() => {
    Shelves { office, alder, mind, isis, .. } = five_titles()
    alder.load("Mind,Keep\nIsis,Keep")
    remove_title(office, mind)
    alder.answer(add_title(office, "Mind", 1), :keep)
    rename(office, isis, "Osiris")
    rename(office, isis, "Isis")
    expect alder.undo_offer()?.titles == 2 and alder.undo_load() == (0, [("Isis", :renamed)])
    expect alder.undo_offer() is none and alder.committed() == 1
  })
}

test "a note, the same answer again, a respelling and another library's answer stop nothing" {
  play(() => {
    Shelves { office, alder, birch, mind, .. } = five_titles()
    alder.load("Mind,Keep")
    alder.client.send(Server.history.add_note(mind, "Ours has gaps"))
    alder.answer(mind, :keep)
    rename(office, mind, "MIND")
    birch.answer(mind, :keep)
    expect alder.undo_load() == (1, [])
    expect (alder.row(mind).position, birch.row(mind).position) == (:silent, :promised)
  })
}

test "an undo reverses no discard, no report and no finding" {
  play(() => {
    Shelves { alder, birch, mind, nature, isis, .. } = five_titles()
    alder.load("Mind,Wish to discard\nNature,Keep\nIsis,Keep")
    birch.answer(mind, :keep)
    alder.discard(mind)
    for id in [nature, isis] { alder.report(id) }
    alder.find(isis)
    expect alder.undo_load()
      == (0, [("Mind", :discarded), ("Nature", :missing), ("Isis", :changed)])
    expect alder.positions() == [:discarded, :missing, :silent, :promised, :silent]
  })
}

test "no undo is accepted with no load, after leaving, in the next year or from outside" {
  play(() => {
    Shelves { office, alder, birch, .. } = five_titles()
    alder.load("Mind,Keep")
    call = alder.undoing()
    expect birch.client.send(call) fails e and e.kind is :invalid
    birch.load("Mind,Keep")
    expect birch.client.send(call) fails e and e.kind is :invalid
    expect office.send(call) fails e and e.kind is :forbidden
    expect office.send(Server.undo.offer()) fails e and e.kind is :forbidden

    mark_left(office, alder)
    expect alder.client.send(call) fails e and e.kind is :forbidden
    undo_mark(office, alder)
    open_2028(office)
    expect alder.client.send(call) fails e and e.message.contains("year has closed")
    expect alder.history_sizes() == [3, 1, 1, 1, 1]
  })
}

// ## Requests

// Returns each title that a library is shown as having declined, with its reason.
fn refusals(office: TestClient) -> List<Text> {
  rows = copy office.send(Server.shortfalls.list(Query {})).page.rows
  rows.flat_map(
    row => row.prospects.filter_map(it => it.reason).map(reason => "{row.title}: {reason}")
  )
}

test "a request that the load granted is open again, and one that it declined is granted again" {
  play(() => {
    Shelves { office, alder, mind, isis, .. } = five_titles()
    for id in [mind, isis] { ask_to_keep(office, alder, id) }
    alder.answer(isis, :keep)
    alder.load("Mind,Keep\nIsis,Wish to discard")
    expect alder.asked_for().is_empty() and refusals(office) == ["Isis: Withdrew its promise"]

    expect alder.undo_load() == (2, [])
    expect alder.asked_for() == ["Mind"] and alder.row(isis).position is :promised

    // A renaming opens a granted request again, and would show one that's still declined.
    rename(office, isis, "Osiris")
    expect alder.asked_for() == ["Mind", "Osiris"] and refusals(office).is_empty()

    alder.load("Osiris,Wish to discard")
    expect refusals(office) == ["Osiris: Withdrew its promise"] and alder.undo_load() == (1, [])
    expect alder.asked_for() == ["Mind", "Osiris"] and refusals(office).is_empty()
  })
}

test "a refusal stays if the load didn't make it, or its title doesn't go back" {
  play(() => {
    Shelves { office, alder, mind, nature, isis, gazette, .. } = five_titles()
    for id in [mind, nature, isis, gazette] { ask_to_keep(office, alder, id) }
    for id in [mind, nature, gazette] { alder.answer(id, :keep) }
    for id in [mind, nature] { alder.answer(id, :wish_to_discard) }
    alder.load("Mind,Don't hold\nNature,Keep\nIsis,Wish to discard\nGazette,Don't hold")
    alder.client.send(alder.declining(isis, "No room"))
    alder.answer(gazette, :wish_to_discard)

    expect alder.undo_load() == (3, [("Gazette", :changed)])
    expect refusals(office) == [
      "Gazette: Withdrew its promise",
      "Isis: No room",
      "Mind: Withdrew its promise",
      "Nature: Withdrew its promise",
    ]
  })
}

test "a library whose only answers were undone can be removed, and its history stays" {
  play(() => {
    Shelves { office, alder, mind, .. } = five_titles()
    alder.load("Mind,Keep")
    _ = alder.undo_load()
    remove_library(office, alder)
    expect office.send(Server.history.of_title(mind)).map(it => it.library)
      == ["A former library", "A former library", none]
  })
}

test "a library can be removed along with a load whose titles have all been removed" {
  play(() => {
    Shelves { office, alder, mind, .. } = five_titles()
    alder.load("Mind,Keep")
    remove_title(office, mind)
    remove_library(office, alder)
    expect office.send(Server.libraries.names()).map(it => it.name) == ["Birch", "Cedar"]
  })
}

// ## Races and crashes

test "only the latest load can be undone, by just one of two librarians who try at once" {
  set_time_limit(2m)
  play(() => {
    office = open_office()  // A race is tried in more orders if its scene is short.
    (alder, birch) = (add_library(office, "Alder"), add_library(office, "Birch"))
    for title in ["Mind", "Nature", "Isis"] { _ = add_title(office, title, 1) }
    ash = alder.add_colleague()
    alder.load("Mind,Keep")
    stale = alder.undoing()
    ash.load("Nature,Keep")
    expect alder.client.send(stale) fails e and e.message.contains("Another load")
    expect alder.history_sizes() == [2, 2, 1]

    birch.load("Nature,Keep")
    call = alder.undoing()
    replies = race((alder.client, call), (ash.client, call))
    expect replies.map(it => it.status()).sorted() == [200, 400]
    expect alder.positions() == [:promised, :silent, :silent] and alder.undo_offer() is none
    expect alder.client.send(stale) fails e and e.kind is :invalid
    expect birch.positions() == [:silent, :promised, :silent]
    expect birch.undo_load() == (1, [])
  })
}

test "an undo is saved whole and once, even if the server crashes or its disk fails" {
  set_time_limit(2m)
  play(() => {
    alder = five_titles().alder
    alder.load("Mind,Keep\nNature,Keep\nIsis,Keep")
    kill()
    start([])

    (call, same_call) = (alder.undoing(), alder.client.with_header("idempotency-key", "k1"))
    _ = simulate(() => same_call.post_call(call))
    expect (alder.committed(), alder.undo_offer()?.titles) is (15, some(3)) | (0, none)
    expect same_call.send(call) == Report { went_back: 3 }
      and alder.history_sizes() == [3, 3, 1, 3, 1]
  })
}
