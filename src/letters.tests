import test_tabs { css }
import server/scenarios { Checkpoint, TestClient, checkpoint, kill, last_as_reply, start, wait }
import ./main { play }
import ./people { invited }
import ./scenes {
  Ending, Start, add_library, add_title, ask_to_keep, end_request, letter_counts, open_2028,
  open_office, three_libraries, usual_start,
}
import ./libraries

with scenarios

test "a run of requests brings one letter to that library, even after a restart" {
  play(() => {
    office = open_office()
    (alder, _, _) = three_libraries(office)
    since = checkpoint()
    for title in ["Isis", "Mind"] { ask_to_keep(office, alder, add_title(office, title, 1)) }
    kill()
    start([])
    expect letter_counts(since) == [1, 0, 0]
    expect last_as_reply(since.outgoing_calls("MAIL alder")).contains("has asked Alder to keep")
  })
}

test "a request that's canceled brings no letter, unless another is still open" {
  play(() => {
    office = open_office()
    ((alder, birch, _), mind) = (three_libraries(office), add_title(office, "Mind", 1))
    (since, has_another) = (checkpoint(), each(false, true))
    ask_to_keep(office, birch, mind)
    if has_another { ask_to_keep(office, birch, add_title(office, "Isis", 1)) }
    wait(1m)
    end_request(office, birch, alder, mind, :canceled)
    expect letter_counts(since) == [0, Int(has_another), 0]
  })
}

fn request_letters(since: Checkpoint) -> Int {
  wait(11m)
  since.outgoing_calls("MAIL").count(letter => letter.contains("has asked Alder"))
}

test "a request's letter goes exactly when the library then has a request to reply to" {
  set_time_limit(2m)
  play(() => {
    office = open_office()
    (alder, birch, _) = three_libraries(office)
    (since, ids) = (checkpoint(), ["Isis", "Mind"].map(title => add_title(office, title, 1)))
    for id in ids { ask_to_keep(office, alder, id) }

    (ending, ended) = (each(Ending.all), each(1, 2))
    if ending is :year_closed and ended == 2 { return }
    for id in ids[..ended] { end_request(office, alder, birch, id, ending) }
    has_request = not alder.asked_for().is_empty()
    expect request_letters(since) == Int(has_request)
  })
}

test "a request is announced even if it's made just as an earlier letter is dropped" {
  set_time_limit(2m)
  play(() => {
    office = open_office()
    ((alder, birch, _), mind) = (three_libraries(office), add_title(office, "Mind", 1))
    since = checkpoint()
    ask_to_keep(office, alder, mind)
    end_request(office, alder, birch, mind, :canceled)
    wait(10m + 500ms * each(-4..=4))
    scenarios.set_disk_fault(:slow(1s))
    ask_to_keep(office, alder, mind)
    scenarios.set_disk_fault(:ok)
    expect request_letters(since) > 0
  })
}

test "a new year is announced to every librarian who is still there" {
  play(() => {
    office = open_office()
    (_, birch, cedar) = three_libraries(office)
    since = checkpoint()
    open_2028(office)
    office.send(Server.people.set_disabled(birch.user_id, true))
    office.send(Server.people.place(cedar.user_id, none))
    expect letter_counts(since) == [1, 0, 0]
  })
}

test "the coordinator reminds a library that hasn't finished" with test_tabs {
  play(() => {
    office = open_office()
    (alder, _, _) = three_libraries(office)
    alder.answer(add_title(office, "Mind", 1), :keep)
    (tab, since) = (office.open_tab("/libraries"), checkpoint())
    expect not tab.is_visible("Remind Alder")
    expect office.send(Server.libraries.remind(alder.library_id)) fails e
      and e.message == "Alder has nothing to answer."
    tab.click("Remind Birch")
    tab.close()
    expect letter_counts(since) == [0, 1, 0]
  })
}

test "the coordinator is told if a library's only librarian is disabled" with test_tabs {
  play(() => {
    office = open_office()
    ((alder, _, _), _) = (three_libraries(office), add_title(office, "Mind", 1))
    office.send(Server.people.set_disabled(alder.user_id, true))
    tab = office.open_tab("/libraries")
    tab.click("Remind Alder")
    expect not tab.is_visible("Alder will get an email shortly.")
    expect tab.has_text(css("body"), "Alder has no librarian to remind.")
  })
}

type Fate = stays | disabled | enabled_again | moved | unplaced

fn meet(office: TestClient, user_id: Str, fate: Fate, elsewhere: Text) {
  if fate is :disabled | :enabled_again { office.send(Server.people.set_disabled(user_id, true)) }
  match fate {
    :enabled_again => office.send(Server.people.set_disabled(user_id, false))
    :moved => office.send(Server.people.place(user_id, elsewhere))
    :unplaced => office.send(Server.people.place(user_id, none))
    :stays | :disabled => {}
  }
}

test "a reminder is accepted exactly when someone then gets it" {
  set_time_limit(2m)
  play(() => {
    office = open_office()
    (alder, _) = (add_library(office, "Alder"), add_title(office, "Mind", 1))
    colleague = alder.add_colleague()
    elsewhere = office.send(Server.libraries.add("Birch"))
    for id in [alder.user_id, colleague.user_id] { meet(office, id, each(Fate.all), elsewhere) }

    since = checkpoint()
    reply = office.post_call(Server.libraries.remind(alder.library_id))
    wait(11m)
    expect (reply.status() == 200) == (not since.outgoing_calls("MAIL").is_empty())
  })
}

test "each coordinator gets one letter that names a library's missing sets" {
  play(() => {
    Start { office, alder, mind, .. } = usual_start()
    (_, (_, demoted_id)) = (invited("ann", :coordinator), invited("bo", :coordinator))
    (isis, nature) = (add_title(office, "Isis", 1), add_title(office, "Nature", 1))
    for id in [isis, nature] { alder.answer(id, :keep) }

    since = checkpoint()
    for id in [mind, isis] { alder.report(id) }
    office.send(Server.people.set_role(demoted_id, :librarian))
    expect letter_counts(since) == [0, 0, 0]
    expect ["admin", "ann", "bo"].map(name => since.outgoing_calls("MAIL {name}@").size)
      == [1, 1, 0]

    letter = last_as_reply(since.outgoing_calls("MAIL admin"))
    expect ["Alder has reported", "- Isis", "- Mind"].all(words => letter.contains(words))
    expect not letter.contains("Nature")
  })
}

test "a set that's found before the letter goes isn't named in it" {
  play(() => {
    Start { alder, mind, .. } = usual_start()
    since = checkpoint()
    alder.report(mind)
    wait(1m)
    alder.find(mind)
    wait(30m)

    sent = since.outgoing_calls("MAIL admin")
    letter = last_as_reply(sent)
    expect sent.size == 1
      and letter.contains("Alder has reported one or more promised sets missing.")
    expect not letter.contains("Still missing") and not letter.contains("Mind")
  })
}

test "a set that's reported while a letter is on its way gets another letter" {
  play(() => {
    Start { office, alder, mind, .. } = usual_start()
    (isis, since) = (add_title(office, "Isis", 1), checkpoint())
    alder.answer(isis, :keep)
    scenarios.set_peer("smtp", :slow(20s))
    alder.report(mind)
    wait(10m + 10s)
    alder.report(isis)
    wait(30m)
    expect since.outgoing_calls("MAIL admin").map(it => it.contains("- Isis")) == [false, true]
  })
}
