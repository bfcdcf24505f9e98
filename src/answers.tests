import server/scenarios { anonymous }
import ./account { joined, signed_in }
import ./main { play }
import ./people { invited }
import ./scenes { add_library, add_title, open_2028, open_office }

with scenarios

test "only a librarian can answer, and only for their own library" {
  play(() => {
    office = open_office()
    (alder, birch) = (add_library(office, "Alder"), add_library(office, "Birch"))
    mind = add_title(office, "Mind", 1)
    for_alder = alder.answering(mind, :keep)
    expect anonymous().send(for_alder) fails e and e.kind is :signed_out
    expect joined("mal").send(for_alder) fails e and e.kind is :forbidden
    expect office.send(for_alder) fails e and e.kind is :forbidden
    expect birch.client.send(for_alder) fails e and e.code == "changed_elsewhere"
    expect alder.row(mind).coverage.promised == 0

    alder.client.send(for_alder)
    expect alder.row(mind).position is :promised and birch.row(mind).position is :silent
  })
}

test "nobody answers before the first questionnaire opens" {
  play(() => {
    office = signed_in("admin")
    expect add_library(office, "Alder").answer(add_title(office, "Mind", 1), :keep) fails e
      and e.message == "The questionnaire hasn't opened yet."
  })
}

test "an old screen can't overwrite a colleague's answer, or promise for a new year" {
  play(() => {
    office = open_office()
    (alder, mind) = (add_library(office, "Alder"), add_title(office, "Mind", 1))
    (colleague, _) = invited("ann", library_id: alder.library_id)
    late_promise = alder.answering(mind, :keep)
    colleague.send(alder.answering(mind, :not_held))
    expect alder.client.send(late_promise) fails e and e.code == "changed_elsewhere"

    open_2028(office)
    expect alder.client.send(late_promise) fails e and e.code == "changed_elsewhere"
    expect alder.row(mind).position is :silent
  })
}
