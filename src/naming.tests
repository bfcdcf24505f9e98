import calls { Edit }
import server/scenarios { TestClient }
import ./catalog { Details }
import ./libraries
import ./main { play }
import ./scenes { add_title, open_office }
import ./spreadsheets

with scenarios

type Way = new_title | edited_title | imported_title | new_library | renamed_library

// Lists `first`, and returns whether `second` can then be listed beside it.
fn lists_both(office: TestClient, way: Way, first: Str, second: Str) -> Bool {
  _ = (add_title(office, first, 1), office.send(Server.libraries.add(first)))
  (other, wanted) = (Details { title: "Mind", length: 1 }, Details { title: second, length: 1 })
  reply = match way {
    :new_title => office.post_call(Server.catalog.add(wanted))
    :edited_title => office.post_call(
      Server.catalog.update(office.send(Server.catalog.add(other)), Edit.of(other, wanted))
    )
    :imported_title => {
      sheet = "Title,Meters,Copies\n\"{second}\",1,1\n"
      return office.send(Server.spreadsheets.import_titles(sheet)).added == 1
    }
    :new_library => office.post_call(Server.libraries.add(second))
    :renamed_library => office.post_call(
      Server.libraries.rename(office.send(Server.libraries.add("Elm")), Edit.of("Elm", second))
    )
  }

  expect reply.status() == 200 or reply.contains("already listed")
  reply.status() == 200
}

test "no two titles or libraries have names that read alike, however they get them" {
  set_time_limit(2m)
  play(() => {
    gap = each("  ", "\t", "\r\n", "\u{a0}", "\u{3000}", " \u{200b} ", "\u{200e} ", "\u{ad} ")
    (plain, odd) = ("Acta Médica", "ACTA{gap}Me\u{301}dica{gap}")
    (first, second) = if each(true, false) { (Text(plain), odd) } else { (odd, Text(plain)) }
    expect not lists_both(open_office(), each(Way.all), first, second)
  })
}

test "names that read differently are both listed" {
  play(() => {
    second = each("ActaMédica", "Acta Medica", "Acta-Médica", "Acta Médica 2")
    expect lists_both(open_office(), each(Way.all), "Acta Médica", second)
  })
}
