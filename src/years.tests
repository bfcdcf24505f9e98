import test_tabs
import server/scenarios
import ./account { signed_in }
import ./main { play }
import ./scenes { day }

with scenarios

test "the coordinator opens a year, moves its due date, and opens the next" with test_tabs {
  play(() => {
    tab = signed_in("admin").open_tab("/")
    tab.click("Open the questionnaire")
    tab.type("Answers are due", "2027-02-28")
    tab.click("Open it")
    expect tab.is_visible("That date has already passed.")
    tab.type("Answers are due", "2027-04-30")
    tab.click("Open it")
    expect tab.is_visible("The 2027 questionnaire")
      and tab.is_visible("Answers are due Apr 30, 2027")

    tab.click("Change due date")
    tab.type("Answers are due", "2027-05-14")
    tab.click("Save")
    expect tab.is_visible("Answers are due May 14, 2027")

    tab.click("Open next year")
    tab.type("Answers are due", "2028-04-30")
    tab.click("Open it")
    expect tab.is_visible("The 2028 questionnaire")
  })
}

test "a year is opened just once, and not far ahead" {
  play(() => {
    (office, due) = (signed_in("admin"), day("2028-04-30"))
    office.send(Server.years.open(2028, due))
    for year in [2027, 2028, 2029] {
      expect office.send(Server.years.open(year, due)) fails e and e.kind is :invalid
    }

    expect office.send(Server.years.set_due(2027, Edit.of(due, day("2027-05-01")))) fails e
      and e.message == "The 2027 questionnaire has closed."
  })
}

test "two coordinators who open the same year don't open the next one too" with test_tabs {
  play(() => {
    office = signed_in("admin")
    tab = office.open_tab("/")
    tab.click("Open the questionnaire")
    tab.type("Answers are due", "2027-04-30")
    office.send(Server.years.open(2027, day("2027-04-30")))
    scenarios.wait(3s)
    tab.click("Open it")
    expect office.send(Server.years.current())?.year == 2027
    expect tab.is_visible("The 2027 questionnaire has already been opened.")
  })
}

test "the dialog opens the year that it offered or none, whatever is opened meanwhile"
    with test_tabs {
  set_time_limit(2m)
  play(() => {
    if each(false, true) {
      signed_in("admin").send(Server.years.open(2027, day("2027-04-30")))
    }

    scenarios.wait(each(0, 1) * 365 * 24h)
    (office, due) = (signed_in("admin"), day("2029-04-30"))
    tab = office.open_tab("/")
    is_first = tab.is_visible("Open the questionnaire")
    tab.click(if is_first { "Open the questionnaire" } else { "Open next year" })
    offered = tab.value("Year").to_int() else panic("it offered no year")
    tab.type("Answers are due", "{due}")

    // A colleague's attempt may be refused, which is one of the cases.
    _ = office.post_call(Server.years.open(offered + each(-1, 0, 1), due))
    opened_meanwhile = office.send(Server.years.current())?.year else 0
    scenarios.wait(3s)
    tab.click("Open it")
    expect office.send(Server.years.current())?.year == max(offered, opened_meanwhile)
  })
}

test "answers are only late once the due date is over" with test_tabs {
  play(() => {
    office = signed_in("admin")
    office.send(Server.years.open(2027, day("2027-03-01")))
    tab = office.open_tab("/")
    expect tab.is_visible("Answers are due Mar 1, 2027")
    tab.close()
    scenarios.wait(24h)
    expect office.open_tab("/").is_visible("Answers were due Mar 1, 2027. Late ones still count.")
  })
}
