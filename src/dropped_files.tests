// Dropping files on Import and on Load a spreadsheet.
import test_tabs { BrowserTab, css }
import server/scenarios { TestClient, wait }
import ./main { play }
import ./scenes { csv_file, drop_file, drop_files, figures, five_titles, open_office }
import ./titles

with scenarios, test_tabs

fn alerts(tab: BrowserTab) -> Text { tab.texts(css("[role=alert]")).join(" ") }

fn open_import(office: TestClient) -> BrowserTab {
  tab = office.open_tab("/titles")
  tab.click("Import")
  tab
}

fn title_names(office: TestClient) -> List<Text> {
  office.send(Server.titles.list()).map(it => it.title)
}

const one_at_a_time = "None of those files was read. Choose one at a time."

test "two files on Import are refused together, and imported one after the other" {
  play(() => {
    office = open_office()
    tab = open_import(office)
    part1 = csv_file("part1.csv", "Title,Meters,Copies\nMind,2,1\nIsis,10,1")
    part2 = csv_file("part2.csv", "Title,Meters,Copies\nNature,9.5,1")
    drop_files(tab, [part1, part2])
    expect title_names(office).is_empty() and alerts(tab) == one_at_a_time

    drop_files(tab, [part1])
    expect tab.is_visible("Added 2 titles.") and alerts(tab).is_empty()
    drop_files(tab, [part2])
    expect tab.is_visible("Added 1 title.") and title_names(office) == ["Mind", "Isis", "Nature"]
  })
}

test "Import refuses a file that's empty, over 1 MB or not UTF-8, and takes one of just 1 MB" {
  set_time_limit(2m)
  play(() => {
    office = open_office()
    tab = open_import(office)
    largest = "Title,Meters,Copies,Note\nMind,2,1,".pad_end(1_000_000, 'x')
    in_latin_1 = concat(["Title,Meters,Copies\n", [0xc9], "tudes,2,1"])
    for (file, refusal) in [
      (csv_file("empty.csv", "Title,Meters,Copies"), "That file has no titles in it."),
      (csv_file("large.csv", "{largest}x"), "That file is over 1 MB. Split it in parts."),
      (csv_file("old.csv", in_latin_1), "That file can't be read. Save it as CSV in UTF-8."),
    ] {
      drop_files(tab, [file])
      expect alerts(tab) == refusal and title_names(office).is_empty()
    }

    drop_file(tab, "largest.csv", largest)
    expect tab.is_visible("Added 1 title.") and title_names(office) == ["Mind"]
  })
}

test "two sheets of answers are refused together, and leave no preview" {
  play(() => {
    tab = five_titles().alder.client.open_tab("/questionnaire/load")
    first = csv_file("first.csv", "Title,Answer\nMind,Keep")
    second = csv_file("second.csv", "Title,Answer\nIsis,Keep")
    if each(false, true) { drop_files(tab, [first]) }
    drop_files(tab, [first, second])
    expect alerts(tab) == one_at_a_time and figures(tab).is_empty()
  })
}

test "another sheet can be dropped once a save has been refused" {
  play(() => {
    shelves = five_titles()
    tab = shelves.alder.client.open_tab("/questionnaire/load")
    drop_titles(tab, ["Mind"], "Title,Answer", "Keep")
    shelves.alder.answer(shelves.mind, :not_held)
    tab.click("Save 1 answer")
    expect alerts(tab).contains("Nothing was saved")
    drop_titles(tab, ["Isis"], "Title,Answer", "Keep")
    expect tab.is_visible("Isis.csv") and not is_warned(tab)
  })
}

// ## No file is passed over without a word

fn is_warned(tab: BrowserTab) -> Bool { tab.count(css(".alert.danger, [data-kind=error]")) > 0 }

// Drops a file for each of these titles, which has just that title's line.
fn drop_titles(tab: BrowserTab, titles: [Str], heading: Str, cells: Str) {
  drop_files(tab, titles.map(title => csv_file("{title}.csv", "{heading}\n{title},{cells}")))
}

const three_titles: [Str] = ["Nature", "Isis", "Gazette"]

test "the coordinator is warned exactly when a dropped file isn't imported" {
  set_time_limit(3m)
  play(() => {
    office = open_office()
    tab = open_import(office)
    tab.set_network(each(:ok, :late_request(5s), :late_reply(5s)), optional: true)
    if each(false, true) { drop_titles(tab, ["Mind"], "Title,Meters,Copies", "2,1") }

    (dropped, copies) = (three_titles[..each(1..=3)], each(1, 0))
    drop_titles(tab, dropped, "Title,Meters,Copies", "2,{copies}")
    is_seen = if each(false, true) {
      was_warned = is_warned(tab)
      tab.click("Close")
      was_warned
    } else {
      false
    }

    wait(10s)
    expect (is_seen or is_warned(tab)) == dropped.any(title => not title_names(office).has(title))
  })
}

test "a librarian sees a preview of each dropped sheet or is warned, even during a save" {
  set_time_limit(3m)
  play(() => {
    alder = five_titles().alder
    tab = alder.client.open_tab("/questionnaire/load")
    drop_titles(tab, ["Mind"], "Title,Answer", "Keep")
    is_saving = each(false, true)
    if is_saving {
      tab.set_network(each(:late_request(5s), :late_reply(5s)))
      tab.click("Save 1 answer")
    }

    dropped = three_titles[..each(1..=3)]
    drop_titles(tab, dropped, "Title,Answer", "Keep")
    wait(10s)
    expect is_warned(tab) == dropped.any(title => not tab.texts(css("h2")).has("{title}.csv"))
    expect (alder.positions()[0] is :promised) == is_saving
  })
}
