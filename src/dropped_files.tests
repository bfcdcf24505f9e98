// Dropping files on Import and on Load a spreadsheet.
import test_tabs { BrowserTab, css }
import server/scenarios { TestClient }
import ./main { play }
import ./scenes { figures, open_office }
import ./titles
import ./undo { four_titles }

with scenarios, test_tabs

fn drop(tab: BrowserTab, names: [Str]) { tab.drop_files(css(".drop-zone"), names) }

fn alerts(tab: BrowserTab) -> Text { tab.texts(css("[role=alert]")).join(" ") }

fn importing(office: TestClient) -> BrowserTab {
  tab = office.open_tab("/titles")
  tab.add_file("part1.csv", "text/csv", "Title,Meters,Copies\nMind,2,1\nIsis,10,1")
  tab.add_file("part2.csv", "text/csv", "Title,Meters,Copies\nNature,9.5,1")
  tab.click("Import")
  tab
}

fn listed(office: TestClient) -> List<Text> {
  office.send(Server.titles.list()).map(it => it.title)
}

const one_at_a_time = "None of those files was read. Choose one at a time."

test "two files on Import are refused together, and imported one after the other" {
  play(() => {
    office = open_office()
    tab = importing(office)
    drop(tab, ["part1.csv", "part2.csv"])
    expect listed(office).is_empty() and alerts(tab) == one_at_a_time

    drop(tab, ["part1.csv"])
    expect tab.is_visible("Added 2 titles.") and alerts(tab).is_empty()
    drop(tab, ["part2.csv"])
    expect tab.is_visible("Added 1 title.") and listed(office) == ["Mind", "Isis", "Nature"]
  })
}

test "two sheets of answers are refused together, and leave no preview" {
  play(() => {
    tab = four_titles().alder.client.open_tab("/questionnaire/load")
    tab.add_file("first.csv", "text/csv", "Title,Answer\nMind,Keep")
    tab.add_file("second.csv", "text/csv", "Title,Answer\nIsis,Keep")
    if each(false, true) { drop(tab, ["first.csv"]) }
    drop(tab, ["first.csv", "second.csv"])
    expect alerts(tab) == one_at_a_time and figures(tab).is_empty()
  })
}
