// The example in README.md, step by step.
import test_tabs { BrowserTab, css, open_tab }
import server/scenarios
import ./account { sign_in_by_form }
import ./main { play }
import ./scenes { drop_file }

with scenarios, test_tabs

const titles_csv =
  "Title,ISSN,Meters,Copies\nMind,0026-4423,2,1\nNature,0028-0836,38.5,2\nIsis,,3,1\n"

fn go_to(tab: BrowserTab, screen: Str) { tab.click(css("nav a", text: screen)) }

fn place_myself_at(tab: BrowserTab, library: Str) {
  go_to(tab, "People")
  tab.click("Change admin@example.com")
  tab.click("Place at")
  tab.click(library)
}

test "one person goes from importing three titles to a confirmed discard" {
  set_time_limit(2m)
  play(() => {
    tab = open_tab("/")
    sign_in_by_form(tab, "admin", "a-password")
    go_to(tab, "Titles")
    tab.click("Import")
    drop_file(tab, "titles.csv", titles_csv)
    expect tab.is_visible("Added 3 titles.")
    tab.click("Close")

    go_to(tab, "Libraries")
    for name in ["Alder", "Birch"] {
      tab.type("New library", name)
      tab.click("Add library")
    }

    go_to(tab, "Overview")
    tab.click("Open the questionnaire")
    tab.type("Answers are due", "2027-04-30")
    tab.click("Open it")

    place_myself_at(tab, "Alder")
    go_to(tab, "Our answers")
    tab.click("Keep Mind")

    place_myself_at(tab, "Birch")
    go_to(tab, "Our answers")
    for title in ["Mind", "Nature"] { tab.click("Wish to discard {title}") }

    go_to(tab, "Our discards")
    expect tab.texts(css(".journal")) == ["Mind"] and tab.is_visible("Kept by Alder")
    expect tab.is_visible("Ready (1)") and tab.is_visible("Waiting (1)")
    tab.click("Confirm discard of Mind")
    tab.click("Discard our set")
    expect tab.is_visible("Mind can leave the shelf.") and tab.is_visible("Discarded (1)")
  })
}
