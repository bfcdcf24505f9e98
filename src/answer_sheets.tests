import test_tabs
import server/scenarios
import ./main { play }
import ./scenes {
  Librarian, Start, add_title, edit_title, mark_left, open_2028, rename, usual_start,
}

with scenarios

fn cells(sheet: Str) -> List<Text> { csv.rows(sheet, ',').map(row => row.join("|")) }

fn statuses(library: Librarian) -> List<Text> {
  csv.rows(library.client.send(Server.answer_sheets.worksheet()), ',')[1..].map(row => copy row[5])
}

test "a librarian downloads a worksheet with their answers, and what stands in the way"
    with test_tabs {
  play(() => {
    Start { office, alder, cedar, mind, .. } = usual_start()
    (nature, isis) = (add_title(office, "Nature", 1, length: 10), add_title(office, "Isis", 1))
    (gazette, annals) = (add_title(office, "Gazette", 1), add_title(office, "=Annals", 1))
    edit_title(office, mind, it => { it.issn = "0026-4423" })
    alder.answer(nature, :keep)
    alder.report(nature)
    cedar.answer(gazette, :keep)
    alder.discard(gazette)
    open_2028(office)
    alder.answer(annals, :not_held)
    alder.answer(isis, :wish_to_discard)
    rename(office, isis, "Osiris")

    tab = alder.client.open_tab("/questionnaire")
    tab.click("Download a worksheet")
    file = copy tab.downloads()[0]
    expect file.body.starts_with("\u{feff}")
    expect cells(file.text()) == [
      "Title|ISSN|Meters|Answer|Earlier answer|Status",
      "'=Annals||1.00|Don't hold||",
      "Gazette||1.00|||discarded",
      "Mind|0026-4423|2.00||Keep, in 2027|bound",
      "Nature||10.00|||missing",
      "Osiris||1.00||Wish to discard, before it was renamed|",
    ]
  })
}

test "a worksheet has a discard's old name, and says when its library has left" {
  play(() => {
    Start { office, alder, birch, mind, .. } = usual_start()
    rename(office, mind, "Nature")
    mark_left(office, alder)
    expect statuses(birch) == ["discarded as Mind"] and statuses(alder) == ["left"]
  })
}
