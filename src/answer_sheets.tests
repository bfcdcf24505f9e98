import test_tabs
import server/scenarios
import ./main { play }
import ./scenes {
  Librarian, Start, add_title, edit_title, mark_left, open_2028, rename, usual_start,
}

with scenarios

fn cells(sheet: Str) -> List<Text> { csv.rows(sheet, ',').map(row => row.join("|")) }

fn statuses(library: Librarian) -> List<Text> {
  csv.rows(library.client.send(Server.answer_sheets.worksheet()), ',')[1..].map(row => copy row[5])
}

test "a librarian downloads a worksheet with their answers, and what stands in the way"
    with test_tabs {
  play(() => {
    Start { office, alder, cedar, mind, .. } = usual_start()
    (nature, isis) = (add_title(office, "Nature", 1, length: 10), add_title(office, "Isis", 1))
    (gazette, annals) = (add_title(office, "Gazette", 1), add_title(office, "=Annals", 1))
    edit_title(office, mind, it => { it.issn = "0026-4423" })
    alder.answer(nature, :keep)
    alder.report(nature)
    cedar.answer(gazette, :keep)
    alder.discard(gazette)
    open_2028(office)
    alder.answer(annals, :not_held)
    alder.answer(isis, :wish_to_discard)
    rename(office, isis, "Osiris")

    tab = alder.client.open_tab("/questionnaire")
    tab.click("Download a worksheet")
    file = copy tab.downloads()[0]
    expect file.body.starts_with("\u{feff}")
    expect cells(file.text()) == [
      "Title|ISSN|Meters|Answer|Earlier answer|Status",
      "'=Annals||1.00|Don't hold||",
      "Gazette||1.00|||discarded",
      "Mind|0026-4423|2.00||Keep, in 2027|bound",
      "Nature||10.00|||missing",
      "Osiris||1.00||Wish to discard, before it was renamed|",
    ]
  })
}

test "a worksheet has a discard's old name, and says when its library has left" {
  play(() => {
    Start { office, alder, birch, mind, .. } = usual_start()
    rename(office, mind, "Nature")
    mark_left(office, alder)
    expect statuses(birch) == ["discarded as Mind"] and statuses(alder) == ["left"]
  })
}

// ## Reading

fn read_back(text: Str) -> List<Text> {
  read(text).lines.map(line => "{line.number}|{line.title}|{line.issn}")
}

test "a sheet may have any separator and line ending, blank rows and other columns" {
  rows = [
    "\u{feff}Note, issn ,Note,TITLE",
    "",
    ",,,",
    "x,0026-4423,y, Mind ",
    "\"a\nb\",,,Isis",
    ",,z,",
  ]
  typed = rows.join(each("\n", "\r\n", "\r")).replace(",", each(",", ";", "\t", "|"))
  expect read_back(typed) == ["4|Mind|0026-4423", "5|Isis|", "7||"]
  expect not read(typed).has_answers
}

test "semicolons between ISSNs and commas in a name aren't taken for separators" {
  both = "0026-4423;0028-0836"
  expect read_back("ISSN\n{both}\n{both}\n\"{both}\"") == ["2||{both}", "3||{both}", "4||{both}"]
  expect read_back("Title\nMind, Body\n\"Mind, Soul\"") == ["2|Mind, Body|", "3|Mind, Soul|"]
  expect read_back("Title,ISSN\nMind,{both};{both}\nIsis,{both}").size == 2
  expect read_back("Title;ISSN\nMind, Body;\"{both}\"") == ["2|Mind, Body|{both}"]
}

test "an answer may be in any case, and have either apostrophe" {
  expect read_answer(each("Keep", "KEEP")) == :known(:keep)
  expect read_answer("wish  to Discard") == :known(:wish_to_discard)
  expect read_answer(each("Don't hold", "DON’T HOLD")) == :known(:not_held)
  expect read_answer(each("", "\u{a0}", "\u{200b}")) == :blank
  expect read_answer(each("Maybe", "Keep?", "Discard", "Dont hold", "Keep, in 2027")) == :unknown
}

test "a sheet that can't be read is refused, with the reason" {
  (sheet, reason) = each(
    ("", "needs a Title or an ISSN column"),
    ("Name,Answer\nMind,Keep", "needs a Title or an ISSN column"),
    ("\"Name\",\"Answer\"\n\"Mind\",\"Keep\"", "needs a Title or an ISSN column"),
    ("Title,Answer,answer\nMind,Keep,", "more than one Answer column"),
    ("Title,ISSN\nIsis,\nMind, Body,", "line 3"),
    ("Title,ISSN\nIsis,\n\"Mind,", "line 3"),
  )
  expect read(sheet) fails e and e.message.contains(reason)
}

test "a sheet may have 4 MB, and no more" {
  largest = "Title,Note\nMind,".pad_end(4_000_000, 'x')
  expect read_back(largest) == ["2|Mind|"]
  expect read("{largest}x") fails e and e.message.contains("over 4 MB")
}

test "any title is read back as the worksheet wrote it" (picks: List<u8>) {
  pieces = ["=", "'", "\"", ",", ";", "\t", "\n", "\r", " ", "-", "+", "@", "0", "7", "É", "|"]
  title = Text(unicode.trim(picks.map(pick => pieces[Int(pick) % pieces.size]).join("")))
  var sheet = csv.Writer.for_people(',', [:words])
  sheet.write_row(["Title", "ISSN", "Meters"])
  sheet.write_row([title, "", "1.00"])
  expect read_back(sheet.take_text()) == ["2|{title}|"]
}
