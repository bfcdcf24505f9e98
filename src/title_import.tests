import test_tabs { css }
import unicode
import server/scenarios { TestClient }
import ./journal { Issn }
import ./main { play }
import ./scenes { add_title, drop_file, open_office }
import ./spreadsheets
import ./titles

with scenarios

test "one wrong line stops an import, and is named" {
  play(() => {
    office = open_office()
    wrong = each("Isis,,1,0", "Isis,,-1,2", "Isis,0021-1754,1,2", ",,1,2", "Isis,,long,2", "Isis")
    sheet = "Title,ISSN,Meters,Copies\nMind,,5.2,2\n{wrong}\n"
    expect office.send(Server.spreadsheets.import_titles(sheet)) fails e
      and e.message.contains("line 3")
    expect office.send(Server.titles.list()).is_empty()
  })
}

test "a title isn't listed again for a doubled or no-break space" {
  play(() => {
    office = open_office()
    _ = add_title(office, "New Phytologist", 3)
    sheet = "Title,Meters,Copies\nNew  Phytologist,1,1\nNew\u{a0}Phytologist,1,1\n"
    expect office.send(Server.spreadsheets.import_titles(sheet)).added == 0
  })
}

const headings = "Title,ISSN,Meters,Copies"

test "a second journal of the same name is a wrong line, unless it has no ISSN" {
  play(() => {
    (office, first) = (open_office(), "{headings}\nBulletin,0007-4977,1,1")
    expect office.send(Server.spreadsheets.import_titles("{first}\nBulletin,0036-8075,2,2")) fails e
      and e.message.contains("line 3")
      and e.message.contains("add its place or years")
    expect office.send(Server.titles.list()).is_empty()
    expect office.send(Server.spreadsheets.import_titles("{first}\nBulletin,,2,2"))
      == Imported { added: 1, skipped: ["Bulletin"] }
  })
}

fn import_lines(office: TestClient, lines: [Str], heading: Str = headings) -> Imported {
  office.send(Server.spreadsheets.import_titles("{heading}\n{lines.join("\n")}"))
}

fn listed_titles(office: TestClient) -> List<(Text, Text?)> {
  office.send(Server.titles.list()).map(row => (copy row.title, copy row.issn))
}

test "two journals of one name are a wrong line, even after a line or a title with no ISSN" {
  play(() => {
    office = open_office()
    lines: [Str] = ["Bulletin,,2,1", "Bulletin,0003-066X,3,2", "Bulletin,1476-4687,4,1"]
    expect import_lines(office, lines) fails e and e.message.contains("line 4")
    expect listed_titles(office).is_empty()

    expect import_lines(office, lines[..2]) == Imported { added: 1, skipped: ["Bulletin"] }
    expect import_lines(office, lines[1..]) fails e and e.message.contains("line 3")
    expect import_lines(office, ["Acta,0003-066X,2,1", "Acta,,2,1", "Acta,0003066x,3,2"])
      == Imported { added: 1, skipped: ["Acta", "Acta"] }
    expect listed_titles(office) == [("Bulletin", none), ("Acta", "0003-066X")]
  })
}

test "a refusal says where a line's namesake is, unless some line can't be read" {
  play(() => {
    office = open_office()
    _ = add_title(office, "Acta", 1, issn: "0007-4977")
    (same, other, nameless) = ("Acta,0007-4977,1,1", "Acta,0036-8075,1,1", "\u{a0},,1,1")
    advice = "If this is another journal, add its place or years."
    expect import_lines(office, [other, same]) fails e
      and e.message == "Nothing was imported. See line 2: That title is already listed. {advice}"
    expect import_lines(office, [same, other]) fails e
      and e.message
        == "Nothing was imported. See line 3: An earlier line has that title with a different ISSN. {advice}"
    expect import_lines(office, [other, nameless]) fails e
      and e.message
        == "Nothing was imported. See line 3, under “title”: Enter a title of up to 300 characters."
  })
}

test "0000-0000 is no ISSN, so two titles can have it" {
  play(() => {
    (office, sheet) = (open_office(), "{headings}\nAnnals,0000-0000,1,1\nGazette,0000-0000,2,2")
    expect office.send(Server.spreadsheets.import_titles(sheet)) == Imported { added: 2 }
    expect office.send(Server.titles.list()).map(row => row.issn) == [none, none]
  })
}

table Number | typed: Str  | means: Str {
  blank      | ""          | ""
  zeros      | "00000000"  | ""
  first      | "0007-4977" | "0007-4977"
  again      | "00074977"  | "0007-4977"
  second     | "0036-8075" | "0036-8075"
}

test "a line is skipped only if nothing shows that it's another journal" {
  set_time_limit(3m)
  play(() => {
    office = open_office()
    (listed, given, name) = (each(Number.all), each(Number.all), each("BULLETIN", "Gazette"))
    var sheet: Text = "{headings}\n"
    if each(true, false) {
      sheet.add("Bulletin,{listed.typed},1,1")
    } else {
      details = Details { title: "Bulletin", issn: Issn.of(listed.typed), length: 1 }
      _ = office.send(Server.catalog.add(details))
    }

    importing = Server.spreadsheets.import_titles("{sheet}\n\n{name},{given.typed},2,2")
    are_numbered = listed.means != "" and given.means != ""
    if name == "BULLETIN" and are_numbered and listed.means != given.means {
      expect office.send(importing) fails e and e.message.contains("line 4")
      return
    }

    is_same = name == "BULLETIN" or (are_numbered and listed.means == given.means)
    expect office.send(importing).skipped.size == Int(is_same)
    expect office.send(Server.titles.list()).map(row => row.issn else "").join("|")
      == if is_same { listed.means } else { "{listed.means}|{given.means}" }
  })
}

table Name | typed: Str         | means: Str {
  plain    | "Bulletin"         | "Bulletin"
  odd      | "BULLETIN\u{200b}" | "Bulletin"
  other    | "Gazette"          | "Gazette"
}

data Drawn { name: Name, number: Number }

fn Drawn.text(self) -> Text { "{@name.typed},{@number.typed},1,1" }

fn Drawn.is_namesake_of(self, other: Drawn) -> Bool {
  @name.means == other.name.means
    and @number.means != other.number.means
    and @number.means != ""
    and other.number.means != ""
}

test "an import is refused at the first line that gives a name a second ISSN" (
  listed: Drawn?,
  first: Drawn,
  rest: List<Drawn>,
) {
  set_time_limit(2m)
  play(() => {
    (office, lines) = (open_office(), [first] + rest)
    if listed is some(title) { _ = import_lines(office, [title.text()]) }

    var wrong: Int? = none
    for i, line in reverse lines {
      clashes = listed is some(title) and line.is_namesake_of(title)
      if clashes or lines[..i].any(it => line.is_namesake_of(it)) { wrong = i + 2 }
    }

    sheet = lines.map(it => it.text()).join("\n")
    if wrong is some(number) {
      expect import_lines(office, [sheet]) fails e and e.message.contains("line {number}:")
      expect listed_titles(office).size == Int(listed is not none)
    } else {
      imported = import_lines(office, [sheet])
      expect imported.added + imported.skipped.size == lines.size
    }
  })
}

const nature: [Str] = ["Nature,0028-0836,2,1"]

test "a heading may have a no-break space or an invisible mark" {
  play(() => {
    office = open_office()
    heading = each("Title,ISSN\u{a0}", "Title,\u{200b}ISSN", "Title\u{a0},ISSN")
    _ = import_lines(office, nature, heading: "{heading},Meters,Copies")
    expect listed_titles(office) == [("Nature", "0028-0836")]
  })
}

test "a sheet is refused if its ISSNs are under another heading, or under two" {
  play(() => {
    office = open_office()
    expect import_lines(office, nature, heading: "Title,Print ISSN,Meters,Copies") fails e
      and e.message.contains("“Print ISSN”")

    both: [Str] = ["Nature,0028-0836,1476-4687,2,1"]
    expect import_lines(office, both, heading: "Title,ISSN,ISSN\u{a0},Meters,Copies") fails e
      and e.message.contains("line 1")
    expect listed_titles(office).is_empty()

    _ = import_lines(office, both, heading: "Title,ISSN,eISSN,Meters,Copies")
    _ = import_lines(office, ["Ibis,2,1,A"], heading: "Title,Meters,Copies,Shelf")
    expect listed_titles(office) == [("Nature", "0028-0836"), ("Ibis", none)]
  })
}

table Mark    | text: Str {
  nothing     | ""
  space       | " "
  no_break    | "\u{a0}"
  wide_space  | "\u{3000}"
  zero_width  | "\u{200b}"
  direction   | "\u{200e}"
  soft_hyphen | "\u{ad}"
}

// A way to type a heading that leaves it reading the same.
data Typing { before: Mark, after: Mark, is_upper: Bool }

fn Typing.of(self, heading: Str) -> Text {
  "{@before.text}{if @is_upper { heading.upper_ascii() } else { Text(heading) }}{@after.text}"
}

table Extra | heading: Str {
  issn      | "Issn"
  printed   | "Print issn"
  online    | "eISSN"
  linking   | "ISSN-L"
  shelf     | "Shelf"
}

type Extras = List<(Extra, Typing)> where it.size <= 3

test "however its headings are typed, an import never drops a column of ISSNs unless it has read one" (
  usual: Typing,
  extras: Extras,
) {
  set_time_limit(2m)
  play(() => {
    office = open_office()
    (kinds, typed) = (extras.map(it => it.0), extras.map(it => it.1.of(it.0.heading)))
    heading = (["Title", "Meters", "Copies"].map(it => usual.of(it)) + typed).join(",")
    line =
      "Nature,2,1" + kinds.map(it => if it is :issn { ",0028-0836" } else { ",1476-4687" }).join("")

    if Set.of(kinds).size < kinds.size {
      expect import_lines(office, [line], heading: heading) fails e and e.message.contains("line 1")
    } else if not kinds.has(:issn) and kinds.any(it => it is not :shelf) {
      expect import_lines(office, [line], heading: heading) fails e
        and extras.all(
          ((kind, typing)) => e.message.contains(unicode.trim(typing.of(kind.heading)))
            == (kind is not :shelf)
        )
    } else {
      _ = import_lines(office, [line], heading: heading)
      expect listed_titles(office)
        == [("Nature", if kinds.has(:issn) { "0028-0836" } else { none })]
    }
  })
}

test "the coordinator imports a file, and is told what was already listed" with test_tabs {
  play(() => {
    office = open_office()
    _ = add_title(office, "Mind", 1)
    tab = office.open_tab("/titles")
    sheet = "Title,ISSN,Meters,Copies\nMIND,,1,2\nNature,00280836,38.5,3\nNatur,0028-0836,1,1\n"
    tab.click("Import")
    drop_file(tab, "titles.csv", sheet)
    expect tab.is_visible("Added 1 title.") and tab.has_text(css("summary"), "Skipped 2")
    tab.click("Close")
    expect tab.texts(css(".tally")) == ["0 of 1", "0 of 3"]
  })
}
