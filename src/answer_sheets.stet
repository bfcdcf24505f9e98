// A library's questionnaire as a spreadsheet: writing its worksheet, and reading a sheet's lines.
import calls
import csv
import unicode
import extra/text_order
import server/backend { User }
import ../share/sheet_size
import ./answers { Row }
import ./holdings { Choice }
import ./naming
import ./state { State }

// ## Writing

// Gives a CSV file with a row for each title. Only this year's answers are under Answer, so loading
// it as it is renews no promise.
export query worksheet(user: User, db: State) -> Text {
  var rows = answers.list(user, db)
  text_order.sort_by(edit rows, row => row.question.title)

  var sheet = csv.Writer.for_people(',', [:words])
  sheet.write_row(["Title", "ISSN", "Meters", "Answer", "Earlier answer", "Status"])
  for row in rows {
    sheet.write_cell(row.question.title)
    sheet.write_cell(row.question.issn else "")
    sheet.write_cell("{row.question.length}")
    sheet.write_cell(if row.question.choice is some(choice) { choice.label } else { "" })
    sheet.write_cell(earlier_answer(row))
    sheet.write_cell(status(row))
    sheet.end_row()
  }

  sheet.take_text()
}

fn earlier_answer(row: Row) -> Text {
  earlier = row.earlier else return ""
  when: Text = if earlier.year == row.question.year {
    "before it was renamed"
  } else {
    "in {earlier.year}"
  }

  "{earlier.choice.label}, {when}"
}

fn status(row: Row) -> Text {
  if row.discarded_as is some(label) { return "discarded as {label.text()}" }
  if row.position is :discarded | :missing | :left { return row.position.name }
  if row.is_bound { "bound" } else { "" }
}

// ## Reading

pub type AnswerCell = blank | known(Choice) | unknown

// The heading is line 1. A column that the sheet lacks is read as blank.
pub data Line { number: Int, title: Text, issn: Text, answer: AnswerCell }

pub data Sheet { has_answers: Bool, lines: List<Line> }

pub fn read(text: Str) -> Sheet fails calls.CallError {
  sheet_size.check(:answers, text.size)
  read_rows(text, separator_of(text)) catch csv.ParseError(row) {
    fail calls.invalid("That sheet can't be read. See line {row.line}: {row.kind.message()}")
  }
}

// A guess can be misled by the semicolons between ISSNs, so it has to fit the heading. A tab comes
// first, since in a sheet of one column that leaves commas and semicolons in their cells.
fn separator_of(text: Str) -> csv.Separator {
  guess = csv.guess_separator(text)
  separators: [csv.Separator] = ['\t', guess, ',', ';']
  separators.first_where(it => fits_heading(text, it)) else guess
}

fn fits_heading(text: Str, separator: csv.Separator) -> Bool {
  repaired = csv.repair(text, separator)
  var reader = csv.reader(repaired, separator)
  _ = reader.next() catch _ { return false }
  reader.row.any(name => naming.key(name) is "title" | "issn")
}

// This finds its own columns, since a catalog's export may repeat the name of one that's ignored.
fn read_rows(text: Str, separator: csv.Separator) -> Sheet {
  repaired = csv.repair(text, separator)
  var reader = csv.reader(repaired, separator)
  _ = reader.next()
  names = reader.row.map(name => naming.key(name))
  (title, issn, answer) = (column(names, "Title"), column(names, "ISSN"), column(names, "Answer"))
  if title is none and issn is none {
    fail calls.invalid("That sheet needs a Title or an ISSN column, named in its first line.")
  }

  var lines = List<Line>()
  while reader.next() {
    if reader.row.all(it => it.is_blank()) { continue }

    // A name that was split at its comma could match another journal.
    if reader.row.size != names.size {
      fail csv.ParseError { line: reader.line, kind: :wrong_cell_count }
    }

    lines.push(Line {
      number: reader.line,
      title: cell(reader.row, title),
      issn: cell(reader.row, issn),
      answer: read_answer(cell(reader.row, answer)),
    })
  }

  Sheet { has_answers: answer is not none, lines }
}

fn column(names: [Text], heading: Str) -> Int? {
  wanted = naming.key(heading)
  if names.count(name => name == wanted) > 1 {
    fail calls.invalid("That sheet has more than one {heading} column.")
  }

  names.find(wanted)
}

fn cell(row: [Text], column: Int?) -> Text {
  csv.unescape_formula(unicode.trim(row[column else return ""]))
}

fn read_answer(cell: Str) -> AnswerCell {
  typed = naming.key(cell.replace("’", "'"))
  if typed.is_empty() { return :blank }
  :known(Choice.all.first_where(it => typed.equals_no_case_ascii(it.label)) else return :unknown)
}
