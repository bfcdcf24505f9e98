// Lists titles from a spreadsheet, and writes everyone's answers to one.
import calls
import csv
import unicode
import server/backend { Staff, Tx, User }
import ../share/issn
import ./access
import ./catalog { Details }
import ./changes
import ./holdings { Copies }
import ./journal { Issn, SetLength, Title }
import ./naming
import ./register_sheet
import ./state { State }

data Line { title: Title, issn: Issn?, meters: SetLength, copies: Copies }

Line is csv.Csv

// Returns both in the form in which they're compared, or none if the line has no ISSN.
fn Line.name_and_issn(self) -> (Text, Text)? { (naming.key(@title), try issn.identifying(@issn)) }

// The sheet has no column headed ISSN, but these headings mention one.
data UnreadIssns { headings: List<Text> }

// `skipped` has the titles that were already listed, by name or by ISSN.
pub data Imported { added: Int = 0, skipped: List<Text> = [] }

// If any line is wrong, nothing is listed.
export mutation import_titles(_: Staff, edit db: State, edit tx: Tx, sheet: Text) -> Imported {
  claim if succeeds { gives_each_name_one_issn(read_lines(sheet)) }

  lines = read_lines(sheet) catch problem {
    reason: Text = match problem {
      csv.RecordError(cell) => "line {cell.line}, under “{cell.column}”: {cell.message}"
      csv.ParseError(row) => "line {row.line}: {row.kind.message()}"
      UnreadIssns(unread) => "“{unread.headings.join("” and “")}”: ISSNs are only read from a column that's headed just ISSN."
    }

    fail calls.invalid("Nothing was imported. See {reason}")
  }

  if lines.is_empty() { fail calls.invalid("That file has no titles in it.") }

  namesake_at = find_namesake(lines)
  var imported = Imported {}
  for at, (number, line) in lines {
    invariant at <= (namesake_at else lines.size)

    // An import only adds titles, each with an entry in the history and no answers.
    invariant every id: Text {
      identical(db.journals.row(id), (old db).journals.row(id))
        or ((old db).journals.row(id) is none
          and db.journals.row(id) is some(added)
          and added.holdings.by_library.size == 0
          and changes.gains_entry((old db).history, db.history, id, none))
    }

    // It only adds to the history, and each new entry lists one of those titles.
    invariant every key: (Text, Text) {
      if (old db).history.row(key) is none and db.history.row(key) is some(event) {
        (old db).journals.row(key.0) is none
          and db.journals.row(key.0) is some(added)
          and event.change == :set_terms(none, added.terms())
      } else {
        identical(db.history.row(key), (old db).history.row(key))
      }
    }

    if at == namesake_at {
      fail calls.invalid(
        "Nothing was imported. See line {number}: An earlier line has that title with a different ISSN. If this is another journal, add its place or years."
      )
    }

    details = Details {
      title: line.title,
      issn: line.issn,
      length: line.meters,
      minimum: line.copies,
    }

    if catalog.is_listed(db, details) {
      if catalog.is_namesake(db, details) {
        fail calls.invalid("Nothing was imported. See line {number}: {catalog.name_is_taken}")
      }

      imported.skipped.push(line.title)
    } else {
      _ = catalog.insert(edit db, edit tx, details)
      imported.added += 1
    }
  }

  imported
}

// Returns the position of the first line that has an earlier one's name, with a different ISSN. The
// listed titles can't show that, since the earlier line may have been skipped.
fn find_namesake(lines: [(Int, Line)]) -> Int? {
  claim if result is some(at) { 0 <= at < lines.size } else { gives_each_name_one_issn(lines) }

  var issn_by_name = Map<Text, Text>()
  for at, (_, line) in lines {
    invariant every (_, earlier) in lines[..at] {
      if earlier.name_and_issn() is some((name, number)) { issn_by_name.get(name) == number }
    }

    (name, number) = line.name_and_issn() else continue
    if issn_by_name.get_or_insert(name, number) != number { return at }
  }

  none
}

// Returns each with its number.
fn read_lines(sheet: Str) -> List<(Int, Line)> {
  separator = csv.guess_separator(sheet)
  repaired = csv.repair(sheet, separator)
  var reader = csv.named_reader(repaired, separator)
  issn_headings = reader.names.filter(name => naming.key(name).contains("issn"))
  reader.rename_columns(name => naming.key(name))

  // The ISSN may be left out, so nothing else would notice that it's under another heading.
  if not reader.names.has("issn") and not issn_headings.is_empty() {
    fail UnreadIssns { headings: issn_headings.map(name => Text(unicode.trim(name))) }
  }

  var lines = List<(Int, Line)>()
  while reader.next() {
    if reader.row.all(cell => cell.is_blank()) { continue }

    // A spreadsheet separates its cells with semicolons where people write a decimal comma.
    has_decimal_comma = separator == ';' and (reader.get("meters") else "").has(',')
    line = reader.decode<Line>(csv.RecordOptions {
      allow_missing: ["issn"],
      trim_cells: true,
      unescape_formulas: true,
      decimal_mark: if has_decimal_comma { :comma } else { :point },
    })

    lines.push((reader.line, line))
  }

  lines
}

export query register(user: User, db: State) -> Text {
  register_sheet.write(db, access.viewer(db, user))
}

// ## The words that claims are written in

spec fn gives_each_name_one_issn(lines: [(Int, Line)]) -> Bool {
  every (_, one) in lines {
    every (_, other) in lines {
      if one.name_and_issn() is some(first) and other.name_and_issn() is some(second) {
        first.0 != second.0 or first.1 == second.1
      }
    }
  }
}
