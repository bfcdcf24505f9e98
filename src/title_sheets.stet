// Reading a coordinator's sheet of titles. Nothing here depends on what's already listed.
import calls { CallError }
import csv
import unicode
import ../share/issn
import ./holdings { Copies }
import ./journal { Issn, SetLength, Title }
import ./naming

pub data Line { title: Title, issn: Issn?, meters: SetLength, copies: Copies }

Line is csv.Csv

// Returns both in the form in which they're compared, or none if the line has no ISSN.
pub fn Line.name_and_issn(self) -> (Text, Text)? {
  (naming.key(@title), try issn.identifying(@issn))
}

// Returns each line with its number, which is 1 for the heading.
pub fn read(sheet: Str) -> List<(Int, Line)> fails CallError {
  lines = read_lines(sheet) catch problem {
    fail refusal(match problem {
      csv.RecordError(cell) => "line {cell.line}, under “{cell.column}”: {cell.message}"
      csv.ParseError(row) => "line {row.line}: {row.kind.message()}"
      UnreadIssns(unread) => "“{unread.headings.join("” and “")}”: ISSNs are only read from a column that's headed just ISSN."
    })
  }

  if lines.is_empty() { fail calls.invalid("That file has no titles in it.") }
  lines
}

// `fault` says where to look, and what's wrong there.
pub fn refusal(fault: Str) -> CallError { calls.invalid("Nothing was imported. See {fault}") }

// The sheet has no column headed ISSN, but these headings mention one.
data UnreadIssns { headings: List<Text> }

fn read_lines(sheet: Str) -> List<(Int, Line)> {
  separator = csv.guess_separator(sheet)
  repaired = csv.repair(sheet, separator)
  var reader = csv.named_reader(repaired, separator)
  issn_headings = reader.names.filter(name => naming.key(name).contains("issn"))
  reader.rename_columns(name => naming.key(name))

  // The ISSN may be left out, so nothing else would notice that it's under another heading.
  if not reader.names.has("issn") and not issn_headings.is_empty() {
    fail UnreadIssns { headings: issn_headings.map(name => Text(unicode.trim(name))) }
  }

  var lines = List<(Int, Line)>()
  while reader.next() {
    if reader.row.all(cell => cell.is_blank()) { continue }

    // A spreadsheet separates its cells with semicolons where people write a decimal comma.
    has_decimal_comma = separator == ';' and (reader.get("meters") else "").has(',')
    line = reader.decode<Line>(csv.RecordOptions {
      allow_missing: ["issn"],
      trim_cells: true,
      unescape_formulas: true,
      decimal_mark: if has_decimal_comma { :comma } else { :point },
    })

    lines.push((reader.line, line))
  }

  lines
}
