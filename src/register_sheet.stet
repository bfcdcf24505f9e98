// The register: every library's answers, as a spreadsheet to download.
import csv
import extra/text_order
import ./access { Viewer }
import ./coverage
import ./history
import ./state { State }

// Returns a CSV file with a row for each title, and a column for each library.
pub fn write(db: State, viewer: Viewer) -> Text {
  (libraries, library_ids) = (access.libraries(db, viewer), access.library_ids(db, viewer))
  round = db.round()
  var titles = access.titles(db, viewer)
  text_order.sort_by(edit titles, ((_, saved)) => saved.title)

  var sheet = csv.Writer.for_people(',')
  for heading in ["Title", "ISSN", "Meters", "Copies", "Promised"] { sheet.write_cell(heading) }
  for library in libraries { sheet.write_cell(library.name) }
  sheet.end_row()

  for (id, saved) in titles {
    (held, former) = (saved.holdings, history.former_labels(db, viewer, id, saved))
    sheet.write_cell(saved.title)
    sheet.write_cell(saved.issn else "")
    sheet.write_cell("{saved.length}")
    sheet.write_cell("{held.minimum}")
    sheet.write_cell("{coverage.measure(held, library_ids, round).promised}")
    for library in libraries {
      sheet.write_cell(match former.get(library.id) {
        some(label) => "discarded as {label.text()}"
        none => coverage.position(held, library.id, round).name.replace("_", " ")
      })
    }

    sheet.end_row()
  }

  sheet.take_text()
}
