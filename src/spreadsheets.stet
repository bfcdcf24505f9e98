// The two calls behind Import and Download, under Titles. A call's address comes from its file's
// name, so they stay here, and their work is in files that are named for it. A library's own
// worksheet is in answer_sheets.stet.
import server/backend { Staff, Tx, User }
import ./access
import ./register_sheet
import ./state { State }
import ./title_import { Imported }
import ./title_sheets

// If any line is wrong, nothing is listed.
export mutation import_titles(_: Staff, edit db: State, edit tx: Tx, sheet: Text) -> Imported {
  claim if succeeds {
    title_import.gives_each_name_one_issn(title_sheets.read(sheet))
  }

  lines = title_sheets.read(sheet)
  title_import.check_for_namesakes(db, lines)
  title_import.list_new(edit db, edit tx, lines)
}

export query register(user: User, db: State) -> Text {
  register_sheet.write(db, access.viewer(db, user))
}
