// Where the coordinator imports titles from a spreadsheet.
import icons { Icon }
import ../../src/spreadsheets
import ../../src/title_import { Imported }
import ./layout { FormDialog }
import ./sheet_chooser { SheetChooser, read_sheet, warn }

pub view ImportButton() {
  var is_open = false

  <button class="ghost" on.click={@is_open = true}><Icon name={icons.upload}/>"Import"</button>
  if @is_open { <ImportDialog on.close={@is_open = false}/> }
}

view ImportDialog(on.close) {
  var imported: Imported? = none
  var problem = ""
  var is_closed = false

  // An import goes on if the dialog is closed, so its refusal may need another place to show.
  task watch_for_closing {
    on_exit(() => { @is_closed = true })
    await sleep(forever)
  }

  action load(file: File) {
    skip if running

    (@imported, @problem) = (none, "")
    @imported = await send(file) catch refusal {
      @problem = refusal.message
      if @is_closed { warn("“{Files.name(file)}”: {refusal.message}") }
      return
    }
  }

  <FormDialog heading="Import titles" on.close={on.close()}>
    <div class="stack">
      <p>"Save your spreadsheet as CSV, with these headings. The ISSN may be left out."</p>
      <pre>"Title,ISSN,Meters,Copies\nNature,0028-0836,38.5,3"</pre>
      <SheetChooser
        is_busy={load.running}
        on.file={load(value)}
        on.refuse={(@imported, @problem) = (none, value)}
      />
      if not @problem.is_empty() { <p class="alert danger" role="alert">{@problem}</p> }
      if @imported is some(outcome) { <ImportReport imported={outcome}/> }
      <footer><button on.click={on.close()}>"Close"</button></footer>
    </div>
  </FormDialog>
}

fn send(file: File) -> Imported {
  await Server.spreadsheets.import_titles(await read_sheet(file, :titles))
}

view ImportReport(imported: Imported) {
  <p class="alert success" role="status">"Added {imported.added.with_noun("title", "titles")}."</p>
  if not imported.skipped.is_empty() {
    <details>
      <summary>"Skipped {imported.skipped.size} whose name or ISSN was already listed"</summary>
      <ul>
        for i, title in imported.skipped key i { <li>{title}</li> }
      </ul>
    </details>
  }
}
