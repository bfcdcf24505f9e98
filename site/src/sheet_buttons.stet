// Choosing a spreadsheet, importing titles from one, and downloading the answers as one.
import calls
import icons { Icon }
import uploads
import widgets/toasts
import ../../src/answer_sheets
import ../../src/spreadsheets
import ../../src/title_import { Imported }
import ./layout { FormDialog }

const most_bytes = 1_000_000

pub view DownloadButton() {
  <button class="ghost" on.click={download("last-copy.csv", await Server.spreadsheets.register())}>
    <Icon name={icons.download}/>"Download"
  </button>
}

pub view WorksheetButton() {
  <button
    class="ghost"
    on.click={download("worksheet.csv", await Server.answer_sheets.worksheet())}
  >
    <Icon name={icons.download}/>"Download a worksheet"
  </button>
}

fn download(name: Str, sheet: Str) {
  // Excel needs the byte-order mark to read accents.
  Files.download(Files.from_bytes(name, "text/csv", "\u{feff}{sheet}"))
}

pub view ImportButton() {
  var is_open = false

  <button class="ghost" on.click={@is_open = true}><Icon name={icons.upload}/>"Import"</button>
  if @is_open { <ImportDialog on.close={@is_open = false}/> }
}

view ImportDialog(on.close) {
  var imported: Imported? = none
  var problem = ""
  var is_closed = false

  // An import goes on if the dialog is closed, so its refusal may need another place to show.
  task watch_for_closing {
    on_exit(() => { @is_closed = true })
    await sleep(forever)
  }

  action load(file: File) {
    skip if running

    (@imported, @problem) = (none, "")
    @imported = await send(file) catch refusal {
      @problem = refusal.message
      if @is_closed { warn("“{Files.name(file)}”: {refusal.message}") }
      return
    }
  }

  <FormDialog heading="Import titles" on.close={on.close()}>
    <div class="stack">
      <p>"Save your spreadsheet as CSV, with these headings. The ISSN may be left out."</p>
      <pre>"Title,ISSN,Meters,Copies\nNature,0028-0836,38.5,3"</pre>
      <SheetChooser
        is_busy={load.running}
        on.file={load(value)}
        on.refuse={(@imported, @problem) = (none, value)}
      />
      if not @problem.is_empty() { <p class="alert danger" role="alert">{@problem}</p> }
      if @imported is some(outcome) { <ImportReport imported={outcome}/> }
      <footer><button on.click={on.close()}>"Close"</button></footer>
    </div>
  </FormDialog>
}

fn send(file: File) -> Imported {
  if Files.size(file) > most_bytes {
    fail calls.invalid("That file is over 1 MB. Split it in parts.")
  }

  await Server.spreadsheets.import_titles(await read_sheet(file))
}

// A drop can have any number of files, but this only ever passes on one that came alone.
pub view SheetChooser(is_busy: Bool, on.file: File, on.refuse: Text) {
  fn choose(files: List<File>) {
    match files {
      [] => {}
      _ if is_busy => warn(
        "“{files.map(it => Files.name(it)).join("”, “")}” went unread, since another file was still being saved or read. Choose one at a time."
      )
      [file] => on.file(file)
      else => on.refuse("None of those files was read. Choose one at a time.")
    }
  }

  <uploads.DropZone class="empty" aria-busy={is_busy} on.files={choose(value)}>
    <uploads.FileButton accept=".csv,.tsv,.txt" multiple={false} on.files={choose(value)}>
      "Choose a file"
    </uploads.FileButton>
    <small>"or drop it here"</small>
  </uploads.DropZone>
}

// This stays until it's dismissed, even if its dialog or screen goes.
fn warn(message: Str) { toasts.show(message, kind: :error, duration: 0s) }

pub fn read_sheet(file: File) -> Text {
  await Files.read_text(file)
    else fail calls.invalid("That file can't be read. Save it as CSV in UTF-8.")
}

view ImportReport(imported: Imported) {
  <p class="alert success" role="status">"Added {imported.added.with_noun("title", "titles")}."</p>
  if not imported.skipped.is_empty() {
    <details>
      <summary>"Skipped {imported.skipped.size} whose name or ISSN was already listed"</summary>
      <ul>
        for i, title in imported.skipped key i { <li>{title}</li> }
      </ul>
    </details>
  }
}
