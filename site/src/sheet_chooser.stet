// Choosing a spreadsheet and reading it, for Import and for Load a spreadsheet.
import calls
import uploads
import widgets/toasts
import ../../share/sheet_size { SheetKind }

// A drop can have any number of files, but this only ever passes on one that came alone.
pub view SheetChooser(is_busy: Bool, on.file: File, on.refuse: Text) {
  fn choose(files: List<File>) {
    match files {
      [] => {}
      _ if is_busy => warn(
        "“{files.map(it => Files.name(it)).join("”, “")}” went unread, since another file was still being saved or read. Choose one at a time."
      )
      [file] => on.file(file)
      else => on.refuse("None of those files was read. Choose one at a time.")
    }
  }

  <uploads.DropZone class="empty" aria-busy={is_busy} on.files={choose(value)}>
    <uploads.FileButton accept=".csv,.tsv,.txt" multiple={false} on.files={choose(value)}>
      "Choose a file"
    </uploads.FileButton>
    <small>"or drop it here"</small>
  </uploads.DropZone>
}

// This stays until it's dismissed, even if its dialog or screen goes.
pub fn warn(message: Str) { toasts.show(message, kind: :error, duration: 0s) }

pub fn read_sheet(file: File, kind: SheetKind) -> Text {
  sheet_size.check(kind, Files.size(file))
  await Files.read_text(file)
    else fail calls.invalid("That file can't be read. Save it as CSV in UTF-8.")
}
