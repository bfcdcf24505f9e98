// The buttons that download a spreadsheet: everyone's answers, or a library's own worksheet.
import icons { Icon }
import ../../src/answer_sheets
import ../../src/spreadsheets

pub view DownloadButton() {
  <button class="ghost" on.click={download("last-copy.csv", await Server.spreadsheets.register())}>
    <Icon name={icons.download}/>"Download"
  </button>
}

pub view WorksheetButton() {
  <button
    class="ghost"
    on.click={download("worksheet.csv", await Server.answer_sheets.worksheet())}
  >
    <Icon name={icons.download}/>"Download a worksheet"
  </button>
}

fn download(name: Str, sheet: Str) {
  // Excel needs the byte-order mark to read accents.
  Files.download(Files.from_bytes(name, "text/csv", "\u{feff}{sheet}"))
}
