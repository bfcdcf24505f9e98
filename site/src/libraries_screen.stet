// How far each library has got, and how much of the load it carries.
import locale
import extra/data_table { DataTable }
import ../../src/account
import ../../src/libraries { LibraryRow }
import ./library_forms { LibraryMenu, NewLibraryForm, RemindButton }
import ./shell { Shell }
import ./words { meters }

view LibrariesScreen() at "/libraries" in Shell {
  live me = await Server.account.me()
  live rows = await Server.libraries.list()
  live heaviest = max(1, @rows.map(row => row.tally.committed.units).max() else 0)
  live columns = columns_for(@me.is_coordinator)
  live table = data_table.table(@rows, row => row.id, @columns, default_sort: "name")

  <title>"Libraries"</title>
  <header>
    <hgroup><h1>"Libraries"</h1><p>"Who has answered, and who carries the load."</p></hgroup>
    if @me.is_coordinator { <NewLibraryForm/> }
  </header>
  <DataTable table={@table} class="in-pane" label="Libraries" empty="No libraries are listed yet.">
    view cell(row, field) {
      match field {
        "name" => <div class="two-lines">
          <b class="library-name">{row.name}</b>
          if row.left is some(mark) {
            <small>"Marked as having left by {mark.person} · {locale.date_time(mark.at)}"</small>
          } else if not row.has_librarian {
            <small>"Nobody has been placed here yet"</small>
          }
        </div>
        "tally.unanswered" => <Progress row={row} may_remind={@me.is_coordinator}/>
        "tally.committed" => <Load row={row} percent={row.tally.committed.units * 100 / @heaviest}/>
        "tally.freed" => <span class="freed">{meters(row.tally.freed)}</span>
        else => <LibraryMenu library={row}/>
      }
    }
  </DataTable>
}

fn columns_for(is_coordinator: Bool) -> List<data_table.Column> {
  var columns: List<data_table.Column> = [
    data_table.column("name", "Library", cell_class: "wrap"),
    data_table.column("tally.unanswered", "Questionnaire"),
    data_table.column("tally.committed", "Committed to keep"),
    data_table.column("tally.freed", "Shelf freed"),
  ]
  if is_coordinator { columns.push(data_table.actions_column("Actions")) }
  columns
}

view Progress(row: LibraryRow, may_remind: Bool) {
  if row.left is not none {
    <span class="badge">"Left"</span>
  } else if row.tally.unanswered == 0 {
    <span class="badge success">"Nothing to answer"</span>
  } else {
    if may_remind and row.has_librarian { <RemindButton library={row}/> }
    <span class="badge warning">"{row.tally.unanswered} to answer"</span>
  }
}

view Load(row: LibraryRow, percent: Int) {
  <div class="load">
    <span>
      "{meters(row.tally.committed)} "
      <small>"in {row.tally.kept.with_noun("title", "titles")}"</small>
    </span>
    <span class="track" aria-hidden="true"><i style.width="{percent}%"></i></span>
  </div>
}
