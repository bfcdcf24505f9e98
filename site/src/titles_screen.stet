// Every shared title, with the worst covered first.
import extra/data_table { DataTable }
import ../../src/account
import ../../src/titles
import ./downloads { DownloadButton }
import ./import_dialog { ImportButton }
import ./shell { Shell }
import ./tables { query_from }
import ./title_forms { NewTitleDialog }
import ./title_parts { CoverageCell, TitleLink }
import ./words { meters, status_options }

view TitlesScreen(
  edit search: Text = "",
  edit filter: Text = "",
  edit sort: Text = "",
  edit page: Int = 1,
  edit page_size: Int = 25,
) at "/titles" in Shell {
  live me = await Server.account.me()
  live rows = await Server.titles.list()
  live query = query_from(@search, @filter, @sort, @page, @page_size)

  live columns = [
    data_table.column("title", "Title", cell_class: "wrap", also_shows: ["issn"]),
    data_table.column("coverage.status", "Promises", options: status_options()),
    data_table.column("coverage.wishing", "Wish to discard"),
    data_table.column("coverage.silent", "No answer"),
    data_table.column("length", "Length"),
  ]
  live table = data_table.table(
    @rows,
    row => row.id,
    @columns,
    @query,
    default_sort: "coverage.status,title",
    on.query: (@search, @filter, @sort, @page, @page_size) = value.parts(),
  )
  var is_adding = false

  <title>"Titles"</title>
  <header>
    <hgroup>
      <h1>"Titles"</h1><p>"The journals that we share, and the copies promised of each."</p>
    </hgroup>
    <DownloadButton/>
    if @me.is_coordinator {
      <ImportButton/>
      <button class="primary" on.click={@is_adding = true}>"Add a title"</button>
    }
  </header>
  <DataTable table={@table} label="Titles" empty="No titles are listed yet.">
    view cell(row, field) {
      match field {
        "title" => <TitleLink id={row.id} title={row.title} detail={row.issn else ""}/>
        "coverage.status" => <CoverageCell coverage={row.coverage}/>
        "length" => "{meters(row.length)}"
        else => "{@table.cell_text(row, field)}"
      }
    }
  </DataTable>
  if @is_adding { <NewTitleDialog on.close={@is_adding = false}/> }
}
