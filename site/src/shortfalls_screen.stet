// Where the coordinator sees whom to ask about each title that falls short, and asks them.
import icons { Icon }
import extra/data_table { DataTable }
import widgets/dialog
import widgets/menus
import ../../src/requests { Ask }
import ../../src/shortfalls { NextStep, Prospect, Shortfall }
import ./shell { Shell }
import ./tables { filter_options, query_from }
import ./title_parts { CoverageCell, TitleLink }
import ./words { meters }

table step_label(step: NextStep) -> Str {
  :ask          => "Someone to ask"
  :wait         => "Awaiting replies"
  :look_further => "Too few known sets"
}

view ShortfallsScreen(
  edit search: Text = "",
  edit filter: Text = "",
  edit sort: Text = "",
  edit page: Int = 1,
  edit page_size: Int = 25,
) at "/shortfalls" in Shell {
  // An awaited call may only use the screen's parameters, so it can't be given `@query`.
  live found = await Server.shortfalls.list(query_from(@search, @filter, @sort, @page, @page_size))
  live query = query_from(@search, @filter, @sort, @page, @page_size)
  live steps = filter_options(NextStep.all, step_label)
  live columns = [
    data_table.column("title", "Title", sortable: false, cell_class: "wrap"),
    data_table.column("coverage", "Promises", sortable: false),
    data_table.column(
      "next_step",
      "Next step",
      sortable: false,
      options: @steps,
      cell_class: "wrap",
    ),
  ]
  live table = data_table.table(
    @found.page.rows,
    row => row.id,
    @columns,
    @query,
    server_total: @found.page.total,
    is_loading: @found.page.query != @query,
    on.query: (@search, @filter, @sort, @page, @page_size) = value.parts(),
  )

  <title>"Whom to ask"</title>
  <header>
    <hgroup>
      <h1>"Whom to ask"</h1>
      <p>
        "Suggestions go to the holders with the least shelf committed, counting what else they'd be asked to keep."
      </p>
    </hgroup>
    <AskAllButton rows={@found.page.rows} year={@found.year}/>
  </header>
  <DataTable table={@table} label="Titles that fall short" empty="No title falls short.">
    view cell(row, field) {
      match field {
        "title" => <TitleLink id={row.id} title={row.title} detail="{meters(row.length)} a set"/>
        "coverage" => <CoverageCell coverage={row.coverage}/>
        else => <Prospects shortfall={row} year={@found.year}/>
      }
    }
  </DataTable>
}

view AskAllButton(rows: [Shortfall], year: Int) {
  live asks = rows.flat_map(row => {
    suggested = row.prospects.filter(it => it.approach is :suggested)
    suggested.map(it => Ask { journal_id: row.id, library_id: it.library_id })
  })

  fn ask_all() {
    shown = copy @asks
    question = "Send {shown.size.with_noun("request", "requests")}?"
    if await dialog.confirm(
      question,
      detail: "That's every suggestion on this page.",
      accept: "Send",
    ) {
      await Server.requests.ask(year, shown)
    }
  }

  if not @asks.is_empty() {
    <button class="primary" on.click={await ask_all()}>"Ask all suggested"</button>
  }
}

view Prospects(shortfall: Shortfall, year: Int) {
  live hoped_for = shortfall.prospects.count(it => it.approach is :suggested | :asked)
  live others = shortfall.prospects
    .filter(it => it.approach is :holder | :unheard)
    .sorted_by(it => Int(it.approach))

  <div class="prospects">
    for prospect in shortfall.prospects if prospect.approach is :suggested | :asked | :declined {
      <ProspectLine shortfall={shortfall} prospect={prospect} year={year}/>
    }
    if shortfall.coverage.promised + @hoped_for < shortfall.coverage.minimum {
      <span class="muted">"No other library is known to hold it."</span>
    }
    if not @others.is_empty() {
      <menus.Menu class="link small" aria-label="Ask someone else about {shortfall.title}">
        view label() { "Ask someone else" <Icon name={icons.chevron_down}/> }
        for other in @others {
          ask = Ask { journal_id: shortfall.id, library_id: other.library_id }
          <menus.MenuItem on.click={await Server.requests.ask(year, [ask])}>
            "{other.library} · {meters(other.committed)}"
            if other.approach is :unheard { " · may not hold it" }
          </menus.MenuItem>
        }
      </menus.Menu>
    }
  </div>
}

view ProspectLine(shortfall: Shortfall, prospect: Prospect, year: Int) {
  live ask = Ask { journal_id: shortfall.id, library_id: prospect.library_id }
  live about = "{prospect.library} to keep {shortfall.title}"

  <div class="prospect prospect-{prospect.approach.name}">
    <span class="two-lines">
      <b>{prospect.library}</b>
      <small>
        match prospect.approach {
          :declined => "Declined: {prospect.reason else ""}"
          :asked => "Asked, and hasn't replied"
          else => "Keeps {meters(prospect.committed)}, or {meters(prospect.planned)} if it agrees to all"
        }
      </small>
    </span>
    if prospect.approach is :suggested {
      <button
        class="small"
        aria-label="Ask {@about}"
        on.click={await Server.requests.ask(year, [@ask])}
      >
        "Ask"
      </button>
    } else if prospect.approach is :asked {
      <button
        class="small ghost"
        aria-label="Stop asking {@about}"
        on.click={await Server.requests.cancel(year, @ask)}
      >
        "Stop asking"
      </button>
    }
  </div>
}
