// Where a librarian answers for their library, one title or many at a time.
import calls
import icons { Icon }
import extra/data_table { DataTable }
import widgets/toasts
import ../../src/account
import ../../src/answers { Row }
import ../../src/coverage { Position }
import ../../src/holdings { Choice }
import ../../src/undo
import ../../src/years
import ./answer_buttons { AnswerButtons }
import ./downloads { WorksheetButton }
import ./shell { Shell }
import ./tables { filter_options }
import ./title_parts { CoverageCell, TitleLink }
import ./undo_load { UndoLoad }
import ./words { choice_options, meters, position_label, status_options }
import ./year_forms { DueDate }

view QuestionnaireScreen() at "/questionnaire" in Shell {
  live me = await Server.account.me()
  live current = await Server.years.current()
  live rows = await Server.answers.list()
  live offer = await Server.undo.offer()

  <title>"Our answers"</title>
  if @current is some(open) {
    <header>
      <hgroup><h1>"What will you keep in {open.year}?"</h1><p><DueDate due={open.due}/></p></hgroup>
      <WorksheetButton/>
      if not @me.has_left {
        <a class="button" href="/questionnaire/load">
          <Icon name={icons.upload}/>"Load a spreadsheet"
        </a>
      }
    </header>
    <UndoLoad offer={@offer}/>
    <Totals rows={@rows}/>
    <Questions rows={@rows}/>
  } else {
    <h1>"Our answers"</h1>
    <p class="empty">"The coordinator hasn't opened the questionnaire yet."</p>
  }
}

view Totals(rows: [Row]) {
  live left = rows.count(row => row.position is :silent | :held_over)
  live kept = rows.filter(row => row.position is :promised | :held_over)
  live unwanted = rows.filter(row => row.position is :wishes_to_discard)

  <dl class="stats">
    <div>
      <dt>"Answered"</dt>
      <dd>"{rows.size - @left} of {rows.size}"</dd>
      <dd>"Silence never counts as a promise"</dd>
    </div>
    <div>
      <dt>"Committed to keep"</dt>
      <dd>{meters(@kept.sum(row => row.question.length))}</dd>
      <dd>{@kept.size.with_noun("title", "titles")}</dd>
    </div>
    <div>
      <dt>"Hoping to discard"</dt>
      <dd>{meters(@unwanted.sum(row => row.question.length))}</dd>
      <dd>{@unwanted.size.with_noun("title", "titles")}</dd>
    </div>
  </dl>
}

view Questions(rows: List<Row>) {
  live positions = filter_options(Position.all, position_label)
  live choices = choice_options()
  live columns = [
    data_table.column("question.title", "Title", cell_class: "wrap", also_shows: ["question.issn"]),
    data_table.column("question.length", "Length"),
    data_table.column("coverage.status", "Promises", options: status_options()),
    data_table.column("earlier.choice", "Earlier answer", options: @choices, hidden: true),
    data_table.column("position", "Our answer", options: @positions),
  ]
  live table = data_table.table(
    rows,
    row => row.question.journal_id,
    @columns,
    default_sort: "question.title",
    selectable: true,
  )

  fn answer_selected(choice: Choice) {
    still_held =
      @table.rows_when_selected().filter(row => row.position is not (:discarded | :missing))
    questions = still_held.map(row => row.question)

    // allow(unchecked-edit): These rows are as they were when they were ticked.
    await Server.answers.give(calls.Seen.of(questions), choice) catch refusal {
      // A selection that's out of date would never be accepted.
      if refusal.code == "changed_elsewhere" { @table.clear_selection() }
      fail refusal
    }

    @table.clear_selection()
    toasts.show("Answered for {questions.size.with_noun("title", "titles")}.", kind: :success)
  }

  <DataTable
    table={@table}
    class="in-pane"
    label="Questionnaire"
    empty="The coordinator hasn't listed any titles."
  >
    view buttons() {
      if not @table.selected.is_empty() {
        <div class="bulk-bar" role="group" aria-label="Answer for the selected titles">
          <b>"{@table.selected.size} selected"</b>
          for choice in Choice.all key choice {
            <button class="small" on.click={await answer_selected(choice)}>{choice.label}</button>
          }
        </div>
      }
    }
    view cell(row, field) {
      match field {
        "question.title" => <TitleLink
          id={row.question.journal_id}
          title={row.question.title}
          detail={row.question.issn else ""}
        />
        "question.length" => "{meters(row.question.length)}"
        "coverage.status" => <CoverageCell coverage={row.coverage}/>
        "position" => <AnswerButtons row={row}/>
        else => "{@table.cell_text(row, field)}"
      }
    }
  </DataTable>
}
