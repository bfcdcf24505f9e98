// The titles that the coordinator has asked this library to keep.
import calls
import widgets/toasts
import ../../src/answers { Question, Row }
import ../../src/requests
import ./layout { DialogButtons, Field, FormDialog }
import ./title_parts { CoverageCell, TitleLink }
import ./words { meters }

pub view RequestList(rows: [Row]) {
  <div class="card requests">
    <h2>"Could you keep {if rows.size == 1 { "this title" } else { "these titles" }}?"</h2>
    <p class="muted">
      "The coordinator is asking for {meters(rows.sum(row => row.question.length))} of your shelves, because too few copies are promised."
    </p>
    <ul class="list">
      for row in rows key row.question.journal_id { <RequestRow row={row}/> }
    </ul>
  </div>
}

view RequestRow(row: Row) {
  live questions: List<Question> = [row.question]
  live agreeing = calls.deciding_on(@questions)
  live declining = calls.deciding_on(row.question)
  live title = row.question.title
  var is_declining = false

  fn agree() {
    promised = copy @title
    await Server.answers.give(@agreeing.seen, :keep)
    toasts.show("You've promised to keep {promised}.", kind: :success)
  }

  <li>
    <TitleLink id={row.question.journal_id} title={@title} detail={meters(row.question.length)}/>
    <CoverageCell coverage={row.coverage}/>
    <span class="row">
      <button aria-label="Promise to keep {@title}" on.click={await agree()}>
        "Promise to keep"
      </button>
      <button class="ghost" aria-label="Decline {@title}" on.click={@is_declining = true}>
        "Decline"
      </button>
    </span>
    if @is_declining {
      <FormDialog heading="Decline to keep {@title}" on.close={@is_declining = false}>
        <form on.submit={await Server.requests.decline(@declining.seen, form)}>
          <Field label="Your reason" name="reason" required/>
          <p class="muted">"No other library will see this."</p>
          <DialogButtons accept="Tell the coordinator" on.cancel={@is_declining = false}/>
        </form>
      </FormDialog>
    }
  </li>
}
