// The three answers that a library can give about one title, and its report that a set is missing.
import calls
import icons { Icon }
import ../../src/answers { Question, Row }
import ../../src/holdings { Choice }
import ../../src/missing_sets
import ./layout { DialogButtons, Field, FormDialog }

pub view AnswerButtons(row: Row) {
  live questions: List<Question> = [row.question]
  live decision = calls.deciding_on(@questions)

  <div class="two-lines answer">
    if row.position is :discarded {
      <span class="badge">"Discarded"</span>
      if row.discarded_as is some(former) { <small>"as {former.text()}"</small> }
    } else if row.position is :left {
      <span class="badge">"Left the consortium"</span>
    } else if row.position is :missing {
      <FoundButton question={row.question}/>
    } else {
      <div class="segmented" role="group" aria-label="Our answer for {row.question.title}">
        for choice in Choice.all key choice {
          <button
            class="small choice-{choice.name}"
            aria-label="{choice.label} {row.question.title}"
            aria-pressed={row.question.choice == choice}
            disabled={row.is_bound and choice != :keep}
            on.click={await Server.answers.give(@decision.seen, choice)}
          >
            {choice.label}
          </button>
        }
      </div>
    }
    if row.is_bound {
      <small>
        <Icon name={icons.lock}/>
        if row.earlier is some(earlier) {
          " A discard relies on your {earlier.year} promise"
        } else {
          " A discard relies on your promise"
        }
      </small>
    } else if row.earlier is some(earlier) {
      <small>
        if earlier.year == row.question.year {
          "Before it was renamed"
        } else {
          "In {earlier.year}"
        }
        " you said: {earlier.choice.label}"
      </small>
    }
  </div>
}

view FoundButton(question: Question) {
  live decision = calls.deciding_on(question)

  <span class="row">
    <span class="badge danger">"Missing"</span>
    <button
      class="small"
      aria-label="Found it: {question.title}"
      on.click={await Server.missing_sets.mark_found(@decision.seen)}
    >
      "Found it"
    </button>
  </span>
  <small>"“Found it” is a promise to keep it in {question.year}"</small>
}

// Draws nothing unless the library's latest answer is a promise, and it hasn't left.
pub view ReportButton(row: Row) {
  if row.position is not :left and (row.question.choice == :keep or row.earlier?.choice == :keep) {
    <ReportForm question={row.question}/>
  }
}

view ReportForm(question: Question) {
  live decision = calls.deciding_on(question)
  var is_open = false

  <button class="ghost small" on.click={@is_open = true}>"Report our set missing"</button>
  if @is_open {
    <FormDialog heading="Report your set of {question.title} missing" on.close={@is_open = false}>
      <form on.submit={await Server.missing_sets.report(@decision.seen, form)}>
        <p>
          "Do this if the set is lost, or if you never held it. Your promise stops counting at once."
        </p>
        <Field label="Your reason" name="reason" required/>
        <p class="muted">
          "The coordinators are emailed, and every library can read this in the title's history."
        </p>
        <DialogButtons accept="Report it" on.cancel={@is_open = false}/>
      </form>
    </FormDialog>
  }
}
