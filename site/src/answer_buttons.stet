// The three answers that a library can give about one title.
import calls
import icons { Icon }
import ../../src/answers { Question, Row }
import ../../src/holdings { Choice }
import ./words { choice_label }

pub view AnswerButtons(row: Row) {
  live questions: List<Question> = [row.question]
  live decision = calls.deciding_on(@questions)

  <div class="two-lines answer">
    if row.position is :discarded {
      <span class="badge">"Discarded"</span>
    } else {
      <div class="segmented" role="group" aria-label="Our answer for {row.question.title}">
        for choice in Choice.all key choice {
          <button
            class="small choice-{choice.name}"
            aria-label="{choice_label(choice)} {row.question.title}"
            aria-pressed={row.question.choice == choice}
            disabled={row.is_bound and choice != :keep}
            on.click={await Server.answers.give(@decision.seen, choice)}
          >
            {choice_label(choice)}
          </button>
        }
      </div>
    }
    if row.is_bound {
      <small>
        <Icon name={icons.lock}/>
        if row.earlier is some(earlier) {
          " A discard relies on your {earlier.year} promise"
        } else {
          " A discard relies on your promise"
        }
      </small>
    } else if row.earlier is some(earlier) {
      <small>"In {earlier.year} you said: {choice_label(earlier.choice)}"</small>
    }
  </div>
}
