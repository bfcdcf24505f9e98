// How many titles a year has covered.
import ../../src/coverage { Status }
import ../../src/overview { Outcome }
import ./words { meters, status_label, status_tone }

const best_first: List<Status> = [:covered, :short, :no_keeper]

fn count(outcome: Outcome, status: Status) -> Int {
  match status {
    :covered => outcome.covered
    :short => outcome.short
    :no_keeper => outcome.no_keeper
  }
}

pub view CoverageBar(outcome: Outcome) {
  <div class="coverage">
    <Bar outcome={outcome}/>
    <div class="row legend">
      for status in best_first key status {
        <a class="status {status_tone(status)}" href="/titles?filter=coverage.status:{status.name}">
          "{status_label(status)}: {count(outcome, status)}"
        </a>
      }
    </div>
  </div>
}

view Bar(outcome: Outcome) {
  <div class="bar" aria-hidden="true">
    for status in best_first if count(outcome, status) > 0 key status {
      <i class="part-{status.name}" style.flex-grow="{count(outcome, status)}"></i>
    }
  </div>
}

pub view EarlierYears(outcomes: [Outcome]) {
  <section>
    <h2>"How earlier years ended"</h2>
    <ul class="list earlier">
      for outcome in outcomes key outcome.year {
        <li>
          <b>"{outcome.year}"</b>
          <div>
            <Bar outcome={outcome}/>
            <small>
              "{outcome.covered} covered, {outcome.short} short, {outcome.no_keeper} with no keeper, {meters(outcome.freed)} freed"
            </small>
          </div>
        </li>
      }
    </ul>
  </section>
}
