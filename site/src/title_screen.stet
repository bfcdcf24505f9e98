// One title, and where each library stands on it.
import ../../src/account
import ../../src/answers
import ../../src/catalog
import ../../src/coverage { Coverage }
import ../../src/history
import ../../src/titles
import ./answer_buttons { AnswerButtons, ReportButton }
import ./history_list { HistoryList, NoteForm }
import ./shelf { Shelf }
import ./shell { Shell }
import ./title_forms { TitleButtons }
import ./words { meters, status_tone }

view TitleScreen(id: Text) at "/titles/{id}" in Shell {
  live me = await Server.account.me()
  live listing = await Server.catalog.listing(id)
  live standing = await Server.titles.standing(id)
  live ours = await Server.answers.one(id)
  live entries = await Server.history.of_title(id)
  live details = @listing.details

  <title>{@details.title}</title>
  <header>
    <hgroup>
      <h1>{@details.title}</h1>
      <p>
        if @details.issn is some(issn) { "ISSN {issn} · " }
        "{meters(@details.length)} a set · {@details.minimum.with_noun("copy", "copies")} to preserve"
      </p>
    </hgroup>
    if @me.is_coordinator {
      <TitleButtons listing={@listing} has_discard={@standing.has_discard}/>
    }
  </header>
  <p class="alert verdict {status_tone(@standing.coverage.status)}">
    {verdict(@standing.coverage)}
  </p>
  <Shelf stances={@standing.stances}/>
  if @ours is some(row) {
    <div class="card our-answer">
      <h2>"Our answer"</h2>
      <AnswerButtons row={row}/>
      if row.position is :wishes_to_discard and row.coverage.status is :covered {
        <a href="/discards">"Confirm it in Our discards"</a>
      }
      <ReportButton row={row}/>
    </div>
  }
  <div class="columns">
    <section class="notes">
      <h2>"Notes"</h2>
      <HistoryList entries={@entries.filter(entry => entry.change is :noted(_))}/>
      <NoteForm id={id}/>
    </section>
    <section>
      <h2>"History"</h2>
      <HistoryList entries={@entries.filter(entry => entry.change is not :noted(_))}/>
    </section>
  </div>
}

fn verdict(coverage: Coverage) -> Text {
  Coverage { minimum, promised, held_over, wishing, silent, status } = coverage
  if status is :covered {
    return "Enough copies are promised. Other libraries can confirm their discards."
  }

  needed = (minimum - promised).with_noun("more promise", "more promises")
  opening = if status is :no_keeper { "Nobody has promised to keep this. " } else { "" }
  most = promised + held_over + wishing + silent
  closing: Text = match most {
    0 => " No library holds it."
    _ if most < minimum => " At most {most.with_noun("set is", "sets are")} left in the consortium."
    else => ""
  }

  "{opening}It needs {needed} before any set can go.{closing}"
}
