// The first screen: what's waiting for you, and which titles are in danger.
import icons { Icon }
import ../../src/account { Me }
import ../../src/overview { Chores, Overview }
import ../../src/people
import ../../src/requests
import ../../src/years
import ./outcomes { CoverageBar, EarlierYears }
import ./people_screen { is_waiting }
import ./request_list { RequestList }
import ./shell { Shell }
import ./title_parts { Spines, TitleLink }
import ./words { meters }
import ./year_forms { DueDate, YearButtons }

view OverviewScreen() at "/" in Shell {
  live me = await Server.account.me()
  live current = await Server.years.current()
  live summary = await Server.overview.consortium()
  live chores = await Server.overview.chores()
  live asked = await Server.requests.ours()

  <header>
    if @current is some(open) {
      <hgroup><h1>"The {open.year} questionnaire"</h1><p><DueDate due={open.due}/></p></hgroup>
    } else {
      <h1>"Welcome, {@me.name}"</h1>
    }
    if @me.is_coordinator { <YearButtons current={@current}/> }
  </header>
  if @me.has_left {
    <p class="alert warning verdict">
      "Your library has left the consortium. Its promises no longer count, and it can't answer, discard or report."
    </p>
  }
  if @me.is_coordinator { <Newcomers/> }
  if @current is none {
    <GettingStarted me={@me}/>
  } else {
    <ChoreLinks chores={@chores}/>
    if not @asked.is_empty() { <RequestList rows={@asked}/> }
    <Figures summary={@summary}/>
    <CoverageBar outcome={@summary.outcome}/>
    <Unwanted summary={@summary} may_ask={@me.is_coordinator}/>
    if not @summary.earlier.is_empty() { <EarlierYears outcomes={@summary.earlier}/> }
  }
}

view Newcomers() {
  live everyone = Server.people.list()
  live waiting = (@everyone else []).count(person => is_waiting(person))

  if @waiting > 0 {
    <p class="alert warning">
      <a href="/people">
        "{@waiting.with_noun("person is", "people are")} waiting to be placed at a library"
      </a>
    </p>
  }
}

view GettingStarted(me: Me) {
  if me.is_coordinator {
    <ol class="steps">
      <li><a href="/libraries">"List the libraries"</a>" in the consortium."</li>
      <li>
        <a href="/titles">"List the journals"</a>
        " that they share, and how many copies of each to preserve."
      </li>
      <li><a href="/people">"Invite a librarian"</a>" to answer for each library."</li>
      <li>"Open the questionnaire. You can still add to all three lists afterward."</li>
    </ol>
  } else {
    <p class="empty">"The coordinator hasn't opened the questionnaire yet."</p>
  }
}

view ChoreLinks(chores: Chores) {
  if chores.unanswered + chores.cleared > 0 {
    <div class="chores">
      if chores.unanswered > 0 {
        <a href="/questionnaire">
          <Icon name={icons.clipboard_list}/>
          <span>"Answer for {chores.unanswered.with_noun("title", "titles")}"</span>
          <Icon name={icons.arrow_right}/>
        </a>
      }
      if chores.cleared > 0 {
        <a href="/discards">
          <Icon name={icons.archive_x}/>
          <span>"{chores.cleared.with_noun("discard is", "discards are")} ready to confirm"</span>
          <Icon name={icons.arrow_right}/>
        </a>
      }
    </div>
  }
}

view Figures(summary: Overview) {
  live outcome = summary.outcome

  <dl class="stats">
    <div>
      <dt>"Titles covered"</dt>
      <dd>"{@outcome.covered} of {@outcome.covered + @outcome.short + @outcome.no_keeper}"</dd>
    </div>
    <div><dt>"Libraries finished"</dt><dd>"{summary.finished} of {summary.libraries}"</dd></div>
    <div><dt>"Shelf freed in {@outcome.year}"</dt><dd>{meters(@outcome.freed)}</dd></div>
  </dl>
}

view Unwanted(summary: Overview, may_ask: Bool) {
  <section>
    <header>
      <hgroup>
        <h2>"Everyone assumes someone else is keeping these"</h2>
        <p>"Libraries wish to discard them, and not one has promised a copy."</p>
      </hgroup>
      if may_ask {
        <a class="button primary" href="/shortfalls">"See whom to ask"</a>
      }
    </header>
    if summary.unwanted.is_empty() { <p class="empty">"No title is in that position."</p> }
    <ul class="unwanted">
      for row in summary.unwanted {
        <li class="card">
          <TitleLink
            id={row.id}
            title={row.title}
            detail="{row.coverage.wishing} would discard it · {row.coverage.silent} yet to answer"
          />
          <Spines promised={row.coverage.promised} minimum={row.coverage.minimum}/>
        </li>
      }
    </ul>
    if summary.unwanted_count > summary.unwanted.size {
      <p>
        "And {summary.unwanted_count - summary.unwanted.size} more. "
        <a href="/titles?filter=coverage.status:no_keeper&sort=-coverage.wishing">
          "See every title with no keeper"
        </a>
      </p>
    }
  </section>
}
