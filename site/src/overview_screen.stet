// The first screen.
import ../../src/account
import ../../src/years
import ./shell { Shell }
import ./year_forms { DueDate, YearButtons }

view OverviewScreen() at "/" in Shell {
  live me = await Server.account.me()
  live current = await Server.years.current()

  <header>
    if @current is some(open) {
      <hgroup><h1>"The {open.year} questionnaire"</h1><p><DueDate due={open.due}/></p></hgroup>
    } else {
      <h1>"Welcome, {@me.name}"</h1>
    }
    if @me.is_coordinator { <YearButtons current={@current}/> }
  </header>
}
