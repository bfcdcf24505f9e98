// Opening a year's questionnaire, and its due date.
import editing { Draft }
import locale
import time
import ../../src/years { Questionnaire }
import ./layout { DialogButtons, Field, FormDialog }

pub view DueDate(due: time.Date) {
  var today = locale.local_date(Clock.now())

  if @today is some(today) and today > due {
    <span class="warning">"Answers were due {locale.date(due)}. Late ones still count."</span>
  } else {
    <span>"Answers are due {locale.date(due)}"</span>
  }
}

pub view YearButtons(current: Questionnaire?) {
  var is_opening = false
  var is_moving = false

  if current is some(open) {
    <button class="ghost" on.click={@is_moving = true}>"Change due date"</button>
    <button on.click={@is_opening = true}>"Open next year"</button>
    if @is_moving {
      <DueDialog current={open} on.close={@is_moving = false}/>
    }
  } else {
    <button class="primary" on.click={@is_opening = true}>"Open the questionnaire"</button>
  }
  if @is_opening {
    <OpenDialog closing={current?.year} on.close={@is_opening = false}/>
  }
}

view OpenDialog(closing: Int?, on.close) {
  // This mustn't follow `closing`. If a colleague opens this year first, it would turn into the
  // next, and close theirs for good.
  var offered = max(Int(time.date(Clock.now()).year), (closing else 0) + 1)

  <FormDialog heading="Open a questionnaire" on.close={on.close()}>
    // allow(unchecked-edit): The year is only a suggestion, and the server refuses an open one.
    <form
      on.submit={
        await Server.years.open(form)
        on.close()
      }
    >
      if closing is some(year) {
        <p class="alert warning">
          "This closes {year} for good. Every library has to answer again, and no discard is cleared until enough promises are renewed. Promises that a discard relies on stay binding."
        </p>
      }
      <Field label="Year" name="year" inputmode="numeric" value="{@offered}" required/>
      <Field label="Answers are due" name="due" type="date" required/>
      <DialogButtons accept="Open it" on.cancel={on.close()}/>
    </form>
  </FormDialog>
}

view DueDialog(current: Questionnaire, on.close) {
  var draft = Draft.of(current.due)

  <FormDialog heading="The due date for {current.year}" on.close={on.close()}>
    <form
      edits={edit @draft}
      key={current.year}
      on.submit={
        await Server.years.set_due(current.year, form)
        on.close()
      }
    >
      <Field label="Answers are due" type="date" value={edit @draft} required/>
      <DialogButtons accept="Save" on.cancel={on.close()}/>
    </form>
  </FormDialog>
}
