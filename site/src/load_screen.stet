// Where a librarian loads a spreadsheet of answers, previews it and saves it.
import calls
import router
import widgets/toasts
import ../../src/holdings { Choice }
import ../../src/loads { Load, Preview }
import ./downloads { WorksheetButton }
import ./load_preview { PreviewFigures, PreviewLists }
import ./sheet_chooser { SheetChooser, read_sheet }
import ./shell { Shell }

data ChosenFile { name: Text, sheet: Text }

view LoadScreen() at "/questionnaire/load" in Shell {
  var chosen: ChosenFile? = none
  var problem = ""
  var is_saving = false

  action choose(file: File) {
    skip if running

    (@chosen, @problem) = (none, "")
    sheet = await read_sheet(file, :answers) catch refusal {
      @problem = refusal.message
      return
    }

    @chosen = ChosenFile { name: Files.name(file), sheet }
  }

  <title>"Load a spreadsheet"</title>
  <header>
    <hgroup>
      <h1>"Load a spreadsheet"</h1>
      <p>"You'll see a preview, and nothing changes until you save it."</p>
    </hgroup>
    <WorksheetButton/>
  </header>
  <p>
    "Fill in the worksheet, or use your catalog's export, and save it as CSV. It needs a Title or an ISSN column. An Answer column may say Keep, Wish to discard or Don't hold, or be left blank."
  </p>
  <SheetChooser
    is_busy={choose.running or @is_saving}
    on.file={choose(value)}
    on.refuse={(@chosen, @problem) = (none, value)}
  />
  if not @problem.is_empty() {
    <p class="alert danger verdict" role="alert">{@problem}</p>
  }
  if @chosen is some(file) { <LoadForm file={file} is_saving={edit @is_saving}/> }
}

// This starts over for each file, so no pick or tick carries over from the last.
view LoadForm(file: ChosenFile, edit is_saving: Bool) {
  var needs_pick = false
  var picked: Choice? = none
  var answers_the_rest = false
  var refused_saves = 0
  var problem = ""

  // The preview isn't a live query, since it mustn't change while it's being read.
  var shown: (Load, Preview)? = none

  task fetch_preview {
    restart on @picked, @answers_the_rest, @refused_saves

    (@shown, @problem) = (none, "")
    load = Load { sheet: file.sheet, picked: @picked, answers_the_rest: @answers_the_rest }
    preview = await Server.loads.preview(load) catch refusal {
      if refusal.code == "pick_an_answer" { @needs_pick = true } else { @problem = refusal.message }
      return
    }

    @shown = (load, preview)
  }

  fn save(load: Load, preview: Preview) {
    count = preview.plan.answers.size
    @is_saving = true
    on_exit(() => { @is_saving = false })

    // allow(unchecked-edit): No refresh changes the preview.
    await Server.loads.save(load, calls.Seen.of(preview.plan)) catch refusal {
      if refusal.code != "changed_elsewhere" { fail refusal }
      @refused_saves += 1
      return
    }

    toasts.show("Answered for {count.with_noun("title", "titles")}.", kind: :success)
    router.push("/questionnaire")
  }

  <section class="stack" data-never-store="">
    <h2>{file.name}</h2>
    if @needs_pick {
      <fieldset>
        <legend>"This sheet has no Answer column. What's your answer for its titles?"</legend>
        for choice in Choice.all key choice {
          <label>
            <input
              type="radio"
              name="picked"
              checked={@picked == choice}
              on.change={@picked = choice}
            />
            {choice.label}
          </label>
        }
        <small>"It only fills titles that you haven't answered this year."</small>
      </fieldset>
    }
    <label>
      <input type="checkbox" checked={edit @answers_the_rest}/>
      "Answer “Don't hold” for the unanswered titles that aren't in this sheet"
    </label>
  </section>
  if not @problem.is_empty() {
    <p class="alert danger verdict" role="alert">{@problem}</p>
  } else if @shown is some((load, preview)) {
    count = preview.plan.answers.size
    <section class="stack">
      <h2>"Preview of your answers for {preview.plan.year}"</h2>
      if @refused_saves > 0 {
        <p class="alert warning verdict" role="alert">
          "Nothing was saved, because something changed after your last preview. Check this new one."
        </p>
      }
      if count == 0 {
        <p class="empty">"There's nothing to save."</p>
      } else {
        <PreviewFigures answers={preview.plan.answers}/>
      }
    </section>
    <PreviewLists preview={preview}/>

    // This comes last, so that nobody saves without passing the lists.
    if count > 0 {
      <section>
        <button class="primary" on.click={await save(load, preview)}>
          "Save {count.with_noun("answer", "answers")}"
        </button>
      </section>
    }
  } else if not @needs_pick or @picked is not none {
    <p class="muted" role="status">"Preparing the preview…"</p>
  }
}
