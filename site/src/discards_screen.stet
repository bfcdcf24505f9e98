// The sets that a library wishes to discard, and which of them it may.
import calls
import locale
import extra/data_table { DataTable }
import widgets/dialog
import widgets/tabs
import widgets/toasts
import ../../src/discards { Discard, Stage }
import ./shell { Shell }
import ./title_parts { Spines, TitleLink }
import ./words { meters }

table stage_label(stage: Stage) -> Str {
  :cleared   => "Ready"
  :waiting   => "Waiting"
  :discarded => "Discarded"
}

table stage_advice(stage: Stage) -> Str {
  :cleared   => "Enough others are keeping these. Confirm each one before it leaves the shelf."
  :waiting   => "Too few others have promised to keep these, so leave them on the shelf."
  :discarded => "You've confirmed these, so they can leave the shelf."
}

const most_named = 5

view DiscardsScreen(edit stage: Stage = :cleared) at "/discards" in Shell {
  live all = await Server.discards.list()
  live shown = @all.filter(row => row.stage == @stage)
  live columns = [
    data_table.column("question.title", "Title", cell_class: "wrap"),
    data_table.column("question.issn", "ISSN"),
    data_table.column("question.length", "Length"),
    data_table.column("promises", "Promises", has_data: false),
    data_table.column("is_at_risk", "Hold on to it", hidden: true, searchable: false),
    data_table.actions_column("Confirm", width: 150),
  ]
  live table = data_table.table(
    @shown,
    row => row.question.journal_id,
    @columns,
    default_sort: if @shown.any(row => row.is_at_risk) {
      "-is_at_risk,question.title"
    } else {
      "question.title"
    },
  )

  <title>"Our discards"</title>
  <header>
    <hgroup>
      <h1>"Our discards"</h1>
      <p>"A set may go once enough other libraries have promised to keep theirs."</p>
    </hgroup>
  </header>
  if @all.any(row => row.is_at_risk) {
    <HoldOnWarning at_risk={@all.filter(row => row.is_at_risk)}/>
  }
  <dl class="stats">
    for each_stage in Stage.all key each_stage {
      <div>
        <dt>{stage_label(each_stage)}</dt>
        <dd>
          {meters(@all.filter(row => row.stage == each_stage).sum(row => row.question.length))}
        </dd>
      </div>
    }
  </dl>
  <tabs.Tabs
    id="stages"
    aria-label="Stage"
    items={Stage.all}
    selected={@stage}
    on.select={@stage = value}
  >
    view label(tab) { "{stage_label(tab)} ({@all.count(row => row.stage == tab)})" }
  </tabs.Tabs>
  <tabs.Panel id="stages" class="stack">
    if @shown.is_empty() {
      <p class="empty">"No set is at this stage."</p>
    } else {
      if @shown.any(row => row.is_at_risk) {
        <p>"You've confirmed these, but keep any that's marked “Hold on to it” on the shelf."</p>
      } else {
        <p>{stage_advice(@stage)}</p>
      }
      <DataTable table={@table} label="Discards">
        view cell(row, field) {
          match field {
            "question.title" => <TitleLink
              id={row.question.journal_id}
              title={row.question.title}
              detail={kept_by(row) + note_warning(row)}
            />
            "question.issn" => "{row.question.issn else ""}"
            "question.length" => "{meters(row.question.length)}"
            "promises" => <Spines promised={row.keepers.size} minimum={row.minimum}/>
            else => if row.stage is :cleared {
              <ConfirmButton discard={row}/>
            } else if row.is_at_risk {
              <span class="badge danger">"Hold on to it"</span>
            }
          }
        }
      </DataTable>
    }
  </tabs.Panel>
}

// This is above the tabs, since the screen doesn't open on the confirmed discards.
view HoldOnWarning(at_risk: List<Discard>) {
  live named = at_risk[..min(most_named, at_risk.size)].map(row => copy row.question.title)
  live others: List<Text> = if at_risk.size > most_named {
    ["{at_risk.size - most_named} more"]
  } else {
    []
  }

  live them = if at_risk.size == 1 { "it" } else { "them" }

  <p class="alert danger verdict" role="alert">
    <span>
      <b>
        "Hold on to {locale.list(@named + @others)} if you still have {@them}, and tell the coordinator."
      </b>
      " Fewer libraries are now keeping {@them} than you relied on. A confirmed discard stays final."
    </span>
  </p>
}

fn kept_by(discard: Discard) -> Text {
  if discard.keepers.is_empty() { return "Nobody has promised this year" }
  "Kept by {locale.list(discard.keepers)}"
}

// A note may say that a promised set is incomplete.
fn note_warning(discard: Discard) -> Text {
  if discard.notes == 0 {
    ""
  } else {
    ". This title has {discard.notes.with_noun("note", "notes")} to read"
  }
}

view ConfirmButton(discard: Discard) {
  live decision = calls.deciding_on(discard)

  fn confirm() {
    title = copy discard.question.title
    is_sure = await dialog.confirm(
      "Discard your set of {title}?",
      detail: "{kept_by(discard)}{note_warning(discard)}. Your discard will rely on those promises, and this can't be undone.",
      accept: "Discard our set",
      is_destructive: true,
    )
    if not is_sure { return }

    await Server.discards.confirm(@decision.seen)
    toasts.show("{title} can leave the shelf.", kind: :success)
  }

  <button
    class="small"
    aria-label="Confirm discard of {discard.question.title}"
    on.click={await confirm()}
  >
    "Confirm discard"
  </button>
}
