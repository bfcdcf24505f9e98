// The offer to undo a library's last load, and then what came of it.
import icons { Icon }
import locale
import extra/data_table
import widgets/dialog
import ../../src/undo { LeftAlone, Offer, Reason, Report }
import ./tables { TitledTable, filter_options }

table reason_label(reason: Reason) -> Str {
  :changed   => "Your library has answered it again since"
  :renamed   => "It has been renamed since"
  :bound     => "Your set is bound, so your promise still counts. If you don't hold it, report the set missing on the title's page"
  :missing   => "Your set has been reported missing"
  :discarded => "Your set has been discarded"
}

pub view UndoLoad(offer: Offer?) {
  var report: Report? = none

  fn undo(load: Offer) {
    is_sure = await dialog.confirm(
      "Undo the last load?",
      detail: "{summary(load)} Each goes back to what your library had said before, unless it has changed since or the title can't do without your promise. This can't be redone.",
      accept: "Undo it",
      is_destructive: true,
    )

    if not is_sure { return }
    @report = none
    @report = await Server.undo.last_load(load.load_id)
  }

  if offer is some(load) {
    <div class="row last-load">
      <span class="muted">{summary(load)}</span>
      <button class="small" on.click={await undo(load)}>
        <Icon name={icons.undo_2}/>"Undo last load"
      </button>
    </div>
  }
  if @report is some(done) {
    <UndoReport report={done}/>
  }
}

fn summary(load: Offer) -> Text {
  "{load.person} saved the last load on {locale.date_time(load.at)}. It answered {titles(load.titles)}."
}

fn titles(count: Int) -> Text { count.with_noun("title", "titles") }

view UndoReport(report: Report) {
  live reasons = filter_options(Reason.all, reason_label)

  <p
    class="alert verdict {if report.left_alone.is_empty() { "success" } else { "warning" }}"
    role="status"
  >
    "The load is undone, and {titles(report.went_back)} went back."
  </p>
  <TitledTable
    heading="Titles that did not go back"
    advice="The undo left these as they are. This list goes when you leave this screen."
    rows={report.left_alone}
    id_of={title_id}
    columns={[
      data_table.column("title", "Title", cell_class: "wrap"),
      data_table.column("reason", "Reason", options: @reasons, cell_class: "wrap"),
    ]}
  />
}

fn title_id(title: LeftAlone) -> Text { title.id }
