// A title's history, and the notes in it.
import locale
import ../../src/history { Entry }
import ../../src/journal { Terms }
import ./words { meters }

const shown_at_first = 8

pub view HistoryList(entries: [Entry]) {
  var shows_all = false

  <ol class="list history">
    for i, entry in entries if @shows_all or i < shown_at_first {
      <li>
        <div>
          <span>{sentence(entry)}</span>
          <small>"{entry.person} · {locale.date_time(entry.at)}"</small>
        </div>
      </li>
    }
  </ol>
  if entries.size > shown_at_first and not @shows_all {
    <div><button class="link" on.click={@shows_all = true}>"Show all {entries.size}"</button></div>
  }
}

pub view NoteForm(id: Str) {
  <form
    key={id}
    on.submit={
      await Server.history.add_note(id, form)
      form.reset()
    }
  >
    <label>
      "A note for every library"
      <textarea name="note" placeholder="Our set lacks volumes 12 to 14." required></textarea>
      <small>"It stays on the record, and can't be edited."</small>
    </label>
    <button>"Add note"</button>
  </form>
}

fn sentence(entry: Entry) -> Text {
  library = entry.library else "The coordinator"
  match entry.change {
    :listed(title, minimum) => "Listed as “{title}”, needing {copies(minimum)}."
    :set_terms(none, now) => "Listed as {phrases(now).join(", ")}."
    :set_terms(some(was), now) => "Changed {locale.list(differences(was, now))}."
    :answered(:keep, year) => "{library} promised to keep it in {year}."
    :answered(:wish_to_discard, year) => "{library} wished to discard it in {year}."
    :answered(:not_held, year) => "{library} didn't hold it in {year}."
    :discarded(keepers) => "{library} discarded its set, relying on {locale.list(keepers)}."
    :reported_missing(reason) => "{library} reported its set missing: {reason}"
    :found(year) => "{library} found its set, and promised to keep it in {year}."
    :undid_load(some(choice), year) =>
      "{library} undid a load, so its answer for {year} is “{choice.label}” again."
    :undid_load(none, year) => "{library} undid a load, so it has no answer for {year}."
    :noted(text) => "{library}: {text}"
  }
}

fn copies(count: Int) -> Text { count.with_noun("copy", "copies") }

fn phrases(terms: Terms) -> List<Text> {
  issn: Text = if terms.issn is some(number) { "ISSN {number}" } else { "no ISSN" }
  ["“{terms.title}”", issn, "{meters(terms.length)} a set", "needing {copies(terms.minimum)}"]
}

fn differences(was: Terms, now: Terms) -> List<Text> {
  (before, after) = (phrases(was), phrases(now))
  var found = List<Text>()
  for i, phrase in before {
    if phrase != after[i] { found.push("from {phrase} to {after[i]}") }
  }

  found
}
