// What the server saves, and the rules that it follows. Rows are held in memory, and each change is
// synced to a log on disk before the reply is sent.
import json { Json }
import time
import unicode
import server/members
import server/private_rows { Private }
import server/saved_state
import server/store
import ./changes { all_holdings, all_renamed, all_unrenamed }
import ./holdings { Choice, Holding, Replacement, Round }
import ./journal { Journal, JournalIndexes, Meters, Terms }
import ./roles { Role }
import ./safeguards

// A form shows the message that follows each `where`.
pub type UserName = Text
  where not it.is_blank() and it.char_count() <= 100, "Enter a name of up to 100 characters."

pub type LibraryName = Text
  where not it.is_blank() and it.char_count() <= 80, "Enter a name of up to 80 characters."

pub type Remark = Text
  where not it.is_blank() and it.char_count() <= 500, "Write a few words, in up to 500 characters."

pub data Library { name: LibraryName }
pub data LibraryIndexes { name: store.Index<Text> }

pub LibraryIndexes is store.Indexes<Text, Library> {
  fn add_keys(edit self, _id: Text, library: Library) {
    @name.add_unique(unicode.name_key(library.name))
  }
}

// Who marked a library as having left, and when.
pub data Departure { user_id: Text, at: Moment }

pub data Questionnaire { year: Int, due: time.Date }

// How many titles had each status when a year closed, and the length of that year's discards.
pub data Outcome {
  year: Int,
  covered: Int = 0,
  short: Int = 0,
  no_keeper: Int = 0,
  freed: Meters = 0,
}

pub Outcome is Json  // The page is sent all of it.

// `keepers` has the names of the libraries that a discard relied on, as they were then. Only
// earlier releases saved `listed`, which `set_terms` has replaced. `undid_load` has the answer
// that's left for that year, if any.
pub type Change =
  | listed(title: Text, minimum: Int)
  | answered(choice: Choice, year: Int)
  | discarded(keepers: List<Text>)
  | noted(text: Remark)
  | set_terms(was: Terms?, now: Terms)
  | reported_missing(reason: Remark)
  | found(year: Int)
  | undid_load(choice: Choice?, year: Int)

pub data Event { at: Moment, user_id: Text, library_id: Text?, change: Change }

// `labels` has the entries that give a title its name and ISSN, or change them.
pub data EventIndexes { notes: store.Index<Text>, labels: store.Index<Text> }

pub EventIndexes is store.Indexes<(Text, Text), Event> {
  fn add_keys(edit self, key: (Text, Text), event: Event) {
    if event.change is :noted(_) { @notes.add(key.0) }
    is_label = match event.change {
      :set_terms(some(was), now) => was.title != now.title or was.issn != now.issn
      :set_terms(none, _) | :listed(_, _) => true
      else => false
    }

    if is_label { @labels.add(key.0) }
  }
}

// The coordinator's request that a library keep a title. `declined` is the library's reason. The
// last three fields together give its stage, and only request_stages.stet changes them.
pub data Request {
  year: Int,
  declined: Remark? = none,
  was_granted: Bool = false,
  just_withdrawn: Bool = false,
}

// What it takes to undo a load. `replaced` is by title id. Entries in the history that sort after
// `id` came after the load.
pub data LastLoad {
  id: Text,
  user_id: Text,
  at: Moment,
  year: Int,
  replaced: Map<Text, Replacement>,
}

pub type State {
  // By user id. Show these to others, and not email addresses.
  pub names: store.Table<Text, UserName> = store.Table(),
  pub libraries: store.Table<Text, Library, store.InMemory, LibraryIndexes> = store.Table(),

  // By library id. A library's answers are left as they were, so that this can be undone. It's
  // not a table, since it's small and every change reads all of it.
  pub departures: Map<Text, Departure> = Map(),

  // The id of the library that each person answers for, by user id.
  pub placements: store.Table<Text, Text> = store.Table(),

  pub journals: store.Table<Text, Journal, store.InMemory, JournalIndexes> = store.Table(),

  // By journal and id.
  pub history: store.Table<(Text, Text), Event, store.InMemory, EventIndexes> = store.Table(),

  // The one that's open, and how each earlier year ended.
  pub questionnaire: Questionnaire? = none,
  pub outcomes: store.Table<Int, Outcome> = store.Table(),

  // By library and journal. Each is private, since a reason for declining may be a coming closure.
  pub requests: store.Table<(Text, Text), Private<Request>> = store.Table(),

  // By library id. A row stays until its load is undone or the library saves another.
  pub last_loads: store.Table<Text, LastLoad> = store.Table(),
}

pub State is store.Tables

// This is 0 until the first questionnaire opens, and no answer has that date.
pub fn State.year(self) -> Int { @questionnaire?.year else 0 }

pub fn State.round(self) -> Round {
  claim result.year == @year()
  claim every id: Text { result.departed.has(id) == @departures.has(id) }

  Round { year: @year(), departed: Set.of(@departures.keys()) }
}

pub fn State.library_name(self, id: Str) -> Text { @libraries.get(id)?.name else "" }

pub fn State.holding(self, journal_id: Str, library_id: Str) -> Holding? {
  claim result == @holding_on_file(journal_id, library_id)

  try @journals.read(journal_id, saved => saved.holdings.by_library.get(library_id).map(it => it))
}

// What claims use in place of `holding`.
pub spec fn State.holding_on_file(self, journal_id: Str, library_id: Str) -> Holding? {
  (try @journals.row(journal_id)).holdings.by_library.get(library_id)
}

pub fn State.note_count(self, journal_id: Str) -> Int {
  @history.count_by(it => it.notes, journal_id)
}

// Returns the user ids of a library's librarians.
pub fn State.placed_at(self, library_id: Str) -> List<Text> {
  @placements.all().keys().filter(user_id => @placements.get(user_id) == library_id)
}

pub fn State.has_answers_from(self, library_id: Str) -> Bool {
  @journals.all().values().any(row => row.holdings.by_library.has(library_id))
}

pub const database = saved_state.Database<State>.new()

// Users sign in with an email address that they've shown is theirs. Their session is in a cookie.
pub const store_options: saved_state.Options = saved_state.Options {
  members: members.Options {
    token_transport: :cookie,
    names: :confirmed_emails,
    top_role: Role.coordinator.rank(),  // so that one who leaves can be removed by another
  },
}

pub State is saved_state.Stored {
  keeps_members = true
  keeps_jobs = true
  staff_role = Role.coordinator.rank()

  // This runs after every change. If a rule is broken, nothing is saved. Each `proved require` has
  // the prover show that no mutation can break that rule, including any that's added later.
  fn rules(before: State, after: State, edit tx: saved_state.Tx) {
    is_coordinator = tx.role >= Role.coordinator.rank()
    (own_library, year, round) = (before.placements.get(tx.user_id), after.year(), after.round())

    // Two rules say which answers may change, and what a withdrawal has to leave. An undo has its
    // own pair, since it may bring back an earlier year's answer.
    if changes.is_undo(before, after, own_library) {
      true_undo = tx.keeps_rule(
        "an undo only puts back what its library's last load replaced, and records that",
        changes.undoes_truly(before, after, own_library),
      )
      proved require true_undo

      undo_leaves_enough = tx.keeps_rule(
        "after a discard, no undo leaves too few libraries committed",
        changes.undo_leaves_enough(before, after, own_library),
      )
      proved require undo_leaves_enough
    } else {
      own_answers = tx.keeps_rule(
        "only a library answers for itself, and for this year",
        all_unrenamed(before, after, (was, now) => {
          safeguards.speaks_for_itself(was, now, own_library, year)
        }),
      )
      proved require own_answers

      enough_left = tx.keeps_rule(
        "after a discard, no withdrawal goes below the minimum",
        all_holdings(before, after, (was, now) => safeguards.leaves_enough(was, now, round)),
      )
      proved require enough_left
    }

    // From here on, every change has the same rules.
    renamed = tx.keeps_rule(
      "a renaming outdates this year's answers, and changes no others",
      all_renamed(before, after, (was, now) => safeguards.outdates_this_year(was, now, year)),
    )
    proved require renamed

    still_member = tx.keeps_rule(
      "a library that has left doesn't answer, discard or report",
      changes.leaves_departed_alone(before, after, own_library),
    )
    proved require still_member

    true_loads = tx.keeps_rule(
      "a load is remembered as it was, and only by its own library",
      changes.remembers_truly(before, after, tx.user_id, tx.now),
    )
    proved require true_loads

    wished = tx.keeps_rule(
      "a discard follows this year's wish to discard",
      all_holdings(before, after, (was, now) => safeguards.discards_were_wished(was, now, year)),
    )
    proved require wished

    cleared = tx.keeps_rule(
      "a discard needs enough promises from this year",
      all_holdings(before, after, (was, now) => safeguards.discards_are_cleared(was, now, round)),
    )
    proved require cleared

    still_promised = tx.keeps_rule(
      "a missing set was promised, and is promised when it's found",
      all_holdings(before, after, (was, now) => safeguards.reports_hold_promises(was, now, year)),
    )
    proved require still_promised

    final = tx.keeps_rule(
      "a discard is final",
      all_holdings(before, after, (was, now) => safeguards.discards_are_final(was, now)),
    )
    proved require final

    in_order = tx.keeps_rule("an earlier year is never reopened", year >= before.year())
    proved require in_order

    membership = tx.keeps_rule(
      "only a coordinator lists libraries, marks them as having left and places people",
      is_coordinator or changes.keeps_members(before, after),
    )
    proved require membership

    true_marks = tx.keeps_rule(
      "a departure says who marked it, and when",
      changes.signs_departures(before, after, tx.user_id, tx.now),
    )
    proved require true_marks

    terms = tx.keeps_rule(
      "only a coordinator lists titles, sets minimums and opens a year",
      is_coordinator or changes.keeps_terms(before, after),
    )
    proved require terms

    unaltered =
      tx.keeps_rule("a title's history is never rewritten", changes.keeps_history(before, after))
    proved require unaltered

    signed = tx.keeps_rule(
      "nothing enters a history in someone else's name, or at another time",
      changes.is_signed_by(before, after, tx.user_id, tx.now),
    )
    proved require signed

    truthful =
      tx.keeps_rule("an entry says what was really done", changes.is_truthful(before, after))
    proved require truthful

    recorded =
      tx.keeps_rule("each change to a title is in its history", changes.is_recorded(before, after))
    proved require recorded

    own_name = tx.keeps_rule(
      "only a coordinator sets someone else's name",
      is_coordinator or after.names.all_changes(before.names, (id, _, _) => id == tx.user_id),
    )
    proved require own_name

    own_replies = tx.keeps_rule(
      "only a coordinator asks, and only that library replies",
      is_coordinator or changes.only_replies_for(before, after, own_library),
    )
    proved require own_replies

    still_listed = tx.keeps_rule(
      "a library that has answered stays listed",
      changes.removes_only_unheard_libraries(before, after),
    )
    proved require still_listed
  }

  // A new release also runs this on all the rows that it starts with, as if each were being added.
  fn invariants(before: State, after: State, edit checks: saved_state.Checks) {
    stays_backed = all_holdings(before, after, (was, now) => {
      safeguards.backs_its_discards(now) or not safeguards.backs_its_discards(was)
    })

    backed = checks.keeps_rule("a discard keeps as many promises as it relied on", stays_backed)
    proved require backed
  }
}
