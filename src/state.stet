// What the server saves, and the rules that it follows. Rows are held in memory, and each change is
// synced to a log on disk before the reply is sent.
import json { Json }
import time
import unicode
import server/members
import server/private_rows { Private }
import server/saved_state
import server/store
import ./holdings { Choice, Holdings }
import ./journal { Journal, JournalIndexes, Meters }
import ./roles { Role }
import ./safeguards

// A form shows the message that follows each `where`.
pub type UserName = Text
  where not it.is_blank() and it.char_count() <= 100, "Enter a name of up to 100 characters."

pub type LibraryName = Text
  where not it.is_blank() and it.char_count() <= 80, "Enter a name of up to 80 characters."

pub type Remark = Text
  where not it.is_blank() and it.char_count() <= 500, "Write a few words, in up to 500 characters."

pub data Library { name: LibraryName }
pub data LibraryIndexes { name: store.Index<Text> }

pub LibraryIndexes is store.Indexes<Text, Library> {
  fn add_keys(edit self, _id: Text, library: Library) {
    @name.add_unique(unicode.name_key(library.name))
  }
}

pub data Questionnaire { year: Int, due: time.Date }

// How many titles had each status when a year closed, and the length of that year's discards.
pub data Outcome {
  year: Int,
  covered: Int = 0,
  short: Int = 0,
  no_keeper: Int = 0,
  freed: Meters = 0,
}

pub Outcome is Json  // The page is sent all of it.

// `keepers` has the names of the libraries that a discard relied on, as they were then.
pub type Change =
  | listed(title: Text, minimum: Int)
  | answered(choice: Choice, year: Int)
  | discarded(keepers: List<Text>)
  | noted(text: Remark)

pub data Event { at: Moment, user_id: Text, library_id: Text?, change: Change }

pub data EventIndexes { notes: store.Index<Text> }

pub EventIndexes is store.Indexes<(Text, Text), Event> {
  fn add_keys(edit self, key: (Text, Text), event: Event) {
    if event.change is :noted(_) { @notes.add(key.0) }
  }
}

// The coordinator's request that a library keep a title. `declined` is the library's reason.
pub data Request { year: Int, declined: Remark? = none }

pub type State {
  // By user id. Show these to others, and not email addresses.
  pub names: store.Table<Text, UserName> = store.Table(),
  pub libraries: store.Table<Text, Library, store.InMemory, LibraryIndexes> = store.Table(),

  // The id of the library that each person answers for, by user id.
  pub placements: store.Table<Text, Text> = store.Table(),

  pub journals: store.Table<Text, Journal, store.InMemory, JournalIndexes> = store.Table(),
  // by journal and id
  pub history: store.Table<(Text, Text), Event, store.InMemory, EventIndexes> = store.Table(),
  pub questionnaire: Questionnaire? = none,                 // the one that's open
  pub outcomes: store.Table<Int, Outcome> = store.Table(),  // by year

  // By library and journal. Each is private to that library, whose reason may be a closure or a
  // cut.
  pub requests: store.Table<(Text, Text), Private<Request>> = store.Table(),
}

pub State is store.Tables

// This is 0 until the first questionnaire opens, and no answer has that date.
pub fn State.year(self) -> Int { @questionnaire?.year else 0 }

pub fn State.library_name(self, id: Str) -> Text { @libraries.get(id)?.name else "" }

// Returns the user ids of a library's librarians.
pub fn State.placed_at(self, library_id: Str) -> List<Text> {
  @placements.all().keys().filter(user_id => @placements.get(user_id) == library_id)
}

pub fn State.has_answers_from(self, library_id: Str) -> Bool {
  @journals.all().values().any(row => row.holdings.by_library.has(library_id))
}

pub const database = saved_state.Database<State>.new()

// Users sign in with an email address that they've shown is theirs. Their session is in a cookie.
pub const store_options: saved_state.Options = saved_state.Options {
  members: members.Options {
    token_transport: :cookie,
    names: :confirmed_emails,
    top_role: Role.coordinator.rank(),  // so that one who leaves can be removed by another
  },
}

pub State is saved_state.Stored {
  keeps_members = true
  keeps_jobs = true
  staff_role = Role.coordinator.rank()

  // This runs after every change. If a rule is broken, nothing is saved. Each `proved require` has
  // the prover show that no mutation can break that rule, including any that's added later.
  fn rules(before: State, after: State, edit tx: saved_state.Tx) {
    State { names, libraries, placements, journals, history, questionnaire, outcomes, requests } =
      after
    is_coordinator = tx.role >= Role.coordinator.rank()

    only_own_name = names.all_changes(before.names, (member_id, _, _) => member_id == tx.user_id)
    tx.guard_rule("only a coordinator sets someone else's name", only_own_name or is_coordinator)

    same_members = libraries.all_changes(before.libraries, (_, _, _) => false)
      and placements.all_changes(before.placements, (_, _, _) => false)
    kept_members = tx.keeps_rule(
      "only a coordinator lists libraries and places people",
      same_members or is_coordinator,
    )
    proved require kept_members

    same_terms = questionnaire == before.questionnaire
      and outcomes.all_changes(before.outcomes, (_, _, _) => false)
      and journals.all_changes(before.journals, (_, was, now) => has_same_terms(was, now))
    kept_terms = tx.keeps_rule(
      "only a coordinator lists titles, sets minimums and opens a year",
      same_terms or is_coordinator,
    )
    proved require kept_terms

    year = after.year()
    kept_order = tx.keeps_rule("an earlier year is never reopened", year >= before.year())
    proved require kept_order

    own_library = before.placements.get(tx.user_id)
    own_answers = journals.all_changes(before.journals, (_, was, now) => {
      listed = now else return true  // Removing a title takes its answers with it.
      safeguards.speaks_for_itself(holdings_of(was), listed.holdings, own_library, year)
    })

    kept_own_answers =
      tx.keeps_rule("only a library answers for itself, and for this year", own_answers)
    proved require kept_own_answers

    cleared =
      all_holdings(before, after, (was, now) => safeguards.discards_are_cleared(was, now, year))
    kept_cleared = tx.keeps_rule("a discard needs enough promises from this year", cleared)
    proved require kept_cleared

    enough_left =
      all_holdings(before, after, (was, now) => safeguards.withdrawals_leave_enough(was, now, year))
    kept_enough_left =
      tx.keeps_rule("after a discard, no withdrawal goes below the minimum", enough_left)
    proved require kept_enough_left

    final = all_holdings(before, after, (was, now) => safeguards.discards_are_final(was, now))
    kept_final = tx.keeps_rule("a discard is final", final)
    proved require kept_final

    stays_listed = libraries.all_changes(
      before.libraries,
      (id, _, now) => now is not none or not after.has_answers_from(id),
    )
    tx.guard_rule("a library that has answered stays listed", stays_listed)

    is_recorded = journals.all_changes(before.journals, (id, _, now) => {
      now is none or history.count_under(id) > before.history.count_under(id)
    })

    tx.guard_rule("each change to a title is in its history", is_recorded)

    is_fixed =
      history.all_changes(before.history, (key, was, _) => was is none or not journals.has(key.0))
    tx.guard_rule("a title's history is never rewritten", is_fixed)

    is_signed =
      history.all_new_values(before.history, event => event.user_id, id => id == tx.user_id)
    tx.guard_rule("nothing enters a history in someone else's name", is_signed)

    only_replies = requests.all_changes(before.requests, (key, was, now) => {
      own_library == key.0 and was is not none and now is not none
    })

    tx.guard_rule(
      "only a coordinator asks, and only that library replies",
      only_replies or is_coordinator,
    )
  }

  // A new release also runs this on all the rows that it starts with, as if each were being added.
  fn invariants(before: State, after: State, edit checks: saved_state.Checks) {
    backed = all_holdings(before, after, (was, now) => {
      safeguards.backs_its_discards(now) or not safeguards.backs_its_discards(was)
    })

    kept_backed = checks.keeps_rule("a discard keeps as many promises as it relied on", backed)
    proved require kept_backed
  }
}

fn has_same_terms(old_journal: Journal?, new_journal: Journal?) -> Bool {
  (some(was), some(now)) = (old_journal, new_journal) else return false
  (was.title, was.issn, was.length, was.holdings.minimum)
    == (now.title, now.issn, now.length, now.holdings.minimum)
}

// Tests each journal that has changed.
fn all_holdings(before: State, after: State, rule: fn(Holdings, Holdings) -> Bool) -> Bool {
  after.journals.all_changes(
    before.journals,
    (_, was, now) => rule(holdings_of(was), holdings_of(now)),
  )
}

// A journal that isn't listed yet, or any longer, has no answers.
fn holdings_of(row: Journal?) -> Holdings { row?.holdings else Holdings { minimum: 1 } }
