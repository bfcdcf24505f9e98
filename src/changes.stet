// The questions that `State.rules` asks about a change, given the State before and after it.
import server/store
import ../share/issn
import ./holdings { Holding, Holdings, Round }
import ./journal { Journal }
import ./naming
import ./safeguards
import ./state { Event, State }

// ## What's the coordinator's to change

pub fn keeps_members(before: State, after: State) -> Bool {
  after.libraries.all_changes(before.libraries, (_, _, _) => false)
    and after.departures == before.departures
    and after.placements.all_changes(before.placements, (_, _, _) => false)
}

pub fn signs_departures(before: State, after: State, user_id: Str, time: Moment) -> Bool {
  after.departures.all((id, mark) => match before.departures.get(id) {
    some(earlier) => mark == earlier
    none => mark.user_id == user_id and mark.at == time
  })
}

pub fn keeps_terms(before: State, after: State) -> Bool {
  after.questionnaire == before.questionnaire
    and after.outcomes.all_changes(before.outcomes, (_, _, _) => false)
    and after.journals.all_changes(before.journals, (_, was, now) => has_same_terms(was, now))
}

fn has_same_terms(old_journal: Journal?, new_journal: Journal?) -> Bool {
  (some(was), some(now)) = (old_journal, new_journal) else return false
  was.terms() == now.terms()
}

pub fn removes_only_unheard_libraries(before: State, after: State) -> Bool {
  after.libraries.all_changes(before.libraries, (id, _, now) => {
    now is not none or not after.has_answers_from(id)
  })
}

// No request is added or removed, and only this library's are edited.
pub fn only_replies_for(before: State, after: State, library_id: Text?) -> Bool {
  after.requests.all_changes(before.requests, (key, was, now) => {
    library_id == key.0 and was is not none and now is not none
  })
}

// ## Promises and discards

// Tests each journal that has changed.
pub fn all_holdings(before: State, after: State, rule: fn(Holdings, Holdings) -> Bool) -> Bool {
  after.journals.all_changes(before.journals, (_, was, now) => {
    rule(holdings_of(was), holdings_of(now))
  })
}

// Tests only those that have been renamed.
pub fn all_renamed(before: State, after: State, rule: fn(Holdings, Holdings) -> Bool) -> Bool {
  after.journals.all_changes(before.journals, (_, was, now) => {
    not is_renamed(was, now) or rule(holdings_of(was), holdings_of(now))
  })
}

// Tests the others, apart from any that's been removed, which takes its answers with it.
pub fn all_unrenamed(before: State, after: State, rule: fn(Holdings, Holdings) -> Bool) -> Bool {
  after.journals.all_changes(before.journals, (_, was, now) => {
    listed = now else return true
    rule(holdings_of(was), listed.holdings) or is_renamed(was, now)
  })
}

// A journal that isn't listed yet, or any longer, has no answers.
fn holdings_of(row: Journal?) -> Holdings { row?.holdings else Holdings { minimum: 1 } }

pub fn is_renamed(old_journal: Journal?, new_journal: Journal?) -> Bool {
  (some(was), some(now)) = (old_journal, new_journal) else return false
  (was.title != now.title and naming.key(was.title) != naming.key(now.title))
    or issn.identifying(was.issn) != issn.identifying(now.issn)
}

// Other rules keep a change from touching any library's answers but this one's.
pub fn leaves_departed_alone(before: State, after: State, library_id: Text?) -> Bool {
  id = library_id else return true
  not before.departures.has(id) or all_unrenamed(before, after, (was, now) => {
    safeguards.speaks_for_itself(was, now, none, after.year())
  })
}

// ## Loads

// A new record of a load has the true person, time and year, and answers that this change replaced.
pub fn remembers_truly(before: State, after: State, user_id: Str, time: Moment) -> Bool {
  after.last_loads.all_changes(before.last_loads, (library_id, _, now) => {
    is_own = before.placements.get(user_id) == library_id
    load = now else return is_own or not after.libraries.has(library_id)
    is_own
      and load.user_id == user_id
      and load.at == time
      and load.year == after.year()
      and load.replaced.all((id, it) => {
        before.holding(id, library_id) == it.was and after.holding(id, library_id) == it.now
      })
  })
}

// Whether this change uses up the library's last load.
pub fn is_undo(before: State, after: State, library_id: Text?) -> Bool {
  library_id is some(id) and before.last_loads.has(id) and not after.last_loads.has(id)
}

// Each title that has changed has gone back from the load's answer, and has an entry that says so.
pub fn undoes_truly(before: State, after: State, library_id: Text?) -> Bool {
  own = library_id else return false
  load = before.last_loads.get(own) else return false
  after.journals.all_changes(before.journals, (id, was, now) => {
    load.year == after.year()
      and not before.departures.has(own)
      and has_same_terms(was, now)
      and load.replaced.get(id) is some(replaced)
      and safeguards.goes_back(holdings_of(was), holdings_of(now), own, replaced)
      and not has_later_entry(before.history, id, own, load.id)
      and has_new_entry(before, after, id, own)
  })
}

pub fn undo_leaves_enough(before: State, after: State, library_id: Text?) -> Bool {
  (own, round) = (library_id else return false, after.round())
  after.journals.all_changes(before.journals, (_, old_journal, new_journal) => {
    (some(was), some(now)) = (old_journal, new_journal) else return false
    safeguards.undo_leaves_enough(was.holdings, now.holdings, own, round)
  })
}

fn has_later_entry(history: History, journal_id: Text, library_id: Text, load_id: Text) -> Bool {
  claim result == acted_after(history, journal_id, library_id, load_id)

  for row in history.all().under(journal_id).after((journal_id, load_id)) {
    if is_deed_of(row.value(), library_id) { return true }
  }

  false
}

// The title's history has something other than a note from this library, after that load.
pub spec fn acted_after(
  history: History,
  journal_id: Text,
  library_id: Text,
  load_id: Text,
) -> Bool {
  any key: (Text, Text) {
    key.0 == journal_id
      and key.1 > load_id
      and history.row(key) is some(event)
      and is_deed_of(event, library_id)
  }
}

// ## History

// New terms have an entry, and so does each library whose holding has changed, unless those terms
// outdated it. An undo can also remove a holding or bring back an outdated one, so `undoes_truly`
// asks for its entries.
pub fn is_recorded(before: State, after: State) -> Bool {
  after.journals.all_changes(before.journals, (id, was, now) => {
    listed = now else return true
    (has_same_terms(was, now) or has_new_entry(before, after, id, none))
      and unrecorded(before, after, id, holdings_of(was), listed.holdings) is none
  })
}

// Returns a library whose new holding has no entry, if there is one.
fn unrecorded(before: State, after: State, id: Text, was: Holdings, now: Holdings) -> Text? {
  claim (result is none) == every library_id, holding in now.by_library {
    was.by_library.get(library_id) == holding
      or holding is :outdated(_, _)
      or gains_entry(before.history, after.history, id, library_id)
  }

  for library_id, holding in now.by_library {
    if was.by_library.get(library_id) == holding or holding is :outdated(_, _) { continue }
    if not has_new_entry(before, after, id, library_id) { return library_id }
  }

  none
}

fn has_new_entry(before: State, after: State, journal_id: Text, library_id: Text?) -> Bool {
  claim result == gains_entry(before.history, after.history, journal_id, library_id)

  // The newest come first, so this seldom reads more than one.
  for row in after.history.all().under(journal_id).reversed() {
    if is_deed_of(row.value(), library_id) and not before.history.has(row.key()) { return true }
  }

  false
}

pub type History = store.Table<(Text, Text), Event, store.InMemory, state.EventIndexes>

pub spec fn gains_entry(was: History, now: History, journal_id: Text, library_id: Text?) -> Bool {
  any key: (Text, Text) {
    key.0 == journal_id
      and was.row(key) is none
      and now.row(key) is some(event)
      and is_deed_of(event, library_id)
  }
}

fn is_deed_of(event: Event, library_id: Text?) -> Bool {
  event.library_id == library_id and event.change is not :noted(_)
}

// Each new entry describes something that this very change did.
pub fn is_truthful(before: State, after: State) -> Bool {
  after.history.all_changes(before.history, (key, _, now) => {
    event = now else return true
    listed = after.journals.get(key.0) else return false
    describes(event, before.journals.get(key.0), listed, after)
      and (event.change is :undid_load(_, _)) == is_undo(before, after, event.library_id)
  })
}

fn describes(event: Event, was: Journal?, now: Journal, after: State) -> Bool {
  said = new_holding(was, now, event.library_id)
  was_missing =
    event.library_id is some(id) and holdings_of(was).by_library.get(id) is some(:missing)
  match event.change {
    :set_terms(old_terms, new_terms) => old_terms == was?.terms() and new_terms == now.terms()
    :answered(choice, year) => said == some(:answered(choice, year)) and not was_missing
    :reported_missing(_) => said is some(:missing)
    :found(year) => said == some(:answered(:keep, year)) and was_missing
    :discarded(keepers) => said is some(:discarded(_, _))
      and keepers == keepers_of(after.libraries, now.holdings, after.round())
    :undid_load(choice, year) => event.library_id is some(id)
      and now.holdings.by_library.get(id) != holdings_of(was).by_library.get(id)
      and year == after.year()
      and choice == match now.holdings.by_library.get(id) {
        some(:answered(left, given)) if given == year => some(left)
        else => none
      }
    :noted(_) => true
    :listed(_, _) => false
  }
}

// Returns none unless the library's holding has changed.
fn new_holding(was: Journal?, now: Journal, library_id: Text?) -> Holding? {
  id = try library_id
  holding = try now.holdings.by_library.get(id)
  if was is some(earlier) and earlier.holdings.by_library.get(id) == holding { return none }
  holding
}

pub type Libraries = store.Table<Text, state.Library, store.InMemory, state.LibraryIndexes>

// The names of the libraries whose promises count.
pub fn keepers_of(libraries: Libraries, held: Holdings, round: Round) -> List<Text> {
  held.by_library.keys()
    .filter(
      id => held.by_library.get(id) == some(:answered(:keep, round.year))
        and not round.departed.has(id)
    )
    .map(id => libraries.get(id)?.name else "")
    .sorted()
}

pub fn keeps_history(before: State, after: State) -> Bool {
  after.history.all_changes(before.history, (key, was, _) => {
    was is none or not after.journals.has(key.0)
  })
}

pub fn is_signed_by(before: State, after: State, user_id: Str, time: Moment) -> Bool {
  after.history.all_changes(before.history, (_, _, now) => {
    event = now else return true
    library_id = if event.change is :set_terms(_, _) {
      none
    } else {
      before.placements.get(user_id)
    }

    event.user_id == user_id and event.library_id == library_id and event.at == time
  })
}
