// The questions that `State.rules` asks about a change, given the State before and after it.
import ./holdings { Holdings }
import ./journal { Journal }
import ./safeguards
import ./state { State }

// ## What's the coordinator's to change

pub fn keeps_members(before: State, after: State) -> Bool {
  after.libraries.all_changes(before.libraries, (_, _, _) => false)
    and after.placements.all_changes(before.placements, (_, _, _) => false)
}

pub fn keeps_terms(before: State, after: State) -> Bool {
  after.questionnaire == before.questionnaire
    and after.outcomes.all_changes(before.outcomes, (_, _, _) => false)
    and after.journals.all_changes(before.journals, (_, was, now) => has_same_terms(was, now))
}

fn has_same_terms(old_journal: Journal?, new_journal: Journal?) -> Bool {
  (some(was), some(now)) = (old_journal, new_journal) else return false
  was.terms() == now.terms()
}

pub fn removes_only_unheard_libraries(before: State, after: State) -> Bool {
  after.libraries.all_changes(before.libraries, (id, _, now) => {
    now is not none or not after.has_answers_from(id)
  })
}

// No request is added or removed, and only this library's are edited.
pub fn only_replies_for(before: State, after: State, library_id: Text?) -> Bool {
  after.requests.all_changes(before.requests, (key, was, now) => {
    library_id == key.0 and was is not none and now is not none
  })
}

// ## Promises and discards

pub fn only_answers_for(before: State, after: State, library_id: Text?, year: Int) -> Bool {
  after.journals.all_changes(before.journals, (_, was, now) => {
    listed = now else return true  // Removing a title takes its answers with it.
    safeguards.speaks_for_itself(holdings_of(was), listed.holdings, library_id, year)
  })
}

// Tests each journal that has changed.
pub fn all_holdings(before: State, after: State, rule: fn(Holdings, Holdings) -> Bool) -> Bool {
  after.journals.all_changes(before.journals, (_, was, now) => {
    rule(holdings_of(was), holdings_of(now))
  })
}

// A journal that isn't listed yet, or any longer, has no answers.
fn holdings_of(row: Journal?) -> Holdings { row?.holdings else Holdings { minimum: 1 } }

// ## History

pub fn is_recorded(before: State, after: State) -> Bool {
  after.journals.all_changes(before.journals, (id, _, now) => {
    now is none or after.history.count_under(id) > before.history.count_under(id)
  })
}

pub fn keeps_history(before: State, after: State) -> Bool {
  after.history.all_changes(before.history, (key, was, _) => {
    was is none or not after.journals.has(key.0)
  })
}

pub fn is_signed_by(before: State, after: State, user_id: Str, time: Moment) -> Bool {
  after.history.all_changes(before.history, (_, _, now) => {
    event = now else return true
    library_id = if event.change is :set_terms(_, _) {
      none
    } else {
      before.placements.get(user_id)
    }

    event.user_id == user_id and event.library_id == library_id and event.at == time
  })
}
