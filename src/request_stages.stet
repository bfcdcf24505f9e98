// The stages of the coordinator's request that a library keep a title, and what moves it on.
//
// A request that isn't declined is only awaited while `requests.is_worth_asking`. So being granted
// isn't a stage, and nor is lapsing: both follow from the title's answers, and can end with them.
import ./state { Remark, Request }

// The columns are how each is saved in a Request.
// - `asked_again`: a renaming has outdated the promise that granted it.
// - `withdrawn` and `withdrawn_again`: the library's latest answer other than Keep declined it, at
//   one of the first two stages. Undoing that answer takes it back there.
// - `declined`: this lasts until the year ends.
table Stage       | is_declined: Bool | was_granted: Bool | just_withdrawn: Bool {
  asked           | false             | false             | false
  asked_again     | false             | true              | false
  withdrawn       | true              | false             | true
  withdrawn_again | true              | true              | true
  declined        | true              | false             | false
}

pub type Event =
  | refusal(Remark)  // The library declines, with its reason.
  // It replaces this year's Keep. Nobody who's promising is asked, so that was a grant.
  | withdrawal
  | other_answer  // It gives any other answer but Keep.
  | undo          // It undoes a load's withdrawal or other answer.
  | renaming      // Its Keep is outdated.

table next(stage: Stage, event: Event) -> Stage {
  :asked or :asked_again         | :refusal(_)                  => :declined
  :asked                         | :withdrawal                  => :withdrawn
  :asked                         | :renaming                    => :asked_again
  :asked_again                   | :withdrawal or :other_answer => :withdrawn_again
  :withdrawn                     | :undo                        => :asked
  :withdrawn_again               | :undo                        => :asked_again
  :withdrawn                     | :renaming                    => :withdrawn_again
  :withdrawn or :withdrawn_again | :withdrawal or :other_answer => :declined
  _                              | _                            => stage
}

pub fn after(request: Request, event: Event) -> Request {
  // A library's refusal keeps its reason, unless the answer that made it is undone.
  claim if request.declined is not none and not (event is :undo and request.just_withdrawn) {
    result.declined == request.declined
  }

  stage = next(stage_of(request), event)
  Request {
    year: request.year,
    declined: if stage.is_declined { request.declined else reason_for(event) } else { none },
    was_granted: stage.was_granted,
    just_withdrawn: stage.just_withdrawn,
  }
}

fn stage_of(request: Request) -> Stage {
  if request.declined is none {
    return if request.was_granted { :asked_again } else { :asked }
  }

  if not request.just_withdrawn { return :declined }
  if request.was_granted { :withdrawn_again } else { :withdrawn }
}

fn reason_for(event: Event) -> Remark {
  if event is :refusal(reason) { reason } else { "Withdrew its promise" }
}
