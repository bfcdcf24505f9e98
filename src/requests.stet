// The coordinator asks a library to keep a title. It agrees by answering Keep, or else declines.
// request_stages.stet has the stages that a request goes through.
import calls { Seen }
import server/backend { Staff, Tx, User }
import server/private_rows { Private }
import ./access { Viewer }
import ./answers { Question }
import ./coverage
import ./holdings { Holdings, Round }
import ./journal { Journal }
import ./letters
import ./request_stages { Event }
import ./state { Request, State }
import ./years

pub type Reason = state.Remark

pub data Ask { journal_id: Text, library_id: Text }

// Whether this library might still promise the title, and it would help. A request lapses by itself
// while that isn't so.
pub fn is_worth_asking(held: Holdings, library_id: Str, round: Round) -> Bool {
  claim result
    == (coverage.promises(held, round) < held.minimum
      and not round.departed.has(library_id)
      and match held.by_library.get(library_id) {
        some(:discarded(_, _) | :missing) => false
        some(:answered(:keep | :not_held, year)) => year != round.year
        else => true
      })

  coverage.position(held, library_id, round) is :held_over | :wishes_to_discard | :silent
    and not held.can_spare(library_id, round)
}

export mutation ask(staff: Staff, edit db: State, edit tx: Tx, year: Int, asks: List<Ask>) {
  viewer = access.viewer(db, User.of_staff(staff))
  _ = years.check_is_open(db, year)

  round = db.round()
  var asked = Set<Text>()
  for Ask { journal_id, library_id } in asks {
    saved = access.title(db, viewer, journal_id)
    name = access.library(db, viewer, library_id).name

    // Another coordinator may have got there first, and the library may even have declined.
    if access.request(db, viewer, library_id, journal_id) is not none { continue }
    if not is_worth_asking(saved.holdings, library_id, round) {
      fail calls.invalid(
        "The answers about “{saved.title}” have changed, so there's no point in asking {name}. Nobody was asked."
      )
    }

    db.requests.put((library_id, journal_id), Private(library_id, Request { year }))
    asked.add(library_id)
  }

  for library_id in asked { letters.write_to(db, edit tx, library_id, :request) }
}

export mutation cancel(staff: Staff, edit db: State, year: Int, asked: Ask) {
  _ = years.check_is_open(db, year)
  viewer = access.viewer(db, User.of_staff(staff))
  request = access.request(db, viewer, asked.library_id, asked.journal_id) else return
  if request.declined is not none { fail calls.invalid("That library has already declined.") }
  db.requests.remove((asked.library_id, asked.journal_id))
}

// Gives the titles that the user's library has been asked to keep, and has yet to reply about.
export query ours(user: User, db: State) -> List<answers.Row> {
  viewer = access.viewer(db, user)
  library_id = viewer.library_id else return []
  (library_ids, round) = (access.library_ids(db, viewer), db.round())
  open_to(db, viewer, library_id)
    .map(((id, saved)) => answers.row_for(db, viewer, id, saved, library_id, library_ids, round))
}

// Returns the titles whose requests are still open, each with its id.
pub fn open_to(db: State, viewer: Viewer, library_id: Str) -> List<(Text, Journal)> {
  round = db.round()
  access.requests_to(db, viewer, library_id)
    .map(id => (Text(id), access.title(db, viewer, id) catch _ { panic("that title is listed") }))
    .filter(((_, saved)) => is_worth_asking(saved.holdings, library_id, round))
}

export mutation decline(
  user: User,
  edit db: State,
  edit tx: Tx,
  seen: Seen<Question>,
  reason: Reason,
) {
  (viewer, library_id) = (access.viewer(db, user), access.active_library(db, tx.user_id))
  id = seen.value.journal_id
  seen.check_unchanged(
    answers.question_for(id, access.title(db, viewer, id), library_id, db.year())
  )

  request = access.request(db, viewer, library_id, id)
    else fail calls.invalid("The coordinator is no longer asking you to keep that.")
  if request.declined is not none {
    fail calls.invalid("Your library has already declined that.")
  }

  move_on(edit db, viewer, library_id, id, :refusal(reason))
}

// Does nothing unless the library has been asked for that title this year.
pub fn move_on(edit db: State, viewer: Viewer, library_id: Str, id: Str, event: Event) {
  request = access.request(db, viewer, library_id, id) else return
  moved = request_stages.after(request, event)
  if moved != request {
    db.requests.put((library_id, id), Private(library_id, moved))
  }
}
