// Proves that a librarian's queries give the same replies, and the same refusals, whatever another
// library has been asked and however it has replied. Nothing calls this code. Add a function for
// each new query.
import calls { CallError }
import error
import server/backend { User }
import server/private_rows { Private }
import ./account
import ./answer_sheets
import ./answers
import ./catalog
import ./discards
import ./history
import ./libraries
import ./loads { Load }
import ./overview
import ./requests
import ./roles { Role }
import ./spreadsheets
import ./state { Request, State }
import ./titles
import ./undo
import ./years

// A request is made, declined or, if it's none, canceled.
pub data HiddenChange { library_id: Text, journal_id: Text, request: Request? }

type Reply<T> = sent(T) | refused(CallError) | failed(error.Error)

fn reply_to<T: Owned>(db: State, query: fn(State) -> T fails CallError | error.Error) -> Reply<T> {
  :sent(query(db) catch failure {
    return match failure {
      CallError(refusal) => :refused(refusal)
      error.Error(problem) => :failed(problem)
    }
  })
}

fn is_hidden<T: Owned>(
  edit db: State,
  user: User,
  change: HiddenChange,
  query: fn(State) -> T fails CallError | error.Error,
) -> ProofOnly<Bool> fails nothing {
  may_know = user.role >= Role.coordinator.rank() or db.placements.get(user.id) == change.library_id
  if may_know { return proof_only(true) }

  before = reply_to(db, query)
  match change.request {
    some(request) =>
      db.requests.put((change.library_id, change.journal_id), Private(change.library_id, request))
    none => db.requests.remove((change.library_id, change.journal_id))
  }

  after = reply_to(db, query)
  proof_only(identical(before, after))
}

pub fn account_me(edit db: State, user: User, change: HiddenChange) -> ProofOnly<Bool> {
  claim result

  is_hidden(edit db, user, change, it => account.me(user, it))
}

pub fn answer_sheets_worksheet(
  edit db: State,
  user: User,
  change: HiddenChange,
) -> ProofOnly<Bool> {
  claim result

  is_hidden(edit db, user, change, it => answer_sheets.worksheet(user, it))
}

pub fn answers_list(edit db: State, user: User, change: HiddenChange) -> ProofOnly<Bool> {
  claim result

  is_hidden(edit db, user, change, it => answers.list(user, it))
}

pub fn answers_one(edit db: State, user: User, change: HiddenChange, id: Text) -> ProofOnly<Bool> {
  claim result

  is_hidden(edit db, user, change, it => answers.one(user, it, id))
}

pub fn catalog_listing(
  edit db: State,
  user: User,
  change: HiddenChange,
  id: Text,
) -> ProofOnly<Bool> {
  claim result

  is_hidden(edit db, user, change, it => catalog.listing(user, it, id))
}

pub fn discards_list(edit db: State, user: User, change: HiddenChange) -> ProofOnly<Bool> {
  claim result

  is_hidden(edit db, user, change, it => discards.list(user, it))
}

pub fn history_of_title(
  edit db: State,
  user: User,
  change: HiddenChange,
  id: Text,
) -> ProofOnly<Bool> {
  claim result

  is_hidden(edit db, user, change, it => history.of_title(user, it, id))
}

pub fn libraries_list(edit db: State, user: User, change: HiddenChange) -> ProofOnly<Bool> {
  claim result

  is_hidden(edit db, user, change, it => libraries.list(user, it))
}

pub fn libraries_names(edit db: State, user: User, change: HiddenChange) -> ProofOnly<Bool> {
  claim result

  is_hidden(edit db, user, change, it => libraries.names(user, it))
}

pub fn loads_preview(
  edit db: State,
  user: User,
  change: HiddenChange,
  load: Load,
) -> ProofOnly<Bool> {
  claim result

  is_hidden(edit db, user, change, it => loads.preview(user, it, load))
}

pub fn overview_chores(edit db: State, user: User, change: HiddenChange) -> ProofOnly<Bool> {
  claim result

  is_hidden(edit db, user, change, it => overview.chores(user, it))
}

pub fn overview_consortium(edit db: State, user: User, change: HiddenChange) -> ProofOnly<Bool> {
  claim result

  is_hidden(edit db, user, change, it => overview.consortium(user, it))
}

pub fn requests_ours(edit db: State, user: User, change: HiddenChange) -> ProofOnly<Bool> {
  claim result

  is_hidden(edit db, user, change, it => requests.ours(user, it))
}

pub fn spreadsheets_register(edit db: State, user: User, change: HiddenChange) -> ProofOnly<Bool> {
  claim result

  is_hidden(edit db, user, change, it => spreadsheets.register(user, it))
}

pub fn titles_list(edit db: State, user: User, change: HiddenChange) -> ProofOnly<Bool> {
  claim result

  is_hidden(edit db, user, change, it => titles.list(user, it))
}

pub fn titles_standing(
  edit db: State,
  user: User,
  change: HiddenChange,
  id: Text,
) -> ProofOnly<Bool> {
  claim result

  is_hidden(edit db, user, change, it => titles.standing(user, it, id))
}

pub fn undo_offer(edit db: State, user: User, change: HiddenChange) -> ProofOnly<Bool> {
  claim result

  is_hidden(edit db, user, change, it => undo.offer(user, it))
}

pub fn years_current(edit db: State, user: User, change: HiddenChange) -> ProofOnly<Bool> {
  claim result

  is_hidden(edit db, user, change, it => years.current(user, it))
}
