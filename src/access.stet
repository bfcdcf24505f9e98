// Who may see and do what. Queries get their rows from these functions, and don't test the user
// themselves. An export that's only for coordinators takes `Staff`.
import calls
import extra/text_order
import server/backend { Staff, User }
import server/private_rows { Private }
import ./journal { Journal }
import ./roles { Role }
import ./state { Event, LastLoad, LibraryName, Outcome, Request, State }

// Someone who belongs to the consortium. Only this module can make one.
pub check Viewer { pub readonly library_id: Text?, pub readonly is_coordinator: Bool }

pub fn viewer(db: State, user: User) -> Viewer {
  claim succeeds == (user.role >= Role.coordinator.rank() or db.placements.row(user.id) is not none)
  claim if succeeds {
    result.library_id == db.placements.row(user.id)
      and result.is_coordinator == (user.role >= Role.coordinator.rank())
  }

  library_id = db.placements.get(user.id)
  is_coordinator = user.role >= Role.coordinator.rank()
  if library_id is none and not is_coordinator {
    fail calls.forbidden("The coordinator hasn't placed you at a library yet.")
      .with_code("not_placed")
  }

  Viewer { library_id, is_coordinator }
}

// A query's proof doesn't know that only a coordinator is `Staff`, so this tests it again.
pub fn coordinator(db: State, staff: Staff) -> Viewer {
  found = viewer(db, User.of_staff(staff))
  if not found.is_coordinator { fail calls.forbidden("That's only for a coordinator.") }
  found
}

// Sees only what the user's own library may. This is for a change or a letter, which has no `User`.
pub fn librarian(db: State, user_id: Str) -> Viewer {
  Viewer { library_id: db.placements.get(user_id), is_coordinator: false }
}

// Returns the id of the one library that this user may answer for.
pub fn own_library(db: State, user_id: Str) -> Text {
  db.placements.get(user_id)
    else fail calls.forbidden("That's only for someone who has been placed at a library.")
}

// The same, for answering, discarding, reporting or declining.
pub fn active_library(db: State, user_id: Str) -> Text {
  id = own_library(db, user_id)
  if db.departures.has(id) {
    fail calls.forbidden("Your library has left the consortium.")
  }

  id
}

// Returns the library's last load, if it may still undo that.
pub fn undoable_load(db: State, library_id: Str) -> LastLoad? {
  load = try db.last_loads.get(library_id)
  if load.year == db.year() and not db.departures.has(library_id) { load } else { none }
}

pub data NamedLibrary { key id: Text, name: LibraryName }

// Returns them in alphabetical order.
pub fn libraries(db: State, _viewer: Viewer) -> List<NamedLibrary> {
  claim result.all_distinct(it => it.id)
  claim every it in result { db.libraries.row(it.id)?.name == it.name }
  claim every id: Text {
    db.libraries.row(id) is none or any it in result { it.id == id }
  }

  var named =
    db.libraries.all().to_list().map(((id, saved)) => NamedLibrary { id, name: saved.name })
  text_order.sort_by(edit named, it => it.name)
  named
}

pub fn library(db: State, _viewer: Viewer, id: Str) -> NamedLibrary {
  saved = db.libraries.get(id) else fail missing_library()
  NamedLibrary { id, name: saved.name }
}

pub fn missing_library() -> calls.CallError { calls.not_found("That library has been removed.") }

pub fn library_ids(db: State, _viewer: Viewer) -> List<Text> { db.libraries.all().keys() }

// Returns each with its id.
pub fn titles(db: State, _viewer: Viewer) -> List<(Text, Journal)> { db.journals.all().to_list() }

pub fn title(db: State, _viewer: Viewer, id: Str) -> Journal { title_to_change(db, id) }

// For a mutation that has taken `Staff` or asked for `active_library`. `State.rules` limits what it
// may save.
pub fn title_to_change(db: State, id: Str) -> Journal {
  db.journals.get(id) else fail calls.not_found("That title is no longer listed.")
}

// Returns the newest first, each with its key.
pub fn events(db: State, _viewer: Viewer, journal_id: Str) -> List<((Text, Text), Event)> {
  db.history.all().under(journal_id).reversed().to_list()
}

// Returns the latest first.
pub fn outcomes(db: State, _viewer: Viewer) -> List<Outcome> {
  db.outcomes.all().reversed().values()
}

// Returns none unless the request is this year's, and the viewer may see it.
pub fn request(db: State, viewer: Viewer, library_id: Str, journal_id: Str) -> Request? {
  claim if viewer.is_coordinator { result == request_on_file(db, library_id, journal_id) }

  found = try read_request(viewer, try db.requests.get((library_id, journal_id)))
  if found.year == db.year() { found } else { none }
}

// This year's request, whoever may see it. Only a claim can call this.
pub spec fn request_on_file(db: State, library_id: Str, journal_id: Str) -> Request? {
  stored = try db.requests.row((library_id, journal_id))
  found = try stored.read(private_rows.read_as(stored.owner))
  if found.year == db.year() { found } else { none }
}

// Returns the ids of the titles that a library has been asked for and hasn't declined. This looks
// each one up, since a proof can't tell that a walk of the requests ignores other libraries' rows.
pub fn requests_to(db: State, viewer: Viewer, library_id: Str) -> List<Text> {
  db.journals.all()
    .keys()
    .map(id => (Text(id), request(db, viewer, library_id, id)))
    .filter(((_, found)) => found is some(made) and made.declined is none)
    .map(((id, _)) => Text(id))
}

pub fn read_request(viewer: Viewer, stored: Private<Request>) -> Request? {
  claim if result is not none { viewer.is_coordinator or viewer.library_id == stored.owner }

  if not viewer.is_coordinator and viewer.library_id != stored.owner { return none }
  stored.read(private_rows.read_as(stored.owner))
}
