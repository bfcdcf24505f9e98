// What the scenes share: a small consortium, and short ways to act in it. A helper whose name ends
// in -ing returns a call without sending it, so that a test can send it late or race it.
import calls { Edit, ExportCall, Seen }
import tasks
import test_tabs { BrowserTab, css }
import time
import extra/data_table { Query }
import server/scenarios { Checkpoint, Reply, TestClient, wait }
import ./account { signed_in }
import ./answers { Question }
import ./catalog { Details }
import ./coverage { Position }
import ./departures
import ./discards { Discard }
import ./history
import ./holdings { Choice, Copies }
import ./journal { Issn, SetLength }
import ./libraries
import ./loads { Load, Preview }
import ./missing_sets
import ./people { invited }
import ./requests { Ask }
import ./shortfalls
import ./undo { Offer, Report }
import ./years

pub data Librarian { client: TestClient, user_id: Text, library_id: Text }

// ## What the coordinator does

pub fn day(text: Str) -> time.Date { time.Date.parse(text) else panic("that isn't a date") }

// Opens the 2027 questionnaire, and returns the coordinator.
pub fn open_office() -> TestClient {
  office = signed_in("admin")
  office.send(Server.years.open(2027, day("2027-04-30")))
  office
}

pub fn open_2028(office: TestClient) { office.send(Server.years.open(2028, day("2028-04-30"))) }

// Lists a library, with a librarian who has its name.
pub fn add_library(office: TestClient, name: Str) -> Librarian {
  library_id = office.send(Server.libraries.add(name))
  (client, user_id) = invited(name.lower_ascii(), library_id: library_id)
  Librarian { client, user_id, library_id }
}

pub fn three_libraries(office: TestClient) -> (Librarian, Librarian, Librarian) {
  (add_library(office, "Alder"), add_library(office, "Birch"), add_library(office, "Cedar"))
}

// Returns a second librarian at the same library.
pub fn Librarian.add_colleague(self, name: Str = "ash") -> Librarian {
  (client, user_id) = invited(name, library_id: @library_id)
  Librarian { ..self, client, user_id }
}

pub fn add_title(
  office: TestClient,
  title: Str,
  minimum: Copies,
  length: SetLength = 1,
  issn: Issn? = none,
) -> Text {
  office.send(Server.catalog.add(Details { title, issn, length, minimum }))
}

pub fn editing_title(office: TestClient, id: Str, change: fn(edit Details)) -> ExportCall<Details> {
  seen = copy office.send(Server.catalog.listing(id)).details
  var edited = copy seen
  change(edit edited)
  Server.catalog.update(id, Edit.of(seen, edited))
}

pub fn edit_title(office: TestClient, id: Str, change: fn(edit Details)) {
  _ = office.send(editing_title(office, id, change))
}

pub fn rename(office: TestClient, id: Str, title: journal.Title) {
  edit_title(office, id, it => { it.title = title })
}

pub fn remove_title(office: TestClient, id: Str) {
  office.send(Server.catalog.remove(Seen.of(office.send(Server.catalog.listing(id)))))
}

// Its librarian is unplaced first, as that requires.
pub fn remove_library(office: TestClient, library: Librarian) {
  office.send(Server.people.place(library.user_id, none))
  names = office.send(Server.libraries.names())
  seen = names.first_where(it => it.id == library.library_id) else panic("it isn't listed")
  office.send(Server.libraries.remove(Seen.of(seen)))
}

pub fn marking_left(office: TestClient, library: Librarian) -> ExportCall<()> {
  Server.departures.mark(Seen.of(office.send(Server.departures.warning(library.library_id))))
}

// Returns how many titles the coordinator was told would fall short.
pub fn mark_left(office: TestClient, library: Librarian) -> ignorable Int {
  warning = office.send(Server.departures.warning(library.library_id))
  office.send(Server.departures.mark(Seen.of(warning)))
  warning.falling_short
}

pub fn undo_mark(office: TestClient, library: Librarian) {
  rows = office.send(Server.libraries.list())
  mark = rows.first_where(row => row.id == library.library_id)?.left else panic("it hasn't left")
  office.send(Server.departures.undo(Seen.of(mark)))
}

// ## What a librarian does

pub fn Librarian.answering(self, id: Str, choice: Choice) -> ExportCall<()> {
  questions: List<Question> = [@row(id).question]
  Server.answers.give(Seen.of(questions), choice)
}

pub fn Librarian.answer(self, id: Str, choice: Choice) { @client.send(@answering(id, choice)) }

// If the title isn't among the library's discards, this makes up a row, as a script could.
pub fn Librarian.discarding(self, id: Str) -> ExportCall<()> {
  shown = @client.send(Server.discards.list()).first_where(row => row.question.journal_id == id)
    else Discard { question: @row(id).question, stage: :cleared, minimum: 1, keepers: [], notes: 0 }
  Server.discards.confirm(Seen.of(shown))
}

// Wishes to discard the title, and then confirms it.
pub fn Librarian.discard(self, id: Str) {
  @answer(id, :wish_to_discard)
  @client.send(@discarding(id))
}

pub fn Librarian.reporting(self, id: Str, reason: missing_sets.Reason = "Flood") -> ExportCall<()> {
  Server.missing_sets.report(Seen.of(@row(id).question), reason)
}

pub fn Librarian.report(self, id: Str) { @client.send(@reporting(id)) }

pub fn Librarian.find(self, id: Str) {
  @client.send(Server.missing_sets.mark_found(Seen.of(@row(id).question)))
}

// ## Loading a sheet of answers, and undoing that

pub fn Librarian.preview(self, load: Load) -> Preview { @client.send(Server.loads.preview(load)) }

pub fn Librarian.saving(self, load: Load) -> ExportCall<()> {
  Server.loads.save(load, Seen.of(@preview(load).plan))
}

// Saves a sheet that has these lines under Title and Answer.
pub fn Librarian.load(self, lines: Str) {
  @client.send(@saving(Load { sheet: "Title,Answer\n{lines}" }))
}

pub fn Librarian.undo_offer(self) -> Offer? { @client.send(Server.undo.offer()) }

pub fn Librarian.undoing(self) -> ExportCall<Report> {
  Server.undo.last_load(@undo_offer()?.load_id else panic("no undo is offered"))
}

// Returns how many titles went back, and why the others didn't.
pub fn Librarian.undo_load(self) -> (Int, List<(Text, undo.Reason)>) {
  report = @client.send(@undoing())
  (report.went_back, report.left_alone.map(it => (copy it.title, it.reason)))
}

// ## Requests

pub fn ask_to_keep(office: TestClient, library: Librarian, journal_id: Str) {
  office.send(Server.requests.ask(2027, [Ask { journal_id, library_id: library.library_id }]))
}

pub fn Librarian.declining(self, id: Str, reason: requests.Reason) -> ExportCall<()> {
  Server.requests.decline(Seen.of(@row(id).question), reason)
}

pub type Ending =
  | agreed
  | declined
  | lacked
  | withdrawn
  | canceled
  | covered
  | removed
  | year_closed

// Ends the request that's been made of `asked`.
pub fn end_request(office: TestClient, asked: Librarian, other: Librarian, id: Str, how: Ending) {
  match how {
    :agreed => asked.answer(id, :keep)
    :declined => asked.client.send(asked.declining(id, "No room"))
    :lacked => asked.answer(id, :not_held)
    :withdrawn => for choice in [Choice.keep, :wish_to_discard] { asked.answer(id, choice) }
    :canceled => office.send(Server.requests.cancel(2027, Ask {
      journal_id: id,
      library_id: asked.library_id,
    }))
    :covered => other.answer(id, :keep)
    :removed => remove_title(office, id)
    :year_closed => open_2028(office)
  }
}

// ## What people are shown

pub fn Librarian.row(self, id: Str) -> answers.Row {
  rows = @client.send(Server.answers.list())
  rows.first_where(row => row.question.journal_id == id) else panic("that title isn't listed")
}

// These two are in the order in which the titles were listed.
pub fn Librarian.positions(self) -> List<Position> {
  @client.send(Server.answers.list()).map(row => row.position)
}

pub fn Librarian.history_sizes(self) -> List<Int> {
  rows = @client.send(Server.answers.list())
  rows.map(row => @client.send(Server.history.of_title(row.question.journal_id)).size)
}

pub fn Librarian.stages(self) -> List<discards.Stage> {
  @client.send(Server.discards.list()).map(row => row.stage)
}

// Returns the titles of the discards that are marked "Hold on to it".
pub fn Librarian.at_risk(self) -> List<Text> {
  rows = @client.send(Server.discards.list())
  rows.filter(row => row.is_at_risk).map(row => row.question.title)
}

pub fn Librarian.committed(self) -> journal.Meters {
  rows = @client.send(Server.libraries.list())
  rows.first_where(row => row.id == @library_id)?.tally.committed else panic("it isn't listed")
}

// Returns the titles of the requests that are open.
pub fn Librarian.asked_for(self) -> List<Text> {
  @client.send(Server.requests.ours()).map(row => row.question.title)
}

pub fn suggested_for(office: TestClient, title: Str) -> List<Text> {
  found = office.send(Server.shortfalls.list(Query { search: title }))
  found.page.rows[0].prospects.filter(it => it.approach is :suggested).map(it => it.library)
}

// Waits for the letters to go, and returns how many each of the three libraries got.
pub fn letter_counts(since: Checkpoint) -> List<Int> {
  wait(11m)
  ["alder", "birch", "cedar"].map(name => Int(since.outgoing_calls("MAIL {name}@example.com").size))
}

// ## Pages

// Returns the large figures at the top of a screen.
pub fn figures(tab: BrowserTab) -> List<Text> { tab.texts(css(".stats dt + dd")) }

// Returns the cells of the table that has this heading, row after row.
pub fn cells_under(tab: BrowserTab, heading: Str) -> List<Text> {
  tab.texts(css("section[aria-label='{heading}'] tbody td"))
}

pub data CsvFile { name: Text, contents: List<u8> }

pub fn csv_file(name: Str, contents: [u8]) -> CsvFile { CsvFile { name, contents } }

pub fn drop_files(tab: BrowserTab, files: [CsvFile]) {
  for file in files { tab.add_file(file.name, "text/csv", file.contents) }
  tab.drop_files(css(".drop-zone"), files.map(file => file.name[..]))
}

pub fn drop_file(tab: BrowserTab, name: Str, contents: [u8]) {
  drop_files(tab, [csv_file(name, contents)])
}

// ## Races

// Sends both calls at once, and returns their replies. The test is run again for other orders.
pub fn race<A: Owned, B: Owned>(
  first: (TestClient, ExportCall<A>),
  second: (TestClient, ExportCall<B>),
) -> List<Reply> {
  simulate(only: [], () => tasks.map_index(2, i => {
    if i == 0 { first.0.post_call(first.1) } else { second.0.post_call(second.1) }
  }))
}

// ## Where scenes start

pub data Start {
  office: TestClient,
  alder: Librarian,
  birch: Librarian,
  cedar: Librarian,
  mind: Text,
}

// Mind is 2 m long and needs one copy. Alder has promised it, and Birch has discarded it.
pub fn usual_start() -> Start {
  office = open_office()
  ((alder, birch, cedar), mind) = (three_libraries(office), add_title(office, "Mind", 1, length: 2))
  alder.answer(mind, :keep)
  birch.discard(mind)
  Start { office, alder, birch, cedar, mind }
}

// It's 2028, and Cedar has loaded Keep for Mind before Alder has answered.
pub fn mistaken_keep() -> Start {
  start = usual_start()
  open_2028(start.office)
  start.cedar.load("Mind,Keep")
  start
}

pub data Shelves {
  office: TestClient,
  alder: Librarian,
  birch: Librarian,
  cedar: Librarian,
  mind: Text,
  nature: Text,
  bulletin: Text,
  isis: Text,
  gazette: Text,
}

// Each title needs one copy, and nobody has answered.
pub fn five_titles() -> Shelves {
  office = open_office()
  (alder, birch, cedar) = three_libraries(office)
  mind = add_title(office, "Mind", 1, length: 2, issn: "0026-4423")
  nature = add_title(office, "Nature", 1, length: 10, issn: "0028-0836")
  bulletin = add_title(office, "Bulletin", 1, length: 1, issn: "0007-4977")
  isis = add_title(office, "Isis", 1, length: 3)
  gazette = add_title(office, "Gazette", 1, length: 4)
  Shelves { office, alder, birch, cedar, mind, nature, bulletin, isis, gazette }
}

// Alder is bound for Mind, is missing Nature, has granted a request for Isis and has discarded
// Gazette.
pub fn tied_up() -> Shelves {
  shelves = five_titles()
  Shelves { office, alder, birch, cedar, mind, nature, isis, gazette, .. } = shelves
  ask_to_keep(office, alder, isis)
  for id in [mind, nature, isis] { alder.answer(id, :keep) }
  birch.discard(mind)
  alder.report(nature)
  cedar.answer(gazette, :keep)
  alder.discard(gazette)
  shelves
}

// Alder loads Keep for every title but Bulletin, and then only Gazette can go back.
pub fn Shelves.load_and_move_on(self, colleague: Librarian) {
  @alder.load("Mind,Keep\nNature,Keep\nIsis,Keep\nGazette,Keep")
  colleague.answer(@mind, :wish_to_discard)
  for choice in [Choice.not_held, :keep] { colleague.answer(@nature, choice) }
  rename(@office, @isis, "Osiris")
  edit_title(@office, @gazette, it => { it.length = 5 })
}

// ## Sheets about those five titles

pub const catalog_export = """
  Call no.,title,ISSN
  Q1,Nature (London),1476-4687; 0028-0836
  Q2,ISIS,0021-1753
  Q3,Isis,
  Q4,Science,0036-8075
  """

pub const doubtful_sheet = """
  Title,ISSN,Answer
  Bulletin,0036-8075,Keep
  Mind,0026-4423;0028-0836,Keep
  Isis,,Keep
  Isis,,don’t hold
  Gazette,,Maybe
  """

pub const refused_sheet =
  "Title,Answer\nMind,Wish to discard\nNature,Keep\nGazette,Keep\nIsis,Wish to discard\nBulletin,"

pub const swap = Load { sheet: "Title,Answer\nMind,Wish to discard\nIsis,Keep" }
