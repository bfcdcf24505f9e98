// Mail to librarians, who otherwise have little reason to look in more than once a year, and to
// coordinators when a set goes missing.
import error
import json { Json }
import smtp
import server/backend { Tx }
import server/jobs
import server/mail
import server/members { Member }
import ./access
import ./account_mail
import ./holdings { Holding }
import ./mail_settings { Mailer }
import ./requests
import ./roles
import ./state { database, State }

pub type Topic = questionnaire | request | missing | renamed

data Letter { user_id: Text, library_id: Text, topic: Topic }

Letter is Json { is_saved = true }

data Letters {}

Letters is jobs.Queue {
  name = "letters"
  Value = Letter
}

// A letter waits this long, so that a run of requests is announced just once.
const delay = 10m

// Whether a letter to this library would reach anyone. Someone who is disabled stays placed.
pub fn has_reader(db: State, tx: Tx, library_id: Str) -> Bool {
  db.placed_at(library_id).any(user_id => tx.members.get(user_id)?.disabled == false)
}

// Sends a letter to each of a library's librarians.
pub fn write_to(db: State, edit tx: Tx, library_id: Str, topic: Topic) {
  for user_id in db.placed_at(library_id) { add(edit tx, Letter { user_id, library_id, topic }) }
}

// Tells each coordinator which of a library's sets are missing.
pub fn tell_coordinators(edit tx: Tx, library_id: Str) {
  for member in tx.members.list().items.filter(it => is_coordinator(it)) {
    add(edit tx, Letter { user_id: member.id, library_id, topic: :missing })
  }
}

fn is_coordinator(member: Member) -> Bool { roles.with_rank(member.role) is :coordinator }

fn add(edit tx: Tx, letter: Letter) {
  if Letters {}.count_for(tx, letter.owner()) == 0 {
    Letters {}.add(edit tx, letter.owner(), letter)
  }
}

fn Letter.owner(self) -> Text { "{@user_id}/{@library_id}/{@topic.name}" }

// Runs until the server stops.
pub fn send_all() {
  (mailer, site_url) = account_mail.read_settings() catch _ { return }
  Letters {}.run(database, :one_peer, job => send(mailer, site_url, job), follow_up)
}

// Returns the titles that it has dealt with, whether or not a letter went.
fn send(mailer: Mailer, site_url: Href, job: jobs.Job<Letter>) -> List<Text> {
  time_left = job.added_at + delay - Clock.now()
  if time_left > 0s { fail jobs.again_in(time_left) }

  (letter, titles) = (job.value, titles_for(database.state(), job.value))
  member = database.members().get(letter.user_id) else return titles
  if not should_go(database.state(), letter, member, titles) { return titles }

  address =
    smtp.Address.parse_international(member.name) else fail jobs.give_up(error.other("bad address"))
  library = database.state().library_name(letter.library_id)
  message = smtp.Mail {
    sender: smtp.Mailbox { name: "Who Keeps the Last Copy", address: mailer.sender },
    to: [smtp.Mailbox { name: "", address }],
    subject: subject(letter.topic),
    text: "{body(letter.topic, library, titles)}\n\n{site_url}\n",
  }

  with mail.Transport = mailer.relay { jobs.require_sent(mail.try_send("", message)) }
  titles
}

// No letter is added while one is on its way, so what happened meanwhile needs another.
fn follow_up(edit db: State, edit tx: Tx, letter: Letter, told: List<Text>) {
  known = Set.of(told)
  if titles_for(db, letter).any(title => not known.has(title)) {
    Letters {}.add(edit tx, letter.owner(), letter)
  }
}

// Returns the titles that a letter would now be about.
fn titles_for(db: State, letter: Letter) -> List<Text> {
  Letter { user_id, library_id, topic } = letter
  match topic {
    :questionnaire => []
    :request =>
      requests.open_to(db, access.librarian(db, user_id), library_id).map(it => Text(it.1.title))
    :missing => titles_where(db, library_id, it => it is :missing)
    :renamed => titles_where(db, library_id, it => it is :outdated(_, year) and year == db.year())
  }
}

// This runs for each letter, so it doesn't copy the rows.
fn titles_where(db: State, library_id: Str, is_wanted: fn(Holding) -> Bool) -> List<Text> {
  var titles = List<Text>()
  for row in db.journals.all() {
    if row.value().holdings.by_library.get(library_id) is some(holding) and is_wanted(holding) {
      titles.push(row.value().title)
    }
  }

  titles
}

fn should_go(db: State, letter: Letter, member: Member, titles: [Text]) -> Bool {
  if member.disabled or (letter.topic is :request and titles.is_empty()) { return false }
  if letter.topic is :missing { return is_coordinator(member) }
  db.placements.get(letter.user_id) == letter.library_id
    and not db.departures.has(letter.library_id)
}

table subject(topic: Topic) -> Str {
  :questionnaire => "Which journals will you keep this year?"
  :request       => "Could you keep a journal for the consortium?"
  :missing       => "A promised set has been reported missing"
  :renamed       => "Please answer again about a renamed journal"
}

fn body(topic: Topic, library: Str, titles: [Text]) -> Text {
  match topic {
    :questionnaire => "This year's questionnaire is waiting for answers from {library}."
    :request => "The coordinator has asked {library} to keep one or more titles that fall short."
    :missing =>
      "{library} has reported one or more promised sets missing.{listing("Still missing", titles)}"
    :renamed => "The coordinator has changed the name or ISSN of one or more titles since {library} answered, so those answers no longer count. A promise that a discard relies on still binds.{listing("Please answer again for", titles)}"
  }
}

fn listing(heading: Str, titles: [Text]) -> Text {
  if titles.is_empty() { "" } else { "\n\n{heading}:\n- {titles.sorted().join("\n- ")}" }
}
