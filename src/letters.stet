// Mail to librarians, who otherwise have little reason to look in more than once a year.
import error
import json { Json }
import smtp
import server/backend { Tx }
import server/jobs
import server/mail
import ./access
import ./account_mail
import ./mail_settings { Mailer }
import ./requests
import ./state { database, State }

pub type Topic = questionnaire | request

data Letter { user_id: Text, library_id: Text, topic: Topic }

Letter is Json { is_saved = true }

data Letters {}

Letters is jobs.Queue {
  name = "letters"
  Value = Letter
}

// A letter waits this long, so that a run of requests is announced just once.
const delay = 10m

// Whether a letter to this library would reach anyone. Someone who is disabled stays placed.
pub fn has_reader(db: State, tx: Tx, library_id: Str) -> Bool {
  db.placed_at(library_id).any(user_id => tx.members.get(user_id)?.disabled == false)
}

// Sends a letter to each of a library's librarians.
pub fn write_to(db: State, edit tx: Tx, library_id: Str, topic: Topic) {
  for user_id in db.placed_at(library_id) {
    letter = Letter { user_id, library_id, topic }
    if Letters {}.count_for(tx, letter.owner()) == 0 {
      Letters {}.add(edit tx, letter.owner(), letter)
    }
  }
}

fn Letter.owner(self) -> Text { "{@user_id}/{@library_id}/{@topic.name}" }

// Runs until the server stops.
pub fn send_all() {
  (mailer, site_url) = account_mail.read_settings() catch _ { return }
  Letters {}.run_calls(database, :one_peer, job => send(mailer, site_url, job))
}

fn send(mailer: Mailer, site_url: Href, job: jobs.Job<Letter>) {
  time_left = job.added_at + delay - Clock.now()
  if time_left > 0s { fail jobs.again_in(time_left) }

  Letter { user_id, library_id, topic } = job.value
  text = body(database.state(), job.value) else return
  member = database.members().get(user_id) else return
  if member.disabled or database.state().placements.get(user_id) != library_id { return }

  address =
    smtp.Address.parse_international(member.name) else fail jobs.give_up(error.other("bad address"))
  message = smtp.Mail {
    sender: smtp.Mailbox { name: "Who Keeps the Last Copy", address: mailer.sender },
    to: [smtp.Mailbox { name: "", address }],
    subject: subject(topic),
    text: "{text}\n\n{site_url}\n",
  }

  with mail.Transport = mailer.relay { jobs.require_sent(mail.try_send("", message)) }
}

table subject(topic: Topic) -> Str {
  :questionnaire => "Which journals will you keep this year?"
  :request       => "Could you keep a journal for the consortium?"
}

// Returns none if there's no longer anything to say.
fn body(db: State, letter: Letter) -> Text? {
  library = db.library_name(letter.library_id)
  match letter.topic {
    :questionnaire => "This year's questionnaire is waiting for answers from {library}."
    :request => {
      reader = access.librarian(db, letter.user_id)
      if requests.open_to(db, reader, letter.library_id).is_empty() { return none }
      "The coordinator has asked {library} to keep one or more titles that fall short."
    }
  }
}
