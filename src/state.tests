// These tests break each rule on purpose. The mutations never do, so nothing else would notice if a
// rule were weakened or removed.
import ./holdings { Holding, Holdings }

const promise = Holding.answered(:keep, 2027)
const wish = Holding.answered(:wish_to_discard, 2027)

// Each title needs two copies. Cedar has discarded Mind, relying on Alder and Birch. It would like
// to discard Isis too, but Birch's promise of that is last year's. Dogwood would like to discard
// Mind, as Fir said last year, and Gum has never answered. Fir's set of Isis is missing.
// Hazel has promised both titles, but has left. Each
// library has a user with its id.
fn consortium() -> State {
  due = time.Date.of(2027, 6, 1) else panic("that's a date")
  var db = State { questionnaire: Questionnaire { year: 2027, due } }
  for id in ["alder", "birch", "cedar", "dogwood", "fir", "gum", "hazel"] {
    db.libraries.put(id, Library { name: id })
    db.placements.put(id, id)
  }

  for title in ["Mind", "Isis"] {
    db.journals.put(title, Journal {
      title,
      issn: none,
      length: 1,
      holdings: Holdings { minimum: 2 },
    })

    force(edit db, title, "alder", promise)
  }

  force(edit db, "Mind", "birch", promise)
  force(edit db, "Mind", "cedar", :discarded(2, 2027))
  force(edit db, "Mind", "dogwood", wish)
  force(edit db, "Mind", "fir", :answered(:wish_to_discard, 2026))
  force(edit db, "Isis", "birch", :answered(:keep, 2026))
  force(edit db, "Isis", "cedar", wish)
  force(edit db, "Isis", "fir", :missing)
  for title in ["Mind", "Isis"] { force(edit db, title, "hazel", promise) }
  db.departures["hazel"] = Departure { user_id: "ann", at: Moment.epoch() }
  db.requests.put(("cedar", "Isis"), Private("cedar", Request { year: 2027 }))
  record(edit db, "Mind", "office", :noted("A note"))
  db
}

fn force(edit db: State, title: Str, library: Str, holding: Holding) {
  _ = db.journals.update(title, row => { row.holdings.by_library[library] = holding })
}

fn force_minimum(edit db: State, title: Str, minimum: holdings.Copies) {
  _ = db.journals.update(title, row => { row.holdings.minimum = minimum })
}

fn record(edit db: State, title: Str, user_id: Str, change: Change) {
  event = Event { at: Moment.epoch(), user_id, library_id: db.placements.get(user_id), change }
  db.history.insert((title, "{db.history.size()}"), event)
}

// Adds the entries that an honest mutation would. Only Mind has keepers for a discard to rely on.
fn record_changes(before: State, edit after: State, user_id: Str) {
  for (title, now) in after.journals.all().to_list() {
    was = before.journals.get(title) else continue
    if was.terms() != now.terms() {
      record(edit after, title, user_id, :set_terms(was.terms(), now.terms()))
    }

    holding = now.holdings.by_library.get(user_id) else continue
    if was.holdings.by_library.get(user_id) == holding { continue }
    record(edit after, title, user_id, match holding {
      :answered(choice, year) => :answered(choice, year)
      :discarded(_, _) => :discarded(["alder", "birch"])
      :missing => :reported_missing("Flood")
      :outdated(_, _) => continue
    })
  }
}

fn force_year(edit db: State, year: Int) {
  if edit db.questionnaire is some(open) { open.year = year }
}

// Returns the name of the rule that this edit breaks. The user "office" is a coordinator.
fn broken_by(user_id: Str, is_recorded: Bool = true, make_edit: fn(edit State)) -> Text? {
  role: Role = if user_id == "office" { :coordinator } else { :librarian }
  before = consortium()
  var after = copy before, tx = saved_state.fake_tx(user_id, Moment.epoch(), role.rank())
  make_edit(edit after)
  if is_recorded { record_changes(before, edit after, user_id) }
  saved_state.run_rules(before, after, edit tx)
  tx.broken_rule.map(rule => "{rule.text()}")
}

test "only a coordinator sets someone else's name" {
  expect broken_by(each("ann", "office"), db => db.names.put("ann", "Ann")) is none
  expect broken_by("bo", db => db.names.put("ann", "Ann")) is not none
}

test "only a coordinator changes the libraries, the people, the titles or the year" {
  user = each("alder", "office")
  broken = [
    broken_by(user, db => db.libraries.put("elm", Library { name: "Elm" })),
    broken_by(user, db => {
      db.departures["gum"] = Departure { user_id: user, at: Moment.epoch() }
    }),
    broken_by(user, db => db.departures.clear()),
    broken_by(user, db => db.placements.put("alder", "birch")),
    broken_by(user, db => db.journals.remove("Isis")),
    broken_by(user, db => force_minimum(edit db, "Isis", 1)),
    broken_by(user, db => {
      _ = db.journals.update("Isis", row => {
        row.issn = "0021-1753"
        row.holdings.outdate(2027)
      })
    }),
    broken_by(user, db => {
      _ = db.journals.update("Isis", row => { row.length = 2 })
    }),
    broken_by(user, db => force_year(edit db, 2028)),
  ]
  expect broken.all(rule => (rule is none) == (user == "office"))
}

test "an earlier year is never reopened" {
  expect broken_by("office", db => force_year(edit db, 2026)) == "an earlier year is never reopened"
}

test "only a library answers for itself, and for this year" {
  rule = "only a library answers for itself, and for this year"
  expect broken_by("birch", db => force(edit db, "Isis", "birch", promise)) is none
  expect broken_by(each("cedar", "office", ""), db => force(edit db, "Isis", "birch", promise))
    == rule
  expect broken_by("birch", db => force(edit db, "Isis", "birch", :answered(:keep, 2028))) == rule
}

test "a library that has left doesn't answer, discard or report" {
  holding = each(wish, Holding.missing)
  expect broken_by("hazel", db => force(edit db, "Isis", "hazel", holding))
    == "a library that has left doesn't answer, discard or report"
}

test "a departure says who marked it, and when" {
  honest = Departure { user_id: "office", at: Moment.epoch() }
  (library, mark) = each(
    ("gum", Departure { ..honest, user_id: "ann" }),
    ("gum", Departure { ..honest, at: Moment.epoch() + 1s }),
    ("hazel", honest),
  )
  expect broken_by("office", db => { db.departures[library] = mark })
    == "a departure says who marked it, and when"
}

test "a renaming outdates this year's answers, and changes no others" {
  rule = "a renaming outdates this year's answers, and changes no others"
  (title, is_outdated) = (each("ISIS", "Osiris"), each(true, false))
  broken = broken_by("office", db => {
    _ = db.journals.update("Isis", row => {
      row.title = title
      if is_outdated { row.holdings.outdate(2027) }
    })
  })

  expect broken == match (title == "Osiris", is_outdated) {
    (true, false) => some(rule)
    (false, true) => some("only a library answers for itself, and for this year")
    else => none
  }

  (library, holding) = each(("gum", promise), ("birch", promise), ("alder", Holding.missing))
  expect broken_by("office", db => {
    _ = db.journals.update("Isis", row => {
      row.title = "Osiris"
      row.holdings.outdate(2027)
      row.holdings.by_library[library] = holding
    })
  }) == rule
}

test "a discard follows this year's wish to discard" {
  library = each("fir", "gum")
  expect broken_by(library, db => force(edit db, "Mind", library, :discarded(2, 2027)))
    == "a discard follows this year's wish to discard"
}

test "a discard needs enough promises from this year" {
  expect broken_by("dogwood", db => force(edit db, "Mind", "dogwood", :discarded(2, 2027))) is none
  expect broken_by("dogwood", db => force(edit db, "Mind", "dogwood", :discarded(1, 2027)))
    is not none
  expect broken_by("cedar", db => force(edit db, "Isis", "cedar", :discarded(2, 2027)))
    == "a discard needs enough promises from this year"
}

test "after a discard, no withdrawal goes below the minimum" {
  expect broken_by("alder", db => force(edit db, "Isis", "alder", wish)) is none
  expect broken_by("alder", db => force(edit db, "Mind", "alder", wish))
    == "after a discard, no withdrawal goes below the minimum"
}

test "only a library reports its set, which it may do while it's bound" {
  expect broken_by("alder", db => force(edit db, "Mind", "alder", :missing)) is none
  expect broken_by(each("birch", "office"), db => force(edit db, "Mind", "alder", :missing))
    == "only a library answers for itself, and for this year"
}

test "a missing set was promised, and is promised when it's found" {
  rule = "a missing set was promised, and is promised when it's found"
  library = each("cedar", "gum")
  expect broken_by(library, db => force(edit db, "Isis", library, :missing)) == rule
  expect broken_by("fir", db => force(edit db, "Isis", "fir", wish)) == rule
}

test "a discard is final" {
  expect broken_by("cedar", db => force(edit db, "Mind", "cedar", promise)) == "a discard is final"
  expect broken_by("office", db => db.journals.remove("Mind")) == "a discard is final"
}

test "a minimum isn't lowered below what a discard relied on" {
  expect broken_by("office", db => force_minimum(edit db, "Mind", 3)) is none
  expect broken_by("office", db => force_minimum(edit db, "Mind", 1))
    == "a discard keeps as many promises as it relied on"
}

test "a title's history is complete" {
  unrecorded = broken_by("office", is_recorded: false, db => force_minimum(edit db, "Isis", 3))
  expect unrecorded == "each change to a title is in its history"
}

test "an answer needs an entry of its own, and a note won't do" {
  broken = broken_by("birch", is_recorded: false, db => {
    force(edit db, "Isis", "birch", promise)
    record(edit db, each("Isis", "Mind"), "birch", :noted("We'll keep it"))
  })

  expect broken == "each change to a title is in its history"
}

// Dogwood gives Mind this holding, and writes that entry about it.
fn broken_by_entry(holding: Holding, change: Change) -> Text? {
  broken_by("dogwood", is_recorded: false, db => {
    force(edit db, "Mind", "dogwood", holding)
    record(edit db, "Mind", "dogwood", change)
  })
}

const untrue = "an entry says what was really done"

test "an entry has the answer, the year and the keepers that were saved" {
  discard = Holding.discarded(2, 2027)
  expect broken_by_entry(promise, :answered(:keep, 2027)) is none
  expect broken_by_entry(promise, :answered(:not_held, 2027)) == untrue
  expect broken_by_entry(promise, :answered(:keep, 2026)) == untrue
  expect broken_by_entry(promise, :discarded(["alder", "birch", "dogwood"])) == untrue
  expect broken_by_entry(wish, :answered(:wish_to_discard, 2027)) == untrue

  expect broken_by_entry(discard, :discarded(["alder", "birch"])) is none
  expect broken_by_entry(discard, :discarded(["alder"])) == untrue
  expect broken_by_entry(discard, :discarded(["alder", "fir"])) == untrue
}

test "an entry tells a report and a finding from an answer" {
  expect broken_by_entry(promise, each(Change.found(2027), Change.reported_missing("Flood")))
    == untrue

  entry = each(Change.found(2027), Change.found(2026), Change.answered(:keep, 2027))
  broken = broken_by("fir", is_recorded: false, db => {
    force(edit db, "Isis", "fir", promise)
    record(edit db, "Isis", "fir", entry)
  })

  expect broken == if entry == :found(2027) { none } else { some(untrue) }
}

test "an entry has the title's terms as they were, and as they are" {
  was = Terms { title: "Isis", issn: none, length: 1, minimum: 2 }
  now = Terms { ..was, minimum: 3 }
  wrong: Change = each(
    Change.set_terms(was, Terms { ..now, issn: "0021-1753" }),
    Change.set_terms(Terms { ..was, length: 2 }, now),
    Change.set_terms(none, now),
    Change.listed("Isis", 3),
  )
  broken = broken_by("office", is_recorded: false, db => {
    force_minimum(edit db, "Isis", 3)
    record(edit db, "Isis", "office", wrong)
  })

  expect broken == untrue
}

test "a title's history is never rewritten" {
  rule = "a title's history is never rewritten"
  expect broken_by("office", db => db.history.remove(("Mind", "0"))) == rule
  expect broken_by("office", db => {
    _ = db.history.update(("Mind", "0"), event => { event.change = :noted("Another note") })
  }) == rule
}

test "nothing enters a history in someone else's name, or at another time" {
  honest = Event {
    at: Moment.epoch(),
    user_id: "birch",
    library_id: "birch",
    change: :noted("Hello"),
  }

  forged = each(
    Event { ..honest, user_id: "alder" },
    Event { ..honest, library_id: "alder" },
    Event { ..honest, library_id: none },
    Event { ..honest, at: Moment.epoch() + 1s },
  )
  expect broken_by("birch", db => db.history.insert(("Mind", "new"), honest)) is none
  expect broken_by("birch", db => db.history.insert(("Mind", "new"), forged))
    == "nothing enters a history in someone else's name, or at another time"
}

test "only a coordinator asks, and only that library replies" {
  (user, reply) =
    (each("alder", "cedar", "office"), Private("cedar", Request { year: 2027, declined: "No" }))
  may_ask = broken_by(user, db => db.requests.put(("cedar", "Mind"), reply)) is none
  may_reply = broken_by(user, db => db.requests.put(("cedar", "Isis"), reply)) is none
  expect may_ask == (user == "office") and may_reply == (user != "alder")
}

test "a library that has answered stays listed" {
  expect broken_by("office", db => db.libraries.remove("gum")) is none
  expect broken_by("office", db => db.libraries.remove("alder")) is not none
}

// Birch's load renews its promise of Isis.
fn renewal() -> LastLoad {
  replaced =
    Map.of(["Isis"], id => (Text(id), Replacement { was: :answered(:keep, 2026), now: promise }))
  LastLoad { id: "0", user_id: "birch", at: Moment.epoch(), year: 2027, replaced }
}

test "a load is remembered as it was, and only by its own library" {
  var (library, load) = ("birch", renewal())
  slip = each(0..=7)
  match slip {
    1 => library = "alder"
    2 => load.user_id = "alder"
    3 => load.at += 1s
    4 => load.year = 2028
    5 => load.replaced["Isis"] = Replacement { was: none, now: promise }
    6 => load.replaced["Isis"] = Replacement { was: :answered(:keep, 2026), now: wish }
    7 => load.replaced["Mind"] = Replacement { was: wish, now: promise }
    else => {}
  }

  broken = broken_by("birch", db => {
    force(edit db, "Isis", "birch", promise)
    db.last_loads.put(library, load)
  })

  rule = "a load is remembered as it was, and only by its own library"
  expect broken == if slip == 0 { none } else { some(rule) }
}

// Birch has loaded its renewal, and `meanwhile` has followed. Returns the rule that's broken
// by an undo which leaves Birch with that entry for Isis.
fn broken_by_undo(
  entry: Holding?,
  user_id: Str = "birch",
  says: Change? = :undid_load(none, 2027),
  meanwhile: fn(edit State),
) -> Text? {
  var before = consortium()
  force(edit before, "Isis", "birch", promise)
  before.last_loads.put("birch", renewal())
  meanwhile(edit before)

  var after = copy before, tx = saved_state.fake_tx(user_id, Moment.epoch(), Role.librarian.rank())
  _ = after.journals.update("Isis", row => {
    _ = row.holdings.by_library.swap_remove("birch")
    if entry is some(holding) { row.holdings.by_library["birch"] = holding }
  })

  after.last_loads.remove("birch")
  if says is some(change) { record(edit after, "Isis", user_id, change) }
  saved_state.run_rules(before, after, edit tx)
  tx.broken_rule.map(rule => "{rule.text()}")
}

const old_promise = Holding.answered(:keep, 2026)

test "an undo only puts back what its library's last load replaced" {
  rule = "an undo only puts back what its library's last load replaced, and records that"
  expect broken_by_undo(old_promise, _ => {}) is none
  expect broken_by_undo(each(none, some(wish), some(Holding.answered(:keep, 2025))), _ => {})
    == rule

  expect [
    broken_by_undo(old_promise, db => force(edit db, "Isis", "birch", wish)),
    broken_by_undo(old_promise, db => record(edit db, "Isis", "birch", :answered(:keep, 2027))),
    broken_by_undo(old_promise, db => force_year(edit db, 2028)),
    broken_by_undo(old_promise, db => db.last_loads.put("birch", LastLoad {
      ..renewal(),
      replaced: Map(),
    })),
    broken_by_undo(old_promise, db => {
      db.departures["birch"] = Departure { user_id: "ann", at: Moment.epoch() }
    }),
  ].all(broken => broken == rule)
}

test "an undo leaves a title to earlier promises only if they're enough, and no discard is this year's" {
  rule = "after a discard, no undo leaves too few libraries committed"
  expect broken_by_undo(old_promise, db => force(edit db, "Isis", "cedar", :discarded(2, 2027)))
    == rule

  slip = each(0..=6)
  was = if slip == 1 { none } else { some(old_promise) }
  broken = broken_by_undo(was, db => {
    force(edit db, "Isis", "cedar", :discarded(1, 2026))
    match slip {
      1 => _ = db.last_loads.update("birch", load => {
        load.replaced["Isis"] = Replacement { was, now: promise }
      })
      2 => force(edit db, "Isis", "gum", :discarded(1, 2027))
      3 => force(edit db, "Isis", "alder", wish)
      4 => force(edit db, "Isis", "alder", :missing)
      5 => db.departures["alder"] = Departure { user_id: "ann", at: Moment.epoch() }
      6 => force_minimum(edit db, "Isis", 3)
      else => {}
    }
  })

  expect broken == if slip == 0 { none } else { some(rule) }
}

test "no earlier answer comes back without the library's own load" {
  rule = "only a library answers for itself, and for this year"
  expect broken_by_undo(old_promise, user_id: "alder", _ => {}) == rule
  expect broken_by_undo(old_promise, db => db.last_loads.remove("birch")) == rule
}

test "an undo needs an entry, which says what the answer now is" {
  wrong: Change = each(
    Change.undid_load(:keep, 2027),
    Change.undid_load(none, 2026),
    Change.answered(:keep, 2026),
  )
  expect broken_by_undo(old_promise, says: wrong, _ => {}) == untrue
  expect broken_by_entry(promise, :undid_load(:keep, 2027)) == untrue

  was = each(none, some(old_promise), some(Holding.outdated(:keep, 2027)))
  var load = renewal()
  load.replaced["Isis"] = Replacement { was, now: promise }
  expect broken_by_undo(was, says: none, db => db.last_loads.put("birch", load))
    == "an undo only puts back what its library's last load replaced, and records that"
}
