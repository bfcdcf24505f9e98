// Plays random years on the real server and on a plain model of NOTES.md, and compares them after
// each step. The model calls none of the server's code.
import random
import extra/data_table { Query }
import server/scenarios { TestClient }
import ./coverage { Coverage, Position }
import ./holdings { Choice, Copies }
import ./journal { Meters, SetLength }
import ./loads { Load }
import ./main { play }
import ./requests { Ask }
import ./scenes {
  Librarian, add_library, add_title, edit_title, mark_left, open_2028, open_office, undo_mark,
}
import ./shortfalls { NextStep }
import ./tallies { Tally }
import ./titles
import ./history
import ./overview
import ./libraries

type Asking = unasked | asked | declined

// One library's set of one title. `relied_on` is 0 until it's discarded.
data ModelSet {
  choice: Choice? = none,
  year: Int = 0,
  relied_on: Int = 0,
  discarded_in: Int? = none,
  is_missing: Bool = false,
  has_left: Bool = false,
  asking: Asking = :unasked,
  has_granted: Bool = false,
  loaded: Loaded? = none,
}

// What a set had before its library's last load answered it, and what that load did to its request.
// `is_stale` is set once it's been renamed, or the library has done anything more with it.
data Loaded {
  choice: Choice?,
  year: Int,
  had_granted: Bool,
  declined: Bool,
  is_stale: Bool = false,
}

data ModelTitle {
  id: Text,
  name: Text,
  length: Meters,
  minimum: Copies,
  sets: List<ModelSet>,
  entries: Int = 1,
}

type Step =
  | answer(Choice)
  | confirm
  | set_minimum(Copies)
  | ask
  | decline
  | cancel
  | report
  | find
  | rename

const steps: List<Step> = [
  :answer(:keep), :answer(:keep), :answer(:wish_to_discard), :answer(:wish_to_discard),
  :answer(:not_held), :confirm, :confirm, :set_minimum(1), :set_minimum(2), :ask, :ask, :decline,
  :cancel, :report, :find, :rename,
]

fn Step.is_librarians(self) -> Bool { self is :answer(_) | :confirm | :decline | :report | :find }

fn ModelTitle.promised(self, year: Int) -> Size {
  @sets.count(
    it => it.choice == :keep and it.year == year and not it.is_missing and not it.has_left
  )
}

fn ModelTitle.is_short(self, year: Int) -> Bool { @promised(year) < @minimum }

fn ModelTitle.is_bound(self, set: ModelSet, year: Int) -> Bool {
  set.choice == :keep
    and not set.is_missing
    and not set.has_left
    and @sets.any(it => it.relied_on > 0)
    and @promised(year) - Int(set.year == year) < @minimum
}

fn ModelTitle.position(self, set: ModelSet, year: Int) -> Position {
  if set.relied_on > 0 { return :discarded }
  if set.has_left { return :left }
  if set.is_missing { return :missing }
  if set.year != year {
    return if @is_bound(set, year) { :held_over } else { :silent }
  }

  match set.choice {
    some(:keep) => :promised
    some(:wish_to_discard) => :wishes_to_discard
    else => :not_held
  }
}

fn ModelTitle.committed(self, year: Int) -> Size {
  @sets.count(it => @position(it, year) is :promised | :held_over)
}

fn ModelTitle.could_help(self, set: ModelSet, year: Int) -> Bool {
  @is_short(year) and @position(set, year) is :silent | :held_over | :wishes_to_discard
}

// Returns whether the step is accepted.
fn ModelTitle.apply(edit self, step: Step, library: Int, year: Int) -> Bool {
  var set = copy @sets[library]
  entries = copy @entries
  if set.has_left and step.is_librarians() { return false }
  match step {
    :answer(choice) => {
      if set.relied_on > 0 or set.is_missing or (choice != :keep and @is_bound(set, year)) {
        return false
      }

      if set.choice != choice or set.year != year { @entries += 1 }
      if choice != :keep and set.has_granted and set.asking is :asked { set.asking = :declined }
      set = ModelSet { ..set, choice, year }
    }
    :confirm => {
      if @position(set, year) is not :wishes_to_discard or @is_short(year) { return false }
      (set.relied_on, set.discarded_in) = (@minimum, year)
      @entries += 1
    }
    :rename => {
      for edit it in @sets {
        if it.year == year { it.year -= 1 }
        if edit it.loaded is some(loaded) { loaded.is_stale = true }
      }

      @name += "s"
      @entries += 1
      return true
    }
    :report => {
      if set.choice != :keep or set.is_missing { return false }
      set.is_missing = true
      @entries += 1
    }
    :find => {
      if not set.is_missing { return false }
      set = ModelSet { ..set, year, is_missing: false }
      @entries += 1
    }
    :set_minimum(minimum) => {
      if @sets.any(it => it.relied_on > minimum) { return false }
      if minimum != @minimum { @entries += 1 }
      @minimum = minimum
    }
    :ask => if set.asking is :unasked {
      if not @could_help(set, year) { return false }
      set.asking = :asked
    }
    :decline => if set.asking is :asked { set.asking = :declined } else { return false }
    :cancel => {
      if set.asking is :declined { return false }
      set.asking = :unasked
      if edit set.loaded is some(loaded) { loaded.had_granted = false }
    }
  }

  if step.is_librarians() and @entries > entries and edit set.loaded is some(loaded) {
    loaded.is_stale = true
  }

  is_promising = set.choice == :keep and set.year == year
  set.has_granted = set.asking is :asked and (set.has_granted or is_promising)
  @sets[library] = set
  true
}

fn ModelTitle.coverage(self, year: Int) -> Coverage {
  positions = @sets.map(set => @position(set, year))
  is_kept = positions.any(it => it is :promised | :held_over)
  Coverage {
    status: if not @is_short(year) { :covered } else if is_kept { :short } else { :no_keeper },
    minimum: @minimum,
    promised: @promised(year),
    held_over: positions.count(it => it is :held_over),
    wishing: positions.count(it => it is :wishes_to_discard),
    silent: positions.count(it => it is :silent),
  }
}

fn ModelTitle.next_step(self, year: Int) -> NextStep? {
  if not @is_short(year) { return none }
  helpers = @sets.filter(set => @could_help(set, year))
  if @promised(year) + helpers.count(it => it.asking is :asked) >= @minimum { return :wait }
  has_holder =
    helpers.any(it => it.asking is :unasked and it.choice is some(:keep | :wish_to_discard))
  if has_holder { :ask } else { :look_further }
}

fn send(step: Step, office: TestClient, library: Librarian, id: Str, year: Int) {
  ask = Ask { journal_id: id, library_id: library.library_id }
  match step {
    :answer(choice) => library.answer(id, choice)
    :confirm => library.client.send(library.discarding(id))
    :set_minimum(minimum) => edit_title(office, id, it => { it.minimum = minimum })
    :rename => edit_title(office, id, it => { it.title = "{it.title}s" })
    :report => library.report(id)
    :find => library.find(id)
    :ask => office.send(Server.requests.ask(year, [ask]))
    :decline => library.client.send(library.declining(id, "No room"))
    :cancel => office.send(Server.requests.cancel(year, ask))
  }
}

// Marks the library as having left, or undoes that.
fn toggle_mark(
  office: TestClient,
  librarian: Librarian,
  library: Int,
  edit titles: List<ModelTitle>,
  year: Int,
) {
  (had_left, were_short) = (titles[0].sets[library].has_left, titles.count(it => it.is_short(year)))
  for edit title in titles { title.sets[library].has_left = not had_left }
  if had_left { return undo_mark(office, librarian) }
  expect mark_left(office, librarian) == titles.count(it => it.is_short(year)) - were_short
}

// Returns the button that a sheet presses for this title. `cells` has the answer on each of its
// lines.
fn ModelTitle.loaded(self, set: ModelSet, year: Int, cells: [Text], load: Load) -> Choice? {
  is_unanswered = @position(set, year) is :silent | :held_over
  if cells.is_empty() {
    had_it = set.choice is some(:keep | :wish_to_discard)
    return if load.answers_the_rest and is_unanswered and not had_it { :not_held } else { none }
  }

  if load.picked is not none {
    return if is_unanswered { load.picked } else { none }
  }

  match (cells.has("Keep"), cells.has("Wish to discard"), cells.has("Don't hold")) {
    (true, false, false) => :keep
    (false, true, false) => :wish_to_discard
    (false, false, true) => :not_held
    else => none
  }
}

// Loads a sheet with up to two lines for each title.
fn load_sheet(
  librarian: Librarian,
  library: Int,
  edit titles: List<ModelTitle>,
  year: Int,
  seed: u64,
) {
  var dice = random.new(seed)
  words = ["", "Maybe", "Keep", "Wish to discard", "Don't hold"]
  picked = Choice.all.get(dice.below(9))
  heading = if picked is none { "Title,Answer" } else { "Title,Note" }
  var load = Load { sheet: heading, picked, answers_the_rest: dice.below(2) == 0 }
  var answered = Map<Text, Loaded>()
  for edit title in titles {
    var cells = List<Text>()
    for _ in 0..dice.below(3) { cells.push(words[dice.below(words.size)]) }
    for cell in cells { load.sheet.add("\n{title.name},{cell}") }
    choice = title.loaded(title.sets[library], year, cells, load) else continue
    was = copy title.sets[library]
    if title.apply(:answer(choice), library, year)
        and (was.choice, was.year) != (some(choice), year) {
      answered[title.id] = Loaded {
        choice: was.choice,
        year: was.year,
        had_granted: was.has_granted,
        declined: title.sets[library].asking != was.asking,
      }
    }
  }

  if not answered.is_empty() {
    for edit title in titles { title.sets[library].loaded = answered.get(title.id) }
  }

  if titles[0].sets[library].has_left {
    expect librarian.saving(load) fails e and e.kind is :forbidden
  } else {
    librarian.client.send(librarian.saving(load))
  }
}

// Returns whether the set goes back.
fn ModelTitle.undo(edit self, library: Int, loaded: Loaded, year: Int) -> Bool {
  var set = copy @sets[library]
  if loaded.is_stale { return false }
  set = ModelSet { ..set, choice: loaded.choice, year: loaded.year }
  if @is_bound(@sets[library], year) {
    var after = copy self
    after.sets[library] = set
    if @sets.any(it => it.discarded_in == year) or after.committed(year) < @minimum { return false }
  }

  if loaded.declined { set.asking = :asked }
  is_promising = set.choice == :keep and set.year == year
  set.has_granted = set.asking is :asked and (loaded.had_granted or is_promising)
  @sets[library] = set
  @entries += 1
  true
}

fn undo_sheet(librarian: Librarian, library: Int, edit titles: List<ModelTitle>, year: Int) {
  answered = titles.count(it => it.sets[library].loaded is not none)
  if answered == 0 or titles[0].sets[library].has_left {
    expect librarian.undo_offer() is none
    return
  }

  expect librarian.undo_offer()?.titles == answered
  var left_alone = List<Text>()
  for edit title in titles {
    loaded = title.sets[library].loaded.take() else continue
    if not title.undo(library, loaded, year) { left_alone.push(title.name) }
  }

  (went_back, reasons) = librarian.undo_load()
  expect went_back == answered - left_alone.size and reasons.map(it => it.0) == left_alone
}

fn compare_title(office: TestClient, title: ModelTitle, year: Int) {
  expect office.send(Server.titles.standing(title.id)).coverage == title.coverage(year)
  expect office.send(Server.history.of_title(title.id)).size == title.entries

  shortfalls = copy office.send(Server.shortfalls.list(Query {})).page.rows
  expect shortfalls.first_where(row => row.id == title.id)?.next_step == title.next_step(year)

  is_unwanted = title.coverage(year).status is :no_keeper and title.coverage(year).wishing > 0
  expect office.send(Server.overview.consortium()).unwanted.any(row => row.id == title.id)
    == is_unwanted
}

fn compare_library(librarian: Librarian, library: Int, titles: [ModelTitle], year: Int) {
  var tally = Tally {}, asked = List<Text>(), to_hold_on_to = 0
  for title in titles {
    set = title.sets[library]
    (row, position) = (librarian.row(title.id), title.position(set, year))
    expect (row.position, row.is_bound) == (position, title.is_bound(set, year))

    if set.asking is :asked and title.could_help(set, year) { asked.push(title.name) }
    if title.committed(year) < set.relied_on { to_hold_on_to += 1 }

    if position is :silent | :held_over { tally.unanswered += 1 }
    if position is :discarded { tally.freed += title.length }
    if position is :promised | :held_over {
      tally.kept += 1
      tally.committed += title.length
    }
  }

  expect librarian.asked_for() == asked
  expect librarian.at_risk().size == to_hold_on_to
  expect librarian.client.send(Server.libraries.list())[library].tally == tally
}

fn model_title(office: TestClient, name: Str, length: SetLength) -> ModelTitle {
  id = add_title(office, name, 1, length: length)
  ModelTitle { id, name, length, minimum: 1, sets: List.filled(4, ModelSet {}) }
}

test "the server agrees with a plain model through two years" (seed: u64) with scenarios {
  set_time_limit(5m)
  play(() => {
    office = open_office()
    librarians = ["Alder", "Birch", "Cedar", "Dogwood"].map(name => add_library(office, name))
    var titles: List<ModelTitle> = [
      model_title(office, "Isis", 2),
      model_title(office, "Mind", 3.5),
    ]
    var dice = random.new(seed)
    for year in [2027, 2028] {
      for _ in 0..40 {
        (step, library, at) = (steps[dice.below(steps.size)], dice.below(4), dice.below(2))
        is_shut_out = titles[at].sets[library].has_left and step.is_librarians()
        if titles[at].apply(step, library, year) {
          send(step, office, librarians[library], titles[at].id, year)
        } else {
          expect send(step, office, librarians[library], titles[at].id, year) fails e
            and e.kind == if is_shut_out { :forbidden } else { :invalid }
        }

        if dice.below(if titles[0].sets[library].has_left { 2 } else { 12 }) == 0 {
          toggle_mark(office, librarians[library], library, edit titles, year)
        }

        if dice.below(5) == 0 {
          load_sheet(librarians[library], library, edit titles, year, u64(dice.below(1 << 30)))
          compare_library(librarians[library], library, titles, year)
        }

        if dice.below(3) == 0 {
          undo_sheet(librarians[library], library, edit titles, year)
          compare_library(librarians[library], library, titles, year)
        }

        onlooker = dice.below(4)
        compare_title(office, titles[at], year)
        compare_library(librarians[onlooker], onlooker, titles, year)
      }

      if year == 2027 { open_2028(office) }
      for edit title in titles {
        for edit set in title.sets {
          set = ModelSet { ..set, asking: :unasked, has_granted: false, loaded: none }
        }
      }
    }
  })
}
