// Undoing a load whose Keep has bound its library. undo.tests has the rest of undoing.
import server/scenarios
import ./coverage { EarlierAnswer }
import ./main { play }
import ./scenes {
  Shelves, Start, add_library, add_title, edit_title, five_titles, mark_left, mistaken_keep,
  open_2028, open_office, race, rename, three_libraries, usual_start,
}
import ./holdings { Choice }

with scenarios

// ## After a discard in the open year

test "a promise that a discard relies on stays, unless another library has taken its place" {
  play(() => {
    Shelves { office, alder, birch, cedar, mind, .. } = five_titles()
    if each(false, true) { alder.answer(mind, each(Choice.keep, :wish_to_discard)) }

    open_2028(office)
    alder.load("Mind,Keep\nNature,Keep")
    birch.discard(mind)

    if each(false, true) {
      cedar.answer(mind, :keep)
      expect alder.undo_load() == (2, []) and alder.row(mind).position is :silent
    } else {
      expect alder.undo_load() == (1, [("Mind", :bound)]) and alder.row(mind).position is :promised
    }
  })
}

test "a bound library's renewal of its promise stays once it has cleared a discard" {
  play(() => {
    Shelves { office, alder, birch, cedar, mind, .. } = five_titles()
    alder.answer(mind, :keep)
    birch.discard(mind)
    open_2028(office)
    alder.load("Mind,Keep")
    cedar.discard(mind)
    expect alder.undo_load() == (0, [("Mind", :bound)]) and alder.row(mind).position is :promised
  })
}

// ## After a discard in an earlier year

test "a mistaken Keep goes back, and the earlier keeper is bound again" {
  play(() => {
    Start { office, alder, birch, cedar, mind } = mistaken_keep()
    expect cedar.undo_load() == (1, [])
    expect cedar.row(mind).position is :silent and cedar.row(mind).earlier is none
    expect (cedar.committed(), alder.committed()) == (0, 2) and alder.row(mind).is_bound
    expect alder.answer(mind, :wish_to_discard) fails e and e.message.contains("relies on")
    expect birch.at_risk().is_empty()

    alder.load("Mind,Keep")
    expect alder.undo_load() == (1, [])
    row = alder.row(mind)
    expect row.question.choice is none and row.position is :held_over
    expect row.earlier == EarlierAnswer { choice: :keep, year: 2027 }

    elm = add_library(office, "Elm")
    elm.answer(mind, :wish_to_discard)
    expect elm.stages() == [:waiting]
  })
}

test "a mistaken Keep goes back to a promise that a renaming has outdated" {
  play(() => {
    Start { office, alder, cedar, mind, .. } = usual_start()
    open_2028(office)
    alder.answer(mind, :keep)
    rename(office, mind, "Brain")
    cedar.load("Brain,Keep")
    expect not alder.row(mind).is_bound

    expect cedar.undo_load() == (1, [])
    expect alder.row(mind).is_bound and alder.row(mind).position is :held_over
    expect (alder.committed(), cedar.committed()) == (2, 0)
  })
}

type Meanwhile = withdrawal | discard | report | departure | higher_minimum

test "the Keep stays if a discard has followed, or too few others would be keeping the title" {
  play(() => {
    Start { office, alder, cedar, mind, .. } = mistaken_keep()
    expect cedar.answer(mind, :not_held) fails e and e.message.contains("relies on")
    match each(Meanwhile.all) {
      :withdrawal => alder.answer(mind, :not_held)
      :discard => add_library(office, "Elm").discard(mind)
      :report => alder.report(mind)
      :departure => mark_left(office, alder)
      :higher_minimum => edit_title(office, mind, it => { it.minimum = 2 })
    }

    expect cedar.undo_load() == (0, [("Mind", :bound)])
    expect cedar.row(mind).position is :promised and cedar.row(mind).coverage.promised == 1
  })
}

test "promises that count and libraries that are bound make up the minimum together" {
  play(() => {
    office = open_office()
    ((alder, birch, cedar), elm) = (three_libraries(office), add_library(office, "Elm"))
    isis = add_title(office, "Isis", 2)
    alder.answer(isis, :keep)
    elm.answer(isis, :keep)
    birch.discard(isis)
    open_2028(office)
    alder.answer(isis, :keep)
    cedar.load("Isis,Keep")

    if each(false, true) {
      elm.answer(isis, :not_held)
      expect cedar.undo_load() == (0, [("Isis", :bound)]) and cedar.row(isis).position is :promised
    } else {
      expect cedar.undo_load() == (1, []) and elm.row(isis).position is :held_over
    }
  })
}

// ## Races

test "an undo and a discard that would rely on its promise never both go through" {
  set_time_limit(2m)
  play(() => {
    office = open_office()
    (alder, birch) = (add_library(office, "Alder"), add_library(office, "Birch"))
    mind = add_title(office, "Mind", 1)
    alder.load("Mind,Keep")
    birch.answer(mind, :wish_to_discard)
    _ = race((alder.client, alder.undoing()), (birch.client, birch.discarding(mind)))

    expect alder.undo_offer() is none
    expect (alder.row(mind).position, birch.row(mind).position) is (:promised, :discarded)
      | (:silent, :wishes_to_discard)
  })
}

test "an undo and the earlier keeper's withdrawal never both go through" {
  set_time_limit(2m)
  play(() => {
    Start { alder, cedar, mind, .. } = mistaken_keep()
    wish = alder.answering(mind, :wish_to_discard)
    replies = race((cedar.client, cedar.undoing()), (alder.client, wish))
    expect replies[0].status() == 200
    outcome = (replies[1].status(), alder.row(mind).position, cedar.row(mind).position)
    expect outcome is (400, :held_over, :silent) | (200, :wishes_to_discard, :promised)
  })
}

test "of two libraries that undo at once, the one that's left as the only keeper stays" {
  set_time_limit(2m)
  play(() => {
    Start { office, alder, cedar, mind, .. } = mistaken_keep()
    elm = add_library(office, "Elm")
    elm.load("Mind,Keep")
    alder.answer(mind, :not_held)
    replies = race((cedar.client, cedar.undoing()), (elm.client, elm.undoing()))
    expect replies.all(it => it.status() == 200)
    expect replies.sum(it => it.int_at("went_back")) == 1 and alder.row(mind).coverage.promised == 1
  })
}
