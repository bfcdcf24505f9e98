// Listing the titles in a sheet that title_sheets.stet has read.
import server/backend { Tx }
import ./catalog { Details }
import ./changes
import ./state { State }
import ./title_sheets { Line, refusal }

// `skipped` has the titles that were already listed, by name or by ISSN.
pub data Imported { added: Int = 0, skipped: List<Text> = [] }

const name_is_repeated = "An earlier line has that title with a different ISSN. If this is another journal, add its place or years."

// Fails at the first line whose ISSN shows that it's another journal than one of the same name, on
// an earlier line or in the catalog. `list_new` would skip that line as already listed.
pub fn check_for_namesakes(db: State, lines: [(Int, Line)]) {
  claim if succeeds { gives_each_name_one_issn(lines) }

  var issn_by_name = Map<Text, Text>()
  for at, (number, line) in lines {
    invariant every (_, earlier) in lines[..at] {
      if earlier.name_and_issn() is some((name, issn)) { issn_by_name.get(name) == issn }
    }

    (name, issn) = line.name_and_issn() else continue
    if issn_by_name.get_or_insert(name, issn) != issn {
      fail refusal("line {number}: {name_is_repeated}")
    }

    listed = catalog.issns_under(db, name)
    if not listed.is_empty() and not listed.has(issn) {
      fail refusal("line {number}: {catalog.name_is_taken}")
    }
  }
}

pub fn list_new(edit db: State, edit tx: Tx, lines: [(Int, Line)]) -> Imported {
  var imported = Imported {}
  for (_, line) in lines {
    invariant only_adds_titles(old db, db) and only_records_listings(old db, db)

    details = Details {
      title: line.title,
      issn: line.issn,
      length: line.meters,
      minimum: line.copies,
    }

    if catalog.is_listed(db, details) {
      imported.skipped.push(line.title)
    } else {
      _ = catalog.insert(edit db, edit tx, details)
      imported.added += 1
    }
  }

  imported
}

// ## The words that claims are written in

pub spec fn gives_each_name_one_issn(lines: [(Int, Line)]) -> Bool {
  every (_, one) in lines {
    every (_, other) in lines {
      if one.name_and_issn() is some(first) and other.name_and_issn() is some(second) {
        first.0 != second.0 or first.1 == second.1
      }
    }
  }
}

// Each new title has an entry in the history, and no answers.
spec fn only_adds_titles(was: State, now: State) -> Bool {
  every id: Text {
    identical(now.journals.row(id), was.journals.row(id))
      or (was.journals.row(id) is none
        and now.journals.row(id) is some(added)
        and added.holdings.by_library.size == 0
        and changes.gains_entry(was.history, now.history, id, none))
  }
}

// The history has only been added to, and each new entry lists one of those titles.
spec fn only_records_listings(was: State, now: State) -> Bool {
  every key: (Text, Text) {
    if was.history.row(key) is none and now.history.row(key) is some(event) {
      was.journals.row(key.0) is none
        and now.journals.row(key.0) is some(added)
        and event.change == :set_terms(none, added.terms())
    } else {
      identical(now.history.row(key), was.history.row(key))
    }
  }
}
