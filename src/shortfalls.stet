// The coordinator's list of the titles that fall short, and of whom to ask about each.
import fields
import text_search
import extra/data_table { Query, ServerPage }
import extra/text_order
import server/backend { Staff }
import ./access { Viewer }
import ./advice { extra_load, lacking, share, tally }
import ./coverage { Coverage }
import ./holdings { Holdings, Round }
import ./journal { Journal, Meters, SetLength }
import ./requests
import ./state { Request, State }
import ./suggestions { Need, load_of }
import ./tallies

part shortfalls_proof

// A `holder` has said, this year or before, that it has a set. An `unheard` library has never
// answered about the title, so it can be asked but isn't suggested.
pub type Approach = suggested | asked | declined | holder | unheard

// A library that might still promise a title. `reason` is why it declined, and `planned` is what
// it would have committed if it granted every request and suggestion.
pub data Prospect {
  key library_id: Text,
  library: Text,
  committed: Meters,
  is_bound: Bool,
  approach: Approach,
  reason: Text?,
  planned: Meters = 0,
}

pub type NextStep = ask | wait | look_further

pub data Shortfall {
  key id: Text,
  title: Text,
  length: SetLength,
  coverage: Coverage,
  prospects: List<Prospect>,
  next_step: NextStep = :look_further,
}

pub Shortfall is fields.Fields

pub data Shortfalls { year: Int, page: ServerPage<Shortfall> }

export query list(staff: Staff, db: State, query: Query) -> Shortfalls {
  claim if succeeds {
    every row in result.page.rows { advice.is_sound(row, db) }
  }

  rows = advise(db, access.coordinator(db, staff))
  Shortfalls { year: db.year(), page: query.page_of(matching(rows, query)) }
}

// Puts the worst first.
fn matching(take rows: List<Shortfall>, query: Query) -> List<Shortfall> {
  claim every row in result {
    any found in old rows { identical(found, row) }
  }

  (words, steps) = (query.search_words(), query.filter_values("next_step"))
  rows.retain(row => words.all(word => text_search.contains(row.title, word)))
  rows.retain(row => steps.is_empty() or steps.has(row.next_step.name))
  text_order.sort_by(edit rows, row => row.title)
  rows.sort_by(row => Int(row.coverage.status))
  rows
}

fn advise(db: State, viewer: Viewer) -> List<Shortfall> {
  proved require viewer.is_coordinator
  claim advice.lists_each_shortfall(result, db) and advice.shows_planned_loads(result)
  claim every row in result { advice.is_sound(row, db) }

  titles = access.titles(db, viewer)
  members = by_commitment(db, viewer, titles)
  var rows = find_all(db, viewer, titles, members)
  spec found = rows
  add_suggestions(edit rows, Map.of(members, member => (member.id, member.committed)))
  prove every i, row in rows { advice.is_true_row(row, db) } by { stays_true(found[i], row, db) }
  rows
}

data Member { id: Text, name: Text, committed: Meters }

// Returns the lightest first.
fn by_commitment(db: State, viewer: Viewer, titles: [(Text, Journal)]) -> List<Member> {
  proved require identical(titles, db.journals.entries())
  claim are_true_members(result, db)

  access.libraries(db, viewer)
    .map(it => Member {
      id: it.id,
      name: it.name,
      committed: tallies.of_library(titles, it.id, db.round()).committed,
    })
    .sorted_by(member => member.committed.units)
}

spec fn are_true_members(members: [Member], db: State) -> Bool {
  members.all_distinct(it => it.id)
    and (every id: Text {
      db.libraries.row(id) is none or any it in members { it.id == id }
    })
    and every it in members {
      db.libraries.row(it.id)?.name == it.name
        and it.committed.units == tallies.commitment(db.journals.entries(), it.id, db.round())
    }
}

fn find_all(
  db: State,
  viewer: Viewer,
  titles: [(Text, Journal)],
  members: [Member],
) -> List<Shortfall> {
  proved require viewer.is_coordinator and are_true_members(members, db)
  proved require identical(titles, db.journals.entries())
  claim advice.lists_each_shortfall(result, db)
  claim every row in result { advice.is_true_row(row, db) and is_fresh(row) }

  (library_ids, round) = (access.library_ids(db, viewer), db.round())
  var rows = List<Shortfall>()
  for done, (id, saved) in titles {
    invariant every row in rows {
      every i in done..titles.size { titles[i].0 != row.id }
    }

    // Each title so far that falls short has a row.
    invariant every (earlier, title) in titles[..done] {
      coverage.promises(title.holdings, db.round()) >= title.holdings.minimum
        or any row in rows { row.id == earlier }
    }

    measured = coverage.measure(saved.holdings, library_ids, round)
    if measured.status is :covered { continue }

    prospects = prospects_for(db, viewer, id, saved.holdings, members, round)
    rows.push(Shortfall {
      id,
      title: saved.title,
      length: saved.length,
      coverage: measured,
      prospects,
    })
  }

  rows
}

fn prospects_for(
  db: State,
  viewer: Viewer,
  id: Text,
  held: Holdings,
  members: [Member],
  round: Round,
) -> List<Prospect> {
  proved require identical(round, db.round())
  proved require viewer.is_coordinator and are_true_members(members, db)
  proved require coverage.promises(held, db.round()) < held.minimum
  claim advice.are_true_prospects(result, db, id, held)
  claim every it in result { it.approach is not :suggested }

  members.filter_map(member => {
    request = access.request(db, viewer, member.id, id)
    approach = try approach_to(held, member.id, round, request)
    Prospect {
      library_id: member.id,
      library: member.name,
      committed: member.committed,
      is_bound: held.is_bound(member.id, round),
      approach,
      reason: request?.declined,
    }
  })
}

fn approach_to(held: Holdings, library_id: Str, round: Round, request: Request?) -> Approach? {
  if not requests.is_worth_asking(held, library_id, round) { return none }
  if request is some(made) {
    return if made.declined is none { :asked } else { :declined }
  }

  match held.by_library.get(library_id) {
    none => :unheard
    some(:answered(choice, _) | :outdated(choice, _)) if choice != :not_held => :holder
    else => none
  }
}

fn add_suggestions(edit rows: List<Shortfall>, commitments: Map<Text, Meters>) {
  proved require rows.all_distinct(row => row.id) and every row in rows { is_fresh(row) }
  proved require every row in rows {
    every it in row.prospects { it.committed.units == load_of(commitments, it.library_id) }
  }

  claim rows.size == (old rows).size
  claim advice.shows_planned_loads(rows)
  claim every row in rows { advice.spares_the_heavy(row) }
  claim every i, row in rows {
    keeps_facts((old rows)[i], row) and advice.has_enough(row) and advice.puts_bound_first(row)
  }

  for edit row in rows { row.suggest_renewals() }

  spec renewed = rows
  needs = rows.map(row => row.need())
  suggested = suggestions.plan(needs, planned_loads(rows, commitments))
  for edit row in rows { row.suggest_the_rest(suggested[row.id]) }

  spec advised = rows
  loads = planned_loads(rows, commitments)

  // These are the loads that the plan ended with, so what it claims of those is true of the rows.
  prove every id: Text {
    extra_load(advised, id) == extra_load(renewed, id) + suggestions.added(needs, suggested, id)
  } by {
    extra_load_grows(renewed, advised, needs, suggested, id)
  }

  prove every id: Text { extra_load(renewed, id) >= 0 }
  prove every row in advised {
    every chosen in row.prospects {
      every other in row.prospects {
        if chosen.approach is :suggested and not chosen.is_bound and other.approach is :holder {
          load_of(commitments, chosen.library_id) <= load_of(loads, other.library_id)
        }
      }
    }
  }

  for edit row in rows { row.show_loads(loads) }
  prove every id: Text { extra_load(rows, id) == extra_load(advised, id) }
}

// A library that's bound by an earlier promise can renew it at no cost, so it's asked first.
fn Shortfall.suggest_renewals(edit self) {
  proved require is_fresh(self)
  claim keeps_facts(old self, self) and is_renewed(self)

  bound = @prospects.filter(it => it.is_bound and it.approach is :holder).map(it => it.library_id)
  @suggest(bound[..min(bound.size, @need().missing)])
}

fn Shortfall.suggest_the_rest(edit self, library_ids: [Text]) {
  proved require is_renewed(self) and suggestions.meets(@need(), library_ids)
  claim keeps_facts(old self, self) and advice.has_enough(self) and advice.puts_bound_first(self)
  claim every id: Text {
    share(self, id) == share(old self, id) + if library_ids.has(id) { @length.units } else { 0 }
  }

  claim every it in @prospects {
    match it.approach {
      :suggested => it.is_bound or library_ids.has(it.library_id)
      :holder => (old self).need().holders.has(it.library_id) and not library_ids.has(it.library_id)
      else => true
    }
  }

  @suggest(library_ids)
}

fn Shortfall.suggest(edit self, library_ids: [Text]) {
  proved require is_distinct(self) and library_ids.all_distinct(id => id)
  proved require every id in library_ids {
    any it in @prospects { it.library_id == id and it.approach is :holder }
  }

  claim keeps_facts(old self, self)
  claim every i, was in old @prospects {
    @prospects[i].approach
      == if library_ids.has(was.library_id) { :suggested } else { was.approach }
  }

  claim tally(self, :suggested) == tally(old self, :suggested) + library_ids.size
  claim tally(self, :holder) == tally(old self, :holder) - library_ids.size
  claim tally(self, :asked) == tally(old self, :asked)

  proof each_is_found_once(@prospects, library_ids)
  for edit prospect in @prospects {
    if library_ids.has(prospect.library_id) { prospect.approach = :suggested }
  }

  if @prospects.any(it => it.approach is :suggested) {
    @next_step = :ask
  } else if @need().missing == 0 {
    @next_step = :wait
  }
}

fn Shortfall.show_loads(edit self, loads: Map<Text, Meters>) {
  claim keeps_facts(old self, self)
  claim advice.has_enough(self) == advice.has_enough(old self)
  claim every id: Text { share(self, id) == share(old self, id) }
  claim every i, it in @prospects {
    it.approach == (old @prospects)[i].approach
      and it.planned.units == load_of(loads, it.library_id)
  }

  for edit prospect in @prospects { prospect.planned = loads[prospect.library_id] }
}

// Returns what each library would have committed if it granted all that these rows ask or suggest.
fn planned_loads(rows: [Shortfall], take loads: Map<Text, Meters>) -> Map<Text, Meters> {
  proved require every row in rows { is_distinct(row) }
  claim every id: Text {
    load_of(result, id) == load_of(old loads, id) + extra_load(rows, id)
  }

  for row in rows { row.add_to(edit loads) }

  loads
}

fn Shortfall.add_to(self, edit loads: Map<Text, Meters>) {
  proved require is_distinct(self)
  claim every id: Text {
    load_of(loads, id) == load_of(old loads, id) + share(self, id)
  }

  for done, prospect in @prospects {
    invariant every id: Text {
      load_of(loads, id)
        == load_of(old loads, id)
          + if any it in @prospects[..done] { it.library_id == id and advice.is_burdened(it) } {
            @length.units
          } else {
            0
          }
    }

    if prospect.approach is :asked | :suggested and not prospect.is_bound {
      loads[prospect.library_id] += @length
    }
  }
}

fn Shortfall.need(self) -> Need {
  claim result.journal_id == @id and result.length == @length
  claim result.missing == max(0, lacking(self) - tally(self, :suggested))
  claim result.holders.size == tally(self, :holder)
  claim if is_distinct(self) { result.holders.all_distinct(id => id) }
  claim every id in result.holders {
    any it in @prospects { it.library_id == id and it.approach is :holder }
  }

  claim every it in @prospects {
    if it.approach is :holder { result.holders.has(it.library_id) }
  }

  hoped_for = @prospects.count(it => it.approach is :asked | :suggested)
  Need {
    journal_id: @id,
    length: @length,
    missing: max(0, @coverage.minimum - @coverage.promised - hoped_for),
    holders: @prospects.filter(it => it.approach is :holder).map(it => it.library_id),
  }
}
