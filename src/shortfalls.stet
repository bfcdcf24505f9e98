// The coordinator's list of the titles that fall short, and of whom to ask about each.
import fields
import text_search
import extra/data_table { Query, ServerPage }
import extra/text_order
import server/backend { Staff, User }
import ./access { Viewer }
import ./coverage { Coverage }
import ./holdings { Holdings }
import ./journal { Meters }
import ./requests
import ./state { Request, State }
import ./suggestions { Need }
import ./tallies

// A `holder` has said, this year or before, that it has a set. An `unheard` library has never
// answered about the title, so it can be asked but isn't suggested.
pub type Approach = suggested | asked | declined | holder | unheard

// A library that might still promise a title. `reason` is why it declined, and `planned` is what
// it would have committed if it granted every request and suggestion.
pub data Prospect {
  key library_id: Text,
  library: Text,
  committed: Meters,
  is_bound: Bool,
  approach: Approach,
  reason: Text?,
  planned: Meters = 0,
}

pub type NextStep = ask | wait | look_further

pub data Shortfall {
  key id: Text,
  title: Text,
  length: Meters,
  coverage: Coverage,
  prospects: List<Prospect>,
  next_step: NextStep = :look_further,
}

pub Shortfall is fields.Fields

pub data Shortfalls { year: Int, page: ServerPage<Shortfall> }

export query list(staff: Staff, db: State, query: Query) -> Shortfalls {
  var rows = find_all(db, access.viewer(db, User.of_staff(staff)))
  add_suggestions(edit rows)

  (words, steps) = (query.search_words(), query.filter_values("next_step"))
  rows.retain(row => words.all(word => text_search.contains(row.title, word)))
  rows.retain(row => steps.is_empty() or steps.has(row.next_step.name))
  text_order.sort_by(edit rows, row => row.title)
  rows.sort_by(row => Int(row.coverage.status))
  Shortfalls { year: db.year(), page: query.page_of(rows) }
}

fn find_all(db: State, viewer: Viewer) -> List<Shortfall> {
  (titles, library_ids, year) =
    (access.titles(db, viewer), access.library_ids(db, viewer), db.year())
  lightest_first = access.libraries(db, viewer)
    .map(library => (library, tallies.of_library(titles, library.id, year).committed))
    .sorted_by(((_, committed)) => committed.units)

  titles.filter_map(((id, saved)) => {
    measured = coverage.measure(saved.holdings, library_ids, year)
    if measured.status is :covered { return none }

    prospects = lightest_first.filter_map(((library, committed)) => {
      request = access.request(db, viewer, library.id, id)
      approach = try approach_to(saved.holdings, library.id, year, request)
      Prospect {
        library_id: library.id,
        library: library.name,
        committed,
        is_bound: saved.holdings.is_bound(library.id, year),
        approach,
        reason: request?.declined,
      }
    })

    Shortfall { id, title: saved.title, length: saved.length, coverage: measured, prospects }
  })
}

fn approach_to(held: Holdings, library_id: Str, year: Int, request: Request?) -> Approach? {
  if not requests.is_worth_asking(held, library_id, year) { return none }
  if request is some(made) {
    return if made.declined is none { :asked } else { :declined }
  }

  match held.by_library.get(library_id) {
    none => :unheard
    some(:answered(:keep | :wish_to_discard, _)) => :holder
    else => none
  }
}

fn add_suggestions(edit rows: List<Shortfall>) {
  // A library that's bound by an earlier promise can renew it at no cost, so it's asked first.
  for edit row in rows {
    bound =
      row.prospects.filter(it => it.is_bound and it.approach is :holder).map(it => it.library_id)
    row.suggest(bound[..min(bound.size, row.need().missing)])
  }

  suggested = suggestions.plan(rows.map(row => row.need()), planned_loads(rows))
  for edit row in rows { row.suggest(suggested[row.id]) }

  loads = planned_loads(rows)
  for edit row in rows {
    for edit prospect in row.prospects { prospect.planned = loads[prospect.library_id] }
  }
}

fn Shortfall.suggest(edit self, library_ids: [Text]) {
  for edit prospect in @prospects {
    if library_ids.has(prospect.library_id) { prospect.approach = :suggested }
  }

  if @prospects.any(it => it.approach is :suggested) {
    @next_step = :ask
  } else if @need().missing == 0 {
    @next_step = :wait
  }
}

// Returns what each library would have committed if it granted all that these rows ask or suggest.
fn planned_loads(rows: [Shortfall]) -> Map<Text, Meters> {
  var loads = Map<Text, Meters>()
  for row in rows {
    for prospect in row.prospects {
      edit load = loads.get_or_insert(prospect.library_id, prospect.committed)
      if prospect.approach is :asked | :suggested and not prospect.is_bound { load += row.length }
    }
  }

  loads
}

fn Shortfall.need(self) -> Need {
  hoped_for = @prospects.count(it => it.approach is :asked | :suggested)
  Need {
    journal_id: @id,
    length: @length,
    missing: max(0, @coverage.minimum - @coverage.promised - hoped_for),
    holders: @prospects.filter(it => it.approach is :holder).map(it => it.library_id),
  }
}
