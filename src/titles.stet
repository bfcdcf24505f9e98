// How well each title is covered, and by whom. Everyone in the consortium sees the same.
import fields
import server/backend { User }
import ../share/label { Label }
import ./access { Viewer }
import ./coverage { Coverage, Position }
import ./history
import ./journal { Meters }
import ./state { State }

pub data TitleRow { key id: Text, title: Text, issn: Text?, length: Meters, coverage: Coverage }

pub TitleRow is fields.Fields

pub data Stance {
  key library_id: Text,
  library: Text,
  position: Position,
  discarded_as: Label? = none,
}

pub data Standing { coverage: Coverage, stances: List<Stance>, has_discard: Bool }

pub spec fn is_true_row(row: TitleRow, db: State) -> Bool {
  db.journals.row(row.id) is some(saved)
    and row.title == saved.title
    and coverage.is_true_coverage(row.coverage, saved.holdings, db.round())
}

spec fn shows_every_title(shown: [TitleRow], db: State) -> Bool {
  shown.size == db.journals.entries().size and every i, row in shown {
    row.id == db.journals.entries()[i].0 and is_true_row(row, db)
  }
}

export query list(user: User, db: State) -> List<TitleRow> {
  claim if succeeds { shows_every_title(result, db) }

  rows(db, access.viewer(db, user))
}

pub fn rows(db: State, viewer: Viewer) -> List<TitleRow> {
  claim shows_every_title(result, db)

  (library_ids, round) = (access.library_ids(db, viewer), db.round())
  access.titles(db, viewer).map(((id, saved)) => TitleRow {
    id,
    title: saved.title,
    issn: saved.issn,
    length: saved.length,
    coverage: coverage.measure(saved.holdings, library_ids, round),
  })
}

// The libraries that are committed come first.
export query standing(user: User, db: State, id: Text) -> Standing {
  claim if succeeds {
    db.journals.row(id) is some(saved)
      and coverage.is_true_coverage(result.coverage, saved.holdings, db.round())
      and every it in result.stances {
        coverage.is_true_position(it.position, saved.holdings, it.library_id, db.round())
      }
  }

  viewer = access.viewer(db, user)
  (saved, round) = (access.title(db, viewer, id), db.round())
  (held, former) = (saved.holdings, history.former_labels(db, viewer, id, saved))
  stances = access.libraries(db, viewer).map(library => Stance {
    library_id: library.id,
    library: library.name,
    position: coverage.position(held, library.id, round),
    discarded_as: former.get(library.id),
  })

  Standing {
    coverage: coverage.measure(held, access.library_ids(db, viewer), round),
    stances: stances.sorted_by(stance => Int(stance.position)),
    has_discard: held.has_discard(),
  }
}
