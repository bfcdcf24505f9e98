// How well each title is covered, and by whom. Everyone in the consortium sees the same.
import fields
import server/backend { User }
import ./access { Viewer }
import ./coverage { Coverage, Position }
import ./journal { Meters }
import ./state { State }

pub data TitleRow { key id: Text, title: Text, issn: Text?, length: Meters, coverage: Coverage }

pub TitleRow is fields.Fields

pub data Stance { key library_id: Text, library: Text, position: Position }
pub data Standing { coverage: Coverage, stances: List<Stance>, has_discard: Bool }

export query list(user: User, db: State) -> List<TitleRow> { rows(db, access.viewer(db, user)) }

pub fn rows(db: State, viewer: Viewer) -> List<TitleRow> {
  library_ids = access.library_ids(db, viewer)
  access.titles(db, viewer).map(((id, saved)) => TitleRow {
    id,
    title: saved.title,
    issn: saved.issn,
    length: saved.length,
    coverage: coverage.measure(saved.holdings, library_ids, db.year()),
  })
}

// The keepers come first.
export query standing(user: User, db: State, id: Text) -> Standing {
  viewer = access.viewer(db, user)
  held = access.title(db, viewer, id).holdings
  stances = access.libraries(db, viewer).map(library => Stance {
    library_id: library.id,
    library: library.name,
    position: coverage.position(held, library.id, db.year()),
  })

  Standing {
    coverage: coverage.measure(held, access.library_ids(db, viewer), db.year()),
    stances: stances.sorted_by(stance => Int(stance.position)),
    has_discard: held.has_discard(),
  }
}
