// The words that the exports' claims are written in. The rules would all hold of a server that
// refused everything, so each mutation also claims just when it's accepted, and what it saves. Like
// rules.stet, this calls none of the code that it describes.
import server/backend { Tx }
import ./problem { Problem }
import ./roles { Role }
import ./state { State }

pub spec fn is_from(tx: Tx, role: Role) -> Bool { tx.role == role.rank() }

pub spec fn is_from_a_member(tx: Tx) -> Bool {
  is_from(tx, :rider) or is_from(tx, :mechanic) or is_from(tx, :coordinator)
}

// Whether this problem is now `expected`, and every other problem is as it was.
pub spec fn saves_only(db: State, was: State, id: Text, expected: Problem) -> Bool {
  db.problems.row(id) == expected and db.problems.differs_only_at(was.problems, id)
}

// Whether all that has changed is whether this person backs this problem.
pub spec fn sets_backing(
  db: State,
  was: State,
  id: Text,
  backer_id: Text,
  is_backing: Bool,
) -> Bool {
  before = was.problems.row(id) else return false
  backers = db.problems.row(id)?.backers else return false
  saves_only(db, was, id, Problem { ..before, backers })
    and backers.has(backer_id) == is_backing
    and every other: Text {
      other == backer_id or backers.has(other) == before.backers.has(other)
    }
}
