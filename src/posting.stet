// A rider's own problems.
import server/backend { Tx, User }
import ./problem { Details, Problem }
import ./state { State }

// Returns the new problem's id.
export mutation post(_: User, edit db: State, edit tx: Tx, details: Details) -> Text {
  id = tx.new_id()
  db.problems.insert(id, Problem(tx.user_id, details, tx.now))
  id
}
