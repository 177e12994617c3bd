// A rider's own problems.
import server/backend { Tx }
import ./access
import ./problem { Details, Problem }
import ./state { State }

// Returns the new problem's id.
export mutation post(edit db: State, edit tx: Tx, details: Details) -> Text {
  rider = access.actor(tx, :vote)
  id = tx.new_id()
  db.problems.insert(id, Problem(rider.id, details, tx.now))
  id
}
