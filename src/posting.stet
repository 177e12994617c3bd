// A rider's own problems.
import calls { Edit, Seen }
import server/backend { Tx }
import ./access
import ./problem { Details, Problem }
import ./state { State }
import ./summary { Subject }

// Returns the new problem's id.
export mutation post(edit db: State, edit tx: Tx, details: Details) -> Text {
  rider = access.actor(tx, :vote)
  id = tx.new_id()
  db.problems.insert(id, Problem(rider.id, details, tx.now))
  id
}

export mutation reword(edit db: State, edit tx: Tx, id: Text, change: Edit<Details>) -> Details {
  var problem = access.problem_to_edit(db, access.actor(tx, :vote), id)
  problem.details = change.over(problem.details)
  db.problems.put(id, problem)
  problem.details
}

export mutation delete(edit db: State, edit tx: Tx, seen: Seen<Subject>) {
  id = seen.value.id
  problem = access.problem_to_edit(db, access.actor(tx, :vote), id)
  seen.check_unchanged(Subject(id, problem))
  db.problems.remove(id)
}
