// Backing a problem, and taking that back.
import calls { Seen }
import server/backend { Tx }
import ./access
import ./state { State }
import ./summary { Subject }

export mutation back(edit db: State, edit tx: Tx, seen: Seen<Subject>) {
  rider = access.actor(tx, :vote)
  id = seen.value.id
  var problem = access.problem(db, rider, id)
  seen.check_unchanged(Subject(id, problem))
  problem.add_backer(rider.id)
  db.problems.put(id, problem)
}

// This isn't only for riders, since a backer may have become a mechanic.
export mutation stop(edit db: State, edit tx: Tx, id: Text) {
  member = access.actor(tx)
  var problem = access.problem(db, member, id)
  problem.remove_backer(member.id)
  db.problems.put(id, problem)
}
