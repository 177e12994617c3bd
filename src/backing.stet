// Backing a problem, and taking that back.
import calls { Seen }
import server/backend { Tx }
import ./access
import ./promises { is_from, is_from_a_member, sets_backing }
import ./state { State }
import ./summary { Subject }

export mutation back(edit db: State, edit tx: Tx, seen: Seen<Subject>) {
  claim succeeds
    == (is_from(old tx, :rider)
      and (old db).problems.row(seen.value.id) is some(was)
      and was.details == seen.value.details
      and was.stage is :queued | :on_bench(_))
  claim if succeeds { sets_backing(db, old db, seen.value.id, tx.user_id, true) }
  claim never panics

  rider = access.actor(tx, :vote)
  id = seen.value.id
  var problem = access.problem(db, rider, id)
  seen.check_unchanged(Subject(id, problem))
  problem.add_backer(rider.id)
  db.problems.put(id, problem)
}

// This isn't only for riders, since a backer may have become a mechanic.
export mutation stop(edit db: State, edit tx: Tx, id: Text) {
  claim succeeds
    == (is_from_a_member(old tx)
      and (old db).problems.row(id)?.stage is some(:queued | :on_bench(_)))
  claim if succeeds { sets_backing(db, old db, id, tx.user_id, false) }
  claim never panics

  member = access.actor(tx)
  var problem = access.problem(db, member, id)
  problem.remove_backer(member.id)
  db.problems.put(id, problem)
}
