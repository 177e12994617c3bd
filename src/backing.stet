// Backing a problem, and taking that back.
import calls { Seen }
import server/backend { Tx }
import ./access
import ./problem { count_is_full }
import ./promises { backing_changes, is_from, is_from_a_member, sets_backing }
import ./state { State }
import ./summary { Subject }

// Here and in `stop`, `changes` is how often the caller's backing had changed when they pressed, so
// that a late call can't undo a newer one.
export mutation back(edit db: State, edit tx: Tx, seen: Seen<Subject>, changes: Seen<Int>) {
  claim succeeds
    == (is_from(old tx, :rider)
      and (old db).problems.row(seen.value.id) is some(was)
      and was.details == seen.value.details
      and backing_changes(was, (old tx).user_id) == changes.value
      and was.stage is :queued | :on_bench(_))
  claim if succeeds { sets_backing(db, old db, seen.value.id, tx.user_id, true) }
  claim never panics except [count_is_full]

  rider = access.actor(tx, :vote)
  id = seen.value.id
  var problem = access.problem(db, rider, id)
  seen.check_unchanged(Subject(id, problem))
  changes.check_unchanged(problem.backing_changes_by(rider.id))
  problem.add_backer(rider.id)
  db.problems.put(id, problem)
}

// This isn't only for riders, since a backer may have become a mechanic.
export mutation stop(edit db: State, edit tx: Tx, id: Text, changes: Seen<Int>) {
  claim succeeds
    == (is_from_a_member(old tx)
      and (old db).problems.row(id) is some(was)
      and backing_changes(was, (old tx).user_id) == changes.value
      and was.stage is :queued | :on_bench(_))
  claim if succeeds { sets_backing(db, old db, id, tx.user_id, false) }
  claim never panics except [count_is_full]

  member = access.actor(tx)
  var problem = access.problem(db, member, id)
  changes.check_unchanged(problem.backing_changes_by(member.id))
  problem.remove_backer(member.id)
  db.problems.put(id, problem)
}
