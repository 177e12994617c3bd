// A rider's own problems.
import calls { Edit, Seen }
import server/backend { Tx }
import server/saved_state
import ./access
import ./problem { Details, Problem }
import ./promises { is_from, unsolved_from }
import ./state { State }
import ./summary { Subject }

// Returns the new problem's id.
export mutation post(edit db: State, edit tx: Tx, details: Details) -> Text {
  claim succeeds == (is_from(old tx, :rider) and unsolved_from(old db, (old tx).user_id) < 50)
  claim if succeeds { unsolved_from(db, tx.user_id) <= 50 }
  claim if succeeds {
    db.problems.row(result) is some(saved)
      and saved.details == details
      and saved.posted_at == tx.now
      and saved.backers.has(tx.user_id)
      and db.problems.differs_only_at((old db).problems, result)
  }

  // Ties in the queue go by id, and only these ids are in the order of posting.
  claim if succeeds { saved_state.Tx.new_id returned result }

  rider = access.actor(tx, :vote)
  access.check_room_to_post(db, rider)
  id = tx.new_id()
  db.problems.insert(id, Problem(rider.id, details, tx.now))
  id
}

export mutation reword(edit db: State, edit tx: Tx, id: Text, change: Edit<Details>) -> Details {
  var problem = access.problem_to_edit(db, access.actor(tx, :vote), id)
  problem.details = change.over(problem.details)
  db.problems.put(id, problem)
  problem.details
}

export mutation delete(edit db: State, edit tx: Tx, seen: Seen<Subject>) {
  id = seen.value.id
  problem = access.problem_to_edit(db, access.actor(tx, :vote), id)
  seen.check_unchanged(Subject(id, problem))
  db.problems.remove(id)
}
