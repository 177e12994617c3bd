// What the workshop does with a problem. Nothing here can close one.
import calls { Seen }
import server/backend { Tx }
import ./access
import ./queue
import ./remedy { Instructions }
import ./remedy_mail
import ./state { State }
import ./summary { Subject }

export mutation take_up(edit db: State, edit tx: Tx, seen: Seen<Subject>) {
  mechanic = access.actor(tx, :repair)
  id = seen.value.id
  var problem = access.problem(db, mechanic, id)
  seen.check_unchanged(Subject(id, problem))
  problem.take_up(mechanic.id, tx.now)
  queue.check_may_take(access.problems(db, mechanic), id, problem.backers.size, mechanic.id)
  db.problems.put(id, problem)
}

// `since` says which turn on the bench is meant, so that a late call can't end a newer one.
export mutation put_back(edit db: State, edit tx: Tx, id: Text, since: Seen<Moment>) {
  staff = access.actor(tx, :follow_up)
  var problem = access.problem(db, staff, id)
  bench = problem.bench()
  staff.check_answers_for(bench.mechanic_id)
  since.check_unchanged(bench.since)
  problem.put_back()
  db.problems.put(id, problem)
}

export mutation offer(edit db: State, edit tx: Tx, id: Text, instructions: Instructions) {
  mechanic = access.actor(tx, :repair)
  var problem = access.problem(db, mechanic, id)
  mechanic.check_answers_for(problem.bench().mechanic_id)
  problem.offer_remedy(instructions, tx.now)
  remedy_mail.tell_backers(edit tx, id, problem)
  db.problems.put(id, problem)
}

export mutation withdraw(edit db: State, edit tx: Tx, id: Text, remedy_number: Int) {
  staff = access.actor(tx, :follow_up)
  var problem = access.problem(db, staff, id)
  staff.check_answers_for(problem.remedy_on_trial(remedy_number).offer.mechanic_id)
  problem.withdraw_remedy(remedy_number, tx.now)
  db.problems.put(id, problem)
}
