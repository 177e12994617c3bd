// What the workshop does with a problem. Nothing here can close one.
import calls { Seen }
import server/backend { Tx }
import server/store
import ./access
import ./problem { Bench, Setback, count_is_full }
import ./promises {
  answers_for, has_a_free_bench, is_first_in_the_queue, is_from, lists_its_riders, moves_to,
  on_trial, sets_back, support_for, takes_to, without_needs,
}
import ./queue
import ./remedy { Instructions, Remedy }
import ./offer_mail
import ./setback_mail
import ./state { State }
import ./summary { Subject }

// `take_ups` is how often it had been taken up when they pressed, so that a late call can't take a
// problem that has been put back since.
export mutation take_up(edit db: State, edit tx: Tx, seen: Seen<Subject>, take_ups: Seen<Int>) {
  claim succeeds
    == (is_from(old tx, :mechanic)
      and (old db).problems.row(seen.value.id) is some(was)
      and was.details == seen.value.details
      and was.take_ups == take_ups.value
      and support_for(was, (old db).riders) > 0
      and is_first_in_the_queue(old db, seen.value.id)
      and has_a_free_bench(old db, (old tx).user_id))
  claim if succeeds {
    takes_to(db, old db, seen.value.id, Bench { mechanic_id: tx.user_id, since: tx.now })
  }

  // The rule on benches is proved from this.
  claim if succeeds {
    every (other_id, other) in db.problems.entries() {
      if other.stage is :on_bench(bench) and bench.mechanic_id == tx.user_id {
        other_id == seen.value.id
      }
    }
  }

  claim never panics except [
    count_is_full,
    store.panic_missing_row,
    store.panic_key_has_wrong_type,
    store.panic_too_many_rows,
  ]

  mechanic = access.actor(tx, :repair)
  id = seen.value.id
  var problem = access.problem(db, mechanic, id)
  seen.check_unchanged(Subject(id, problem))

  // If it has left the queue, the next line's refusal says more.
  if problem.stage is :queued { take_ups.check_unchanged(problem.take_ups) }
  problem.take_up(mechanic.id, db.riders, tx.now)
  backers = problem.backer_count(db.riders)
  queue.check_may_take(access.problems(db, mechanic), db.riders, id, backers, mechanic.id)
  db.problems.put(id, problem)
}

// Here and in `offer`, `since` says which turn on the bench is meant, so that a late call can't end
// a newer one.
export mutation put_back(edit db: State, edit tx: Tx, id: Text, since: Seen<Moment>) {
  claim succeeds
    == ((old db).problems.row(id)?.stage is some(:on_bench(held))
      and held.since == since.value
      and answers_for(old tx, held.mechanic_id))
  claim if succeeds { moves_to(db, old db, id, :queued) }
  claim never panics

  staff = access.repairer_or_overseer(tx)
  var problem = access.problem(db, staff, id)
  bench = problem.bench()
  staff.check_answers_for(bench.mechanic_id)
  since.check_unchanged(bench.since)
  problem.put_back()
  db.problems.put(id, problem)
}

export mutation offer(
  edit db: State,
  edit tx: Tx,
  id: Text,
  since: Seen<Moment>,
  instructions: Instructions,
) {
  spec saved = (old db).problems.row(id)
  claim succeeds
    == (is_from(old tx, :mechanic)
      and saved is some(was)
      and was.stage is :on_bench(held)
      and held.mechanic_id == (old tx).user_id
      and held.since == since.value
      and support_for(was, (old db).riders) > 0
      and not (was.backers.has(held.mechanic_id) and (old db).riders.has(held.mechanic_id)))
  claim if succeeds and saved is some(was) {
    db.problems.row(id)?.stage is some(:on_trial(Remedy { offer: made, .. }))
      and (made.mechanic_id, made.instructions, made.at) == (tx.user_id, instructions, tx.now)
      and lists_its_riders(made.backers, was, (old db).riders)
      and moves_to(db, old db, id, :on_trial(Remedy { offer: made }))
  }

  mechanic = access.actor(tx, :repair)
  var problem = access.problem(db, mechanic, id)
  bench = problem.bench()
  mechanic.check_answers_for(bench.mechanic_id)
  since.check_unchanged(bench.since)
  problem.offer_remedy(instructions, db.riders, tx.now)
  offer_mail.tell_backers(edit tx, id, problem.remedy_number(), problem.counted_backers(db.riders))
  db.problems.put(id, problem)
}

export mutation withdraw(edit db: State, edit tx: Tx, id: Text, remedy_number: Int) {
  spec tried = on_trial(old db, id, remedy_number)
  claim succeeds == (tried is some(remedy) and answers_for(old tx, remedy.offer.mechanic_id))
  claim if succeeds and tried is some(remedy) {
    sets_back(db, old db, id, Setback {
      remedy: without_needs(remedy),
      ending: :withdrawn,
      at: tx.now,
    })
  }

  // These are all inside the store, and are reached only by queuing mail for those who had asked.
  claim never panics except [
    store.panic_missing_row,
    store.panic_key_has_wrong_type,
    store.panic_too_many_rows,
    store.stop_on_bad_row,
    store.panic_no_open_store,
    snap.check_all_applied,
    snap.Leaf.check_counts,
    bytes.slipped,
  ]

  staff = access.repairer_or_overseer(tx)
  var problem = access.problem(db, staff, id)
  withdrawn = problem.remedy_on_trial(remedy_number)
  staff.check_answers_for(withdrawn.offer.mechanic_id)
  problem.withdraw_remedy(remedy_number, tx.now)
  setback_mail.tell_requesters(edit tx, id, problem, withdrawn, db.riders)
  db.problems.put(id, problem)
}
