// A rider's request for a remedy, which is outside the vote.
import calls { Seen }
import server/backend { Tx }
import ./access
import ./access { Member }
import ./need { Answer, Request }
import ./problem { Problem, count_is_full }
import ./promises { has_open_request, is_from, is_up_to_date, sets_need }
import ./remedy { Note }
import ./stamps
import ./stamps { Stamp }
import ./state { State }

// What a rider's request buttons need. If they have no open request, they may open one.
pub data Asking { stamp: Stamp, open: Request? }

// This is none unless this member has a request to answer, or may open one.
pub fn asking_for(member: Member, problem_id: Str, problem: Problem) -> Asking? {
  if not member.may(:request) or problem.is_judged_by(member.id) { return none }
  Asking {
    stamp: try stamps.of_rider(problem_id, problem, member.id),
    open: if problem.has_open_request(member.id) { problem.request_of(member.id) } else { none },
  }
}

export mutation ask(edit db: State, edit tx: Tx, seen: Seen<Stamp>) {
  claim succeeds
    == (is_from(old tx, :rider)
      and (old db).problems.row(seen.value.problem_id) is some(was)
      and is_up_to_date(seen.value, was, (old tx).user_id)
      and not (was.stage is :on_trial(tried) and tried.offer.backers.has((old tx).user_id))
      and not has_open_request(was, (old tx).user_id))
  claim if succeeds {
    sets_need(db, old db, seen.value.problem_id, tx.user_id, Request {}, none)
  }

  claim never panics except [count_is_full]

  rider = access.actor(tx, :request)
  var problem = stamps.problem_as_seen(db, rider, seen, rider.id)
  problem.open_request(rider.id)
  db.problems.put(seen.value.problem_id, problem)
}

export mutation reply(
  edit db: State,
  edit tx: Tx,
  seen: Seen<Stamp>,
  answer: Answer,
  note: Note = "",
) {
  claim succeeds
    == (is_from(old tx, :rider)
      and (old db).problems.row(seen.value.problem_id) is some(was)
      and is_up_to_date(seen.value, was, (old tx).user_id)
      and has_open_request(was, (old tx).user_id))
  claim if succeeds {
    sets_need(db, old db, seen.value.problem_id, tx.user_id, Request { answer, note }, none)
  }

  claim never panics except [count_is_full]

  rider = access.actor(tx, :request)
  var problem = stamps.problem_as_seen(db, rider, seen, rider.id)
  problem.answer_request(rider.id, answer, note)
  db.problems.put(seen.value.problem_id, problem)
}
