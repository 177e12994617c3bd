// A rider's request for a remedy, which is outside the vote.
import calls { Seen }
import server/backend { Tx }
import ./access
import ./access { Member }
import ./need { Answer, Request }
import ./problem { Problem, count_is_full }
import ./promises { has_open_request, is_from, is_up_to_date, sets_need }
import ./remedy { Note, Remedy }
import ./state { State }

// The remedy that a screen showed, and how far one rider's part in it had got. With that, a press
// that arrives late can't land on a newer remedy, or undo what has been done since. Solving changes
// none of it.
pub data Stamp { problem_id: Text, remedy_number: Int, changes: Int, verdict_at: Moment? }

pub fn Stamp.new(problem_id: Str, remedy_number: Int, remedy: Remedy, rider_id: Str) -> Stamp {
  Stamp {
    problem_id,
    remedy_number,
    changes: remedy.need_of(rider_id).changes,
    verdict_at: remedy.reports.get(rider_id)?.at,
  }
}

pub fn check_up_to_date(seen: Seen<Stamp>, problem: Problem, rider_id: Str) {
  Stamp { problem_id, remedy_number, .. } = seen.value
  remedy = problem.present_remedy() else fail no_longer_tried()
  if remedy_number != problem.remedy_number() { fail no_longer_tried() }
  seen.check_unchanged(Stamp(problem_id, remedy_number, remedy, rider_id))
}

fn no_longer_tried() -> calls.CallError {
  calls.invalid("That remedy is no longer being tried, so nothing was changed.")
}

// What a rider's request buttons need. If they have no open request, they may open one.
pub data Asking { stamp: Stamp, open: Request? }

// This is none unless this member has a request to answer, or may open one.
pub fn asking_for(member: Member, problem_id: Str, problem: Problem) -> Asking? {
  remedy = try problem.present_remedy()
  if not member.may(:request) or problem.is_judged_by(member.id) { return none }
  Asking {
    stamp: Stamp(problem_id, problem.remedy_number(), remedy, member.id),
    open: if problem.has_open_request(member.id) { problem.request_of(member.id) } else { none },
  }
}

export mutation ask(edit db: State, edit tx: Tx, seen: Seen<Stamp>) {
  claim succeeds
    == (is_from(old tx, :rider)
      and (old db).problems.row(seen.value.problem_id) is some(was)
      and is_up_to_date(seen.value, was, (old tx).user_id)
      and not (was.stage is :on_trial(tried) and tried.offer.backers.has((old tx).user_id))
      and not has_open_request(was, (old tx).user_id))
  claim if succeeds {
    sets_need(db, old db, seen.value.problem_id, tx.user_id, Request {}, none)
  }

  claim never panics except [count_is_full]

  rider = access.actor(tx, :request)
  id = seen.value.problem_id
  var problem = access.problem(db, rider, id)
  check_up_to_date(seen, problem, rider.id)
  problem.open_request(rider.id)
  db.problems.put(id, problem)
}

export mutation reply(
  edit db: State,
  edit tx: Tx,
  seen: Seen<Stamp>,
  answer: Answer,
  note: Note = "",
) {
  claim succeeds
    == (is_from(old tx, :rider)
      and (old db).problems.row(seen.value.problem_id) is some(was)
      and is_up_to_date(seen.value, was, (old tx).user_id)
      and has_open_request(was, (old tx).user_id))
  claim if succeeds {
    sets_need(db, old db, seen.value.problem_id, tx.user_id, Request { answer, note }, none)
  }

  claim never panics except [count_is_full]

  rider = access.actor(tx, :request)
  id = seen.value.problem_id
  var problem = access.problem(db, rider, id)
  check_up_to_date(seen, problem, rider.id)
  problem.answer_request(rider.id, answer, note)
  db.problems.put(id, problem)
}
