// The guard against late presses. A press can be held up on its way, and mustn't then undo what has
// been done since. So it carries what its screen showed, and the server refuses it if that's no
// longer so. What it carries depends on what it's about:
//
//     A press about                Carries                     As in
//     a problem's words            a `summary.Subject`         backing.back, posting.delete
//     one person's backing         how often that has changed  backing.back, backing.stop
//     taking a problem up          how often it's been taken   repairs.take_up
//     one turn on a bench          when that began             repairs.offer, repairs.put_back
//     a whole remedy               its number                  repairs.withdraw
//     one rider's verdict          a `verdicts.Ballot`         verdicts.give
//     one rider's request or mark  a `Stamp`                   requests.stet, marks.stet
//     an account                   a `decisions.AccountStamp`  people.set_role
//     an address with no account   the count of decisions      people.invite
//
// A new press takes the one for each thing that its decision depends on, and no more, so that
// nothing else outdates it. That's why a Ballot isn't a Stamp: a mark doesn't outdate a verdict. If
// none fits, count the changes to that thing, since its value alone may be changed and changed
// back. site/src/stamping.stet says how the page sends these.
import calls { Seen }
import ./access
import ./access { Member }
import ./problem { Problem }
import ./state { State }

// The remedy that a screen showed, and how far one rider's part in it had got. Solving changes none
// of it.
pub data Stamp { problem_id: Text, remedy_number: Int, changes: Int, verdict_at: Moment? }

// This is none unless the problem has a remedy that's on trial, or that solved it.
pub fn of_rider(problem_id: Str, problem: Problem, rider_id: Str) -> Stamp? {
  remedy = try problem.present_remedy()
  Stamp {
    problem_id,
    remedy_number: problem.remedy_number(),
    changes: remedy.need_of(rider_id).changes,
    verdict_at: remedy.reports.get(rider_id)?.at,
  }
}

// Returns the problem that a press on this rider's request or mark is about, unless that's late.
pub fn problem_as_seen(db: State, member: Member, seen: Seen<Stamp>, rider_id: Str) -> Problem {
  Stamp { problem_id, remedy_number, .. } = seen.value
  problem = access.problem(db, member, problem_id)
  current = of_rider(problem_id, problem, rider_id) else fail no_longer_tried()
  if current.remedy_number != remedy_number { fail no_longer_tried() }
  seen.check_unchanged(current)
  problem
}

fn no_longer_tried() -> calls.CallError {
  calls.invalid("That remedy is no longer being tried, so nothing was changed.")
}
