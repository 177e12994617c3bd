// A backer's verdict, which is the only thing that can solve a problem.
import calls { Seen }
import server/backend { Tx }
import ./access
import ./access { Member }
import ./problem { Problem }
import ./promises { counts_report, is_from, on_trial }
import ./remedy { Note, Report, Verdict }
import ./state { State }

// The remedy that a rider was shown, and what they had said of it so far. With that, a verdict that
// arrives late can't land on a newer remedy, or replace one that they've given since.
pub data Ballot { problem_id: Text, remedy_number: Int, given: Verdict? }

// This is none unless the problem has a remedy on trial that this member may judge.
pub fn ballot_for(member: Member, problem_id: Str, problem: Problem) -> Ballot? {
  :on_trial(remedy) = problem.stage else return none
  if not (member.may(:vote) and remedy.offer.backers.has(member.id)) { return none }
  Ballot { problem_id, remedy_number: problem.remedy_number(), given: remedy.verdict_of(member.id) }
}

export mutation give(
  edit db: State,
  edit tx: Tx,
  seen: Seen<Ballot>,
  verdict: Verdict,
  note: Note = "",
) {
  spec tried = on_trial(old db, seen.value.problem_id, seen.value.remedy_number)
  claim succeeds
    == (is_from(old tx, :rider)
      and tried is some(remedy)
      and remedy.offer.backers.has((old tx).user_id)
      and remedy.reports.get((old tx).user_id)?.verdict == seen.value.given)
  claim if succeeds and tried is some(remedy) {
    counts_report(db, old db, seen.value.problem_id, remedy, tx.user_id, Report {
      verdict,
      note,
      at: tx.now,
    })
  }

  claim never panics

  rider = access.actor(tx, :vote)
  Ballot { problem_id, remedy_number, .. } = seen.value
  var problem = access.problem(db, rider, problem_id)
  given = problem.remedy_on_trial(remedy_number).verdict_of(rider.id)
  seen.check_unchanged(Ballot { problem_id, remedy_number, given })
  problem.record(remedy_number, rider.id, Report { verdict, note, at: tx.now })
  db.problems.put(problem_id, problem)
}
