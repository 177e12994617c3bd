// A backer's verdict, which is the only thing that can solve a problem.
import calls { Seen }
import server/backend { Tx }
import server/store
import ./access
import ./access { Member }
import ./problem { Problem }
import ./promises { counts_report, is_from, on_trial }
import ./remedy { Note, Remedy, Report, Verdict }
import ./setback_mail
import ./state { State }

// The remedy that a rider was shown, and what they had said of it so far. With that, a verdict that
// arrives late can't land on a newer remedy, or replace one that they've given since.
pub data Ballot {
  problem_id: Text,
  remedy_number: Int,
  given: Verdict?,
  given_at: Moment?,  // They may have given the same verdict again, or gone back to it.
}

fn Ballot.new(problem_id: Str, remedy_number: Int, remedy: Remedy, rider_id: Str) -> Ballot {
  report = remedy.reports.get(rider_id)
  Ballot { problem_id, remedy_number, given: report?.verdict, given_at: report?.at }
}

// This is none unless the problem has a remedy on trial that this member may judge.
pub fn ballot_for(member: Member, problem_id: Str, problem: Problem) -> Ballot? {
  :on_trial(remedy) = problem.stage else return none
  if not (member.may(:vote) and remedy.offer.backers.has(member.id)) { return none }
  Ballot(problem_id, problem.remedy_number(), remedy, member.id)
}

export mutation give(
  edit db: State,
  edit tx: Tx,
  seen: Seen<Ballot>,
  verdict: Verdict,
  note: Note = "",
) {
  spec tried = on_trial(old db, seen.value.problem_id, seen.value.remedy_number)
  claim succeeds
    == (is_from(old tx, :rider)
      and tried is some(remedy)
      and remedy.offer.backers.has((old tx).user_id)
      and remedy.reports.get((old tx).user_id)?.verdict == seen.value.given
      and remedy.reports.get((old tx).user_id)?.at == seen.value.given_at)
  claim if succeeds and tried is some(remedy) {
    counts_report(db, old db, seen.value.problem_id, remedy, tx.user_id, Report {
      verdict,
      note,
      at: tx.now,
    })
  }

  // These are all inside the store, and are reached only by queuing mail for those who had asked.
  claim never panics except [
    store.panic_missing_row,
    store.panic_key_has_wrong_type,
    store.panic_too_many_rows,
    store.stop_on_bad_row,
    store.panic_no_open_store,
    snap.check_all_applied,
    snap.Leaf.check_counts,
    bytes.slipped,
  ]

  rider = access.actor(tx, :vote)
  Ballot { problem_id, remedy_number, .. } = seen.value
  var problem = access.problem(db, rider, problem_id)
  judged = problem.remedy_on_trial(remedy_number)
  seen.check_unchanged(Ballot(problem_id, remedy_number, judged, rider.id))
  problem.record(remedy_number, rider.id, Report { verdict, note, at: tx.now })
  if problem.stage is :queued {
    setback_mail.tell_requesters(edit tx, problem_id, problem, judged, db.riders)
  }

  db.problems.put(problem_id, problem)
}
