// The rules in NOTES.md, as tests of one problem before a change (`was`) and after it (`now`).
// `State.rules` applies them to every change. They do their own counting, and call nothing in
// problem.stet, remedy.stet or tally.stet, so that a slip there can't loosen them too.
import server/store
import ./need { Need }
import ./problem { Problem, Setback, Solution, Stage }
import ./remedy { Remedy, Verdict }
import ./roles { Riders, Role }

// Who is making the change.
pub data Caller { id: Text, role: Role }

fn Caller.is_rider_in(self, riders: Set<Text>) -> Bool { @role is :rider and riders.has(@id) }

// Whether they may send this mechanic's work back to the queue.
fn Caller.answers_for(self, mechanic_id: Str) -> Bool {
  @role is :coordinator or (@role is :mechanic and @id == mechanic_id)
}

fn backers_who_say(remedy: Remedy, verdict: Verdict) -> Int {
  remedy.offer.backers.count(id => remedy.reports.get(id)?.verdict == verdict)
}

// How many of those who back it are riders today.
fn support(problem: Problem, riders: Riders) -> Int { problem.backers.count(id => riders.has(id)) }

fn present_remedy(problem: Problem) -> Remedy? {
  match problem.stage {
    :on_trial(remedy) => remedy
    :solved(solution) => solution.remedy
    :queued | :on_bench(_) => none
  }
}

// What has become of the remedy that was on trial.
fn same_remedy(was: Problem, now: Problem) -> Remedy? {
  now.setbacks.get(was.setbacks.size)?.remedy else present_remedy(now)
}

// A solved problem's requests and marks go on changing, and have no part in how it was solved.
pub fn without_needs(stage: Stage) -> Stage {
  :solved(solution) = stage else return stage
  :solved(Solution { ..solution, remedy: Remedy { ..solution.remedy, needs: Map() } })
}

pub fn solved_by_two_thirds(stage: Stage) -> Bool {
  :solved(solution) = stage else return true
  worked = backers_who_say(solution.remedy, :worked)
  worked > 0 and 3 * worked >= 2 * solution.remedy.offer.backers.size
}

pub fn starts_in_the_queue(now: Problem, caller: Caller) -> Bool {
  now.author_id == caller.id
    and caller.role is :rider
    and now.backers.all(id => id == caller.id)
    and now.stage is :queued
    and now.setbacks.is_empty()
}

// Every list reads every problem, so without a limit one rider could make them all too large to
// send. `problems` is after the change.
pub fn is_within_their_share(author_id: Str, problems: store.Table<Text, Problem>) -> Bool {
  problems.all()
      .to_list()
      .count(((_, other)) => other.author_id == author_id and other.stage is not :solved(_))
    <= 50
}

// Whether they may reword it or delete it.
pub fn is_theirs_alone(was: Problem, caller: Caller) -> Bool {
  was.author_id == caller.id
    and caller.role is :rider
    and was.backers.all(id => id == caller.id)
    and was.stage is :queued
    and was.setbacks.is_empty()
}

pub fn only_a_backer_solves(was: Problem, now: Problem, caller: Caller) -> Bool {
  if was.stage is :solved(_) or now.stage is not :solved(_) { return true }
  was.stage is :on_trial(tried) and caller.is_rider_in(tried.offer.backers)
}

pub fn list_is_fixed(was: Problem, now: Problem, riders: Riders) -> Bool {
  if present_remedy(was) is some(tried) {
    return same_remedy(was, now)?.offer == tried.offer and now.backers == was.backers
  }

  list = present_remedy(now)?.offer.backers else return true
  list.all(id => was.backers.has(id) and riders.has(id))
    and was.backers.all(id => list.has(id) or not riders.has(id))
    and now.backers == was.backers
}

pub fn verdicts_are_their_own(was: Problem, now: Problem, caller: Caller) -> Bool {
  tried = present_remedy(was) else return true
  judged = same_remedy(was, now) else return false
  var allowed = copy tried.reports
  if caller.is_rider_in(tried.offer.backers) and judged.reports.get(caller.id) is some(own) {
    allowed[caller.id] = own
  }

  judged.reports == allowed
}

// A remedy's number is its place in the list, so a new one can't take an old one's number.
pub fn remedy_starts_afresh(was: Problem, now: Problem) -> Bool {
  if present_remedy(now) is some(remedy) {
    is_new = present_remedy(was) is none
    return now.setbacks.size == was.setbacks.size and (remedy.reports.is_empty() or not is_new)
  }

  now.setbacks.size == was.setbacks.size + (if was.stage is :on_trial(_) { 1 } else { 0 })
}

pub fn setback_keeps_its_support(was: Problem, now: Problem, caller: Caller) -> Bool {
  Setback { remedy, ending, .. } = now.setbacks.get(was.setbacks.size) else return true
  has_cause = match ending {
    :failed => 3 * backers_who_say(remedy, :failed) > remedy.offer.backers.size
    :withdrawn => caller.answers_for(remedy.offer.mechanic_id)
  }

  has_cause and now.stage is :queued and now.backers == was.backers
}

pub fn history_stands(was: Problem, now: Problem) -> Bool {
  if was.stage is :solved(_) { return is_same_but_for_needs(was, now) }
  now.author_id == was.author_id
    and now.posted_at == was.posted_at
    and now.setbacks.size >= was.setbacks.size
    and now.setbacks[..was.setbacks.size] == was.setbacks
}

pub fn mechanics_do_the_work(was: Problem, now: Problem, caller: Caller) -> Bool {
  is_mechanic = caller.role is :mechanic
  match (was.stage, now.stage) {
    (:queued, :on_bench(bench)) => is_mechanic and bench.mechanic_id == caller.id
    (:on_bench(bench), :on_bench(still)) => bench == still
    (:on_bench(bench), :queued) => caller.answers_for(bench.mechanic_id)
    (:on_bench(bench), :on_trial(remedy)) =>
      is_mechanic and bench.mechanic_id == caller.id and remedy.offer.mechanic_id == caller.id
    (:queued, :on_trial(_)) => false
    else => true
  }
}

fn is_taken_up(was: Problem, now: Problem) -> Bool {
  was.stage is :queued and now.stage is :on_bench(_)
}

pub fn most_backed_goes_first(
  was: Problem,
  now: Problem,
  problems: store.Table<Text, Problem>,
  riders: Riders,
) -> Bool {
  if not is_taken_up(was, now) { return true }
  backers = support(was, riders)
  problems.all()
    .to_list()
    .all(((_, other)) => other.stage is not :queued or support(other, riders) <= backers)
}

// The store gives out ids in order, even if its clock goes back, so the lower id was posted first.
pub fn older_wins_a_tie(
  id: Str,
  was: Problem,
  now: Problem,
  problems: store.Table<Text, Problem>,
  riders: Riders,
) -> Bool {
  if not is_taken_up(was, now) { return true }
  backers = support(was, riders)
  problems.all().to_list().all(((other_id, other)) => {
    other.stage is not :queued or support(other, riders) != backers or id <= other_id
  })
}

pub fn work_has_a_backer(was: Problem, now: Problem, riders: Riders) -> Bool {
  if is_taken_up(was, now) { return support(was, riders) > 0 }
  offered = present_remedy(now) else return true
  present_remedy(was) is not none or offered.offer.backers.size > 0
}

fn mechanic_with(problem: Problem) -> Text? {
  :on_bench(bench) = problem.stage else return none
  bench.mechanic_id
}

// A problem that has just come to a bench is the only one there. `problems` is after the change.
pub fn is_alone_on_its_bench(
  id: Str,
  was: Problem?,
  now: Problem,
  problems: store.Table<Text, Problem>,
) -> Bool {
  mechanic_id = mechanic_with(now) else return true
  if was is some(earlier) and mechanic_with(earlier) == mechanic_id { return true }
  problems.all()
    .to_list()
    .all(((other_id, other)) => other_id == id or mechanic_with(other) != mechanic_id)
}

pub fn backing_is_their_own(was: Problem, now: Problem, caller: Caller) -> Bool {
  now.backers.all(id => was.backers.has(id) or (id == caller.id and caller.role is :rider))
    and was.backers.all(id => now.backers.has(id) or id == caller.id)
}

// A late press is known by these counts, so each goes up just when what it counts happens.
pub fn presses_are_counted(was: Problem, now: Problem) -> Bool {
  is_counted(was.take_ups, now.take_ups, is_taken_up(was, now))
    and was.backers.all(id => backing_is_counted(was, now, id))
    and now.backers.all(id => backing_is_counted(was, now, id))
    and was.backing_changes.all((id, _) => backing_is_counted(was, now, id))
    and now.backing_changes.all((id, _) => backing_is_counted(was, now, id))
}

fn backing_is_counted(was: Problem, now: Problem, id: Str) -> Bool {
  is_counted(
    was.backing_changes.get(id) else 0,
    now.backing_changes.get(id) else 0,
    was.backers.has(id) != now.backers.has(id),
  )
}

fn is_counted(was: Int, now: Int, has_happened: Bool) -> Bool {
  if has_happened { now > was } else { now == was }
}

// ## Requests and marks

fn is_same_but_for_needs(was: Problem, now: Problem) -> Bool {
  now == Problem { ..was, stage: now.stage } and match (was.stage, now.stage) {
    (:on_trial(tried), :on_trial(kept)) => is_same_vote(tried, kept)
    (:solved(solution), :solved(kept)) =>
      kept.at == solution.at and is_same_vote(solution.remedy, kept.remedy)
    else => false
  }
}

fn is_same_vote(was: Remedy, now: Remedy) -> Bool {
  now.offer == was.offer and now.reports == was.reports
}

// Tests each rider's Need, before and after, if the remedy is still on trial or solved.
fn all_needs(was: Problem, now: Problem, rule: fn(Str, Need, Need) -> Bool) -> Bool {
  (some(tried), some(kept)) = (present_remedy(was), present_remedy(now)) else return true
  tried.needs.all((id, need) => kept.needs.has(id) or rule(id, need, Need {}))
    and kept.needs.all((id, need) => rule(id, tried.needs.get(id) else Need {}, need))
}

pub fn requests_are_their_own(was: Problem, now: Problem, caller: Caller) -> Bool {
  all_needs(was, now, (id, before, after) => {
    after.request == before.request or (caller.role is :rider and caller.id == id)
  })
}

// A rider's own word can clear their mark.
pub fn marks_are_the_workshops(was: Problem, now: Problem, caller: Caller) -> Bool {
  all_needs(was, now, (id, before, after) => {
    if after.mark == before.mark { return true }
    if caller.role is :rider { return caller.id == id and after.mark is none }
    caller.role is :mechanic | :coordinator
      and (after.mark is none or after.mark?.by_id == caller.id)
  })
}

// All that a change to the vote may do to them is to clear the mark of whoever gave the verdict.
pub fn needs_stay_out_of_the_vote(was: Problem, now: Problem, caller: Caller) -> Bool {
  is_same_but_for_needs(was, now) or all_needs(was, now, (id, before, after) => {
    after.request == before.request
      and (after.mark == before.mark or (caller.id == id and after.mark is none))
  })
}

pub fn needs_go_with_their_remedy(was: Problem, now: Problem) -> Bool {
  if now.setbacks.get(was.setbacks.size) is some(setback) { return setback.remedy.needs.is_empty() }
  offered = present_remedy(now) else return true
  present_remedy(was) is not none or offered.needs.is_empty()
}
