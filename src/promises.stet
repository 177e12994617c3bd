// The words that the exports' claims are written in. The rules would all hold of a server that
// refused everything, so each step in a problem's life also claims just when it's accepted, and
// what it saves. Like rules.stet, this calls none of the code that it describes.
import server/backend { Tx, User }
import ./need { Mark, Need, Request }
import ./new_chair { Tie }
import ./problem { Bench, Problem, Setback, Solution, Stage }
import ./remedy { Remedy, Report }
import ./roles { Riders, Role }
import ./stamps { Stamp }
import ./state { State }

pub spec fn is_from(tx: Tx, role: Role) -> Bool { tx.role == role.rank() }

pub spec fn is_from_a_member(tx: Tx) -> Bool {
  is_from(tx, :rider) or is_from(tx, :mechanic) or is_from(tx, :coordinator)
}

pub spec fn is_from_the_workshop(tx: Tx) -> Bool {
  is_from(tx, :mechanic) or is_from(tx, :coordinator)
}

pub spec fn is_in_the_workshop(user: User) -> Bool {
  user.role == Role.mechanic.rank() or user.role == Role.coordinator.rank()
}

pub spec fn is_a_member(user: User) -> Bool {
  user.role == Role.rider.rank() or is_in_the_workshop(user)
}

// How many of the problems that this person posted aren't solved.
pub spec fn unsolved_from(db: State, author_id: Text) -> Int {
  db.problems.entries().count(((_, it)) => it.author_id == author_id and it.stage is not :solved(_))
}

// Whether this problem is now `expected`, and every other problem is as it was.
pub spec fn saves_only(db: State, was: State, id: Text, expected: Problem) -> Bool {
  db.problems.row(id) == expected and db.problems.differs_only_at(was.problems, id)
}

pub spec fn backing_changes(problem: Problem, backer_id: Text) -> Int {
  problem.backing_changes.get(backer_id) else 0
}

// Whether all that has changed is whether this person backs this problem, and the count of that.
pub spec fn sets_backing(
  db: State,
  was: State,
  id: Text,
  backer_id: Text,
  is_backing: Bool,
) -> Bool {
  before = was.problems.row(id) else return false
  after = db.problems.row(id) else return false
  db.problems.differs_only_at(was.problems, id)
    and has_new_backing(after, before, backer_id, is_backing)
}

spec fn has_new_backing(
  after: Problem,
  before: Problem,
  backer_id: Text,
  is_backing: Bool,
) -> Bool {
  identical(after, Problem {
    ..before,
    backers: after.backers,
    backing_changes: after.backing_changes,
  })
    and after.backers.has(backer_id) == is_backing
    and backing_changes(after, backer_id)
      == backing_changes(before, backer_id)
        + (if before.backers.has(backer_id) == is_backing { 0 } else { 1 })
    and every other: Text {
      other == backer_id
        or (after.backers.has(other) == before.backers.has(other)
          and backing_changes(after, other) == backing_changes(before, other))
    }
}

// Whether they may send this mechanic's work back to the queue.
pub spec fn answers_for(tx: Tx, mechanic_id: Text) -> Bool {
  is_from(tx, :coordinator) or (is_from(tx, :mechanic) and tx.user_id == mechanic_id)
}

// How many of those who back it are riders today.
pub spec fn support_for(problem: Problem, riders: Riders) -> Int {
  problem.backers.count(id => riders.has(id))
}

// Whether the list has just those who back it and are riders today.
pub spec fn lists_its_riders(list: Set<Text>, problem: Problem, riders: Riders) -> Bool {
  every id: Text { list.has(id) == (problem.backers.has(id) and riders.has(id)) }
}

// Whether it's in the queue, and every other problem there has fewer backers, or as many and is
// newer.
pub spec fn is_first_in_the_queue(db: State, id: Text) -> Bool {
  first = db.problems.row(id) else return false
  first.stage is :queued and every (other_id, other) in db.problems.entries() {
    if other.stage is :queued {
      support_for(other, db.riders) < support_for(first, db.riders)
        or (support_for(other, db.riders) == support_for(first, db.riders) and id <= other_id)
    }
  }
}

pub spec fn has_a_free_bench(db: State, mechanic_id: Text) -> Bool {
  every (_, problem) in db.problems.entries() {
    if problem.stage is :on_bench(bench) { bench.mechanic_id != mechanic_id }
  }
}

// Whether all that has changed is this problem's stage.
pub spec fn moves_to(db: State, was: State, id: Text, stage: Stage) -> Bool {
  before = was.problems.row(id) else return false
  saves_only(db, was, id, Problem { ..before, stage })
}

// Whether all that has changed is that this problem is on this bench, and has one more take-up.
pub spec fn takes_to(db: State, was: State, id: Text, bench: Bench) -> Bool {
  before = was.problems.row(id) else return false
  take_ups = db.problems.row(id)?.take_ups else return false
  saves_only(db, was, id, Problem { ..before, stage: :on_bench(bench), take_ups })
    and take_ups == before.take_ups + 1
}

// Whether all that has changed is that this problem is back in the queue, with one more setback.
pub spec fn sets_back(db: State, was: State, id: Text, setback: Setback) -> Bool {
  before = was.problems.row(id) else return false
  setbacks = db.problems.row(id)?.setbacks else return false
  saves_only(db, was, id, Problem { ..before, stage: :queued, setbacks })
    and setbacks == before.setbacks + [setback]
}

// A remedy as it's kept once it has failed or been withdrawn.
pub spec fn without_needs(remedy: Remedy) -> Remedy { Remedy { ..remedy, needs: Map() } }

// This is none unless that remedy of that problem is on trial.
pub spec fn on_trial(db: State, id: Text, number: Int) -> Remedy? {
  problem = try db.problems.row(id)
  :on_trial(remedy) = problem.stage else return none
  if number == problem.setbacks.size + 1 { remedy } else { none }
}

// Whether all that has changed is that the remedy has this report, that its rider has no mark, and
// that the problem has gone wherever the verdicts now send it.
pub spec fn counts_report(
  db: State,
  was: State,
  id: Text,
  tried: Remedy,
  rider_id: Text,
  report: Report,
) -> Bool {
  remedy = db.problems.row(id)?.latest_remedy() else return false
  is_kept = remedy.offer == tried.offer and every other: Text {
    remedy.reports.get(other)
      == if other == rider_id { some(report) } else { tried.reports.get(other) }
  }

  if not is_kept { return false }
  backers = remedy.offer.backers
  worked = backers.count(backer => remedy.reports.get(backer)?.verdict == :worked)
  failed = backers.count(backer => remedy.reports.get(backer)?.verdict == :failed)
  keeps_needs = every other: Text {
    remedy.needs.get(other) == tried.needs.get(other)
      .map(need => Need { ..need, mark: if other == rider_id { none } else { need.mark } })
  }

  if 3 * worked >= 2 * backers.size {
    keeps_needs and moves_to(db, was, id, :solved(Solution { remedy, at: report.at }))
  } else if 3 * failed > backers.size {
    sets_back(db, was, id, Setback {
      remedy: without_needs(remedy),
      ending: :failed,
      at: report.at,
    })
  } else {
    keeps_needs and moves_to(db, was, id, :on_trial(remedy))
  }
}

// ## Requests and marks

// The remedy that's on trial, or that solved the problem.
pub spec fn remedy_of(problem: Problem) -> Remedy? {
  match problem.stage {
    :on_trial(remedy) => remedy
    :solved(solution) => solution.remedy
    :queued | :on_bench(_) => none
  }
}

// Whether they're on its list, and haven't said that it worked or failed.
spec fn is_undecided(remedy: Remedy, rider_id: Str) -> Bool {
  remedy.offer.backers.has(rider_id)
    and remedy.reports.get(rider_id)?.verdict is none | some(:not_reached)
}

pub spec fn saved_request(problem: Problem, rider_id: Str) -> Request? {
  remedy_of(problem)?.needs.get(rider_id)?.request
}

pub spec fn mark_on(problem: Problem, rider_id: Str) -> Mark? {
  remedy_of(problem)?.needs.get(rider_id)?.mark
}

// Whether they opened a request, or solving did, and they haven't closed it.
pub spec fn has_open_request(problem: Problem, rider_id: Str) -> Bool {
  remedy = remedy_of(problem) else return false
  match remedy.needs.get(rider_id)?.request {
    some(request) => request.answer is none | some(:not_reached)
    none => problem.stage is :solved(_) and is_undecided(remedy, rider_id)
  }
}

// Whether the remedy is still on trial or solved, and nothing has been done for this rider since.
pub spec fn is_up_to_date(stamp: Stamp, problem: Problem, rider_id: Text) -> Bool {
  remedy = remedy_of(problem) else return false
  stamp.remedy_number == problem.setbacks.size + 1
    and stamp.changes == (remedy.needs.get(rider_id)?.changes else 0)
    and stamp.verdict_at == remedy.reports.get(rider_id)?.at
}

// Whether all that has changed is this rider's request and mark, and the count of that.
pub spec fn sets_need(
  db: State,
  was: State,
  id: Text,
  rider_id: Text,
  request: Request?,
  mark: Mark?,
) -> Bool {
  (some(before), some(after)) = (was.problems.row(id), db.problems.row(id)) else return false
  db.problems.differs_only_at(was.problems, id)
    and has_new_need(after, before, rider_id, request, mark)
}

spec fn has_new_need(
  after: Problem,
  before: Problem,
  rider_id: Text,
  request: Request?,
  mark: Mark?,
) -> Bool {
  (some(tried), some(kept)) = (remedy_of(before), remedy_of(after)) else return false
  need = kept.needs.get(rider_id) else return false
  remedy = Remedy { ..tried, needs: kept.needs }
  stage: Stage = match before.stage {
    :solved(solution) => :solved(Solution { ..solution, remedy })
    else => :on_trial(remedy)
  }

  identical(after, Problem { ..before, stage })
    and need.request == request
    and need.mark == mark
    and need.changes == (tried.needs.get(rider_id)?.changes else 0) + 1
    and every other: Text {
      other == rider_id or kept.needs.get(other) == tried.needs.get(other)
    }
}

// Whether this problem's remedy is waiting for just those whom it was.
pub spec fn keeps_follow_up(db: State, was: State, id: Text) -> Bool {
  (some(before), some(after)) = (was.problems.row(id), db.problems.row(id)) else return false
  every rider_id: Text {
    is_waiting_for(after, db.riders, rider_id) == is_waiting_for(before, was.riders, rider_id)
  }
}

// ## A different chair

pub spec fn problem_in(tie: Tie) -> Text {
  match tie {
    :backing(id, _) => id
    :request(stamp) => stamp.problem_id
  }
}

// Whether this rider has that backing or that open request, and its separate press would be taken.
pub spec fn still_holds(tie: Tie, db: State, rider_id: Text) -> Bool {
  problem = db.problems.row(problem_in(tie)) else return false
  match tie {
    :backing(_, changes) => problem.stage is :queued | :on_bench(_)
      and problem.backers.has(rider_id)
      and backing_changes(problem, rider_id) == changes
    :request(stamp) =>
      has_open_request(problem, rider_id) and is_up_to_date(stamp, problem, rider_id)
  }
}

// Whether all that has changed in its problem is that this rider no longer backs it, or has closed
// their request as not needed, with no note.
pub spec fn is_undone(tie: Tie, db: State, was: State, rider_id: Text) -> Bool {
  id = problem_in(tie)
  (some(before), some(after)) = (was.problems.row(id), db.problems.row(id)) else return false
  match tie {
    :backing(_, _) => has_new_backing(after, before, rider_id, false)
    :request(_) => has_new_need(after, before, rider_id, Request { answer: :not_needed }, none)
  }
}

// Whether this problem is still there, with everyone else's backing, request and mark, and with any
// remedy's list, verdicts and support.
pub spec fn harms_nobody_else(db: State, was: State, id: Text, rider_id: Text) -> Bool {
  before = was.problems.row(id) else return true
  after = db.problems.row(id) else return false
  remedy_of(after)?.offer == remedy_of(before)?.offer
    and remedy_of(after)?.reports == remedy_of(before)?.reports
    and (remedy_of(before) is none or after.backers == before.backers)
    and every other: Text {
      other == rider_id
        or (after.backers.has(other) == before.backers.has(other)
          and saved_request(after, other) == saved_request(before, other)
          and mark_on(after, other) == mark_on(before, other))
    }
}

// ## Whose verdict is missing

// The names of those on its list who have said nothing of this remedy, each with whether they're
// still a rider.
pub spec fn missing_names(db: State, remedy: Remedy) -> List<(Text, Bool)> {
  remedy.offer.backers
    .filter(id => not remedy.reports.has(id))
    .map(id => (db.names.row(id) else "", db.riders.has(id)))
}

// Whether it would reach two-thirds were every present rider on its list to say that it worked.
pub spec fn is_within_reach(remedy: Remedy, riders: Riders) -> Bool {
  list = remedy.offer.backers
  3 * list.count(id => riders.has(id) or remedy.reports.get(id)?.verdict == :worked)
    >= 2 * list.size
}

// Whether this problem's remedy is waiting for this person. It is while they're a rider who has an
// open request, or is on its list while it's on trial and hasn't said that it worked or failed.
pub spec fn is_waiting_for(problem: Problem, riders: Riders, rider_id: Str) -> Bool {
  riders.has(rider_id)
    and (has_open_request(problem, rider_id)
      or (problem.stage is :on_trial(remedy) and is_undecided(remedy, rider_id)))
}
