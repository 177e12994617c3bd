// The lists of problems.
import server/backend { User }
import ../share/tally { Tally }
import ./access
import ./access { Member }
import ./account { name_of }
import ./marks
import ./marks { Fitted }
import ./problem { Bench, Part, Solution }
import ./promises { is_a_member, is_within_reach, missing_names }
import ./queue
import ./queue { Entry }
import ./remedy { Remedy }
import ./requests
import ./requests { Asking }
import ./state { State }
import ./summary { Subject, Summary }
import ./verdicts
import ./verdicts { Ballot }

pub data OnBench { summary: Summary, mechanic: Text, since: Moment, is_mine: Bool }

// A backer who has said nothing.
pub data Silent { name: Text, is_rider: Bool }

pub data OnTrial {
  summary: Summary,
  tally: Tally,
  can_pass: Bool,
  missing: List<Silent>,
  ballot: Ballot?,
  fitted: Fitted?,  // The viewer's own mark.
}

pub data OpenRequest { subject: Subject, fitted: Fitted? }

// Every problem that isn't solved, and the viewer's open requests.
pub data Board {
  queue: List<Summary>,
  next_to_take: Text?,
  my_requests: List<OpenRequest>,
  on_bench: List<OnBench> = [],
  on_trial: List<OnTrial> = [],
}

export query current(user: User, db: State) -> Board {
  claim succeeds == is_a_member(user)

  // It lists just the remedies that are on trial, each with whose verdict is missing and whether it
  // can still pass.
  claim if succeeds {
    every (id, problem) in db.problems.entries() {
      if problem.stage is :on_trial(_) {
        any shown in result.on_trial { shown.summary.subject.id == id }
      }
    }
  }

  claim if succeeds {
    every shown in result.on_trial {
      db.problems.row(shown.summary.subject.id)?.stage is some(:on_trial(remedy))
        and shown.is_true_of(db, remedy)
    }
  }

  viewer = access.viewer(user)
  entries = access.problems(db, viewer)
  var board = Board {
    queue: queue.in_order(entries, db.riders)
      .map(entry => Summary(viewer, db.riders, entry.id, entry.problem)),
    next_to_take: access.next_to_take(db, viewer),
    my_requests: entries
      .filter(entry => viewer.may(:request) and entry.problem.has_open_request(viewer.id))
      .map(entry => OpenRequest {
        subject: Subject(entry.id, entry.problem),
        fitted: marks.shown(db, entry.problem.mark_of(viewer.id)),
      }),
  }

  for entry in entries {
    match entry.problem.stage {
      :on_bench(bench) => board.on_bench.push(OnBench(db, viewer, entry, bench))
      :on_trial(remedy) => board.on_trial.push(OnTrial(db, viewer, entry, remedy))
      :queued | :solved(_) => {}
    }
  }

  board
}

pub data Fix {
  summary: Summary,
  instructions: Text,
  solved_at: Moment,
  tally: Tally,
  still_needed_by: Int,
}

// The most recently solved come first.
export query solved(user: User, db: State) -> List<Fix> {
  viewer = access.viewer(user)
  var fixes = List<Fix>()
  for Entry { id, problem } in access.problems(db, viewer) {
    :solved(Solution { remedy, at }) = problem.stage else continue
    fixes.push(Fix {
      summary: Summary(viewer, db.riders, id, problem),
      instructions: remedy.offer.instructions,
      solved_at: at,
      tally: remedy.tally(),
      still_needed_by: problem.concerned().count(it => problem.awaits(db.riders, it)),
    })
  }

  fixes.sorted_by(fix => fix.solved_at).reversed()
}

pub data Related { summary: Summary, is_solved: Bool, asking: Asking? }

// Every problem with one part, so that riders back what's there and don't split their votes.
export query about(user: User, db: State, part: Part) -> List<Related> {
  viewer = access.viewer(user)
  access.problems(db, viewer)
    .filter(entry => entry.problem.details.part == part)
    .map(entry => Related {
      summary: Summary(viewer, db.riders, entry.id, entry.problem),
      is_solved: entry.problem.stage is :solved(_),
      asking: requests.asking_for(viewer, entry.id, entry.problem),
    })
    .sorted_by(related => (related.is_solved, -related.summary.backers))
}

fn OnBench.new(db: State, viewer: Member, entry: Entry, bench: Bench) -> OnBench {
  OnBench {
    summary: Summary(viewer, db.riders, entry.id, entry.problem),
    mechanic: name_of(db, bench.mechanic_id),
    since: bench.since,
    is_mine: access.may_offer(viewer, entry.problem),
  }
}

fn OnTrial.new(db: State, viewer: Member, entry: Entry, remedy: Remedy) -> OnTrial {
  claim result.summary.subject.id == entry.id and result.is_true_of(db, remedy)

  silent = remedy.offer.backers.filter(id => remedy.verdict_of(id) is none)
  OnTrial {
    summary: Summary(viewer, db.riders, entry.id, entry.problem),
    tally: remedy.tally(),
    can_pass: remedy.can_pass(db.riders),
    missing: silent.map(id => Silent { name: name_of(db, id), is_rider: db.riders.has(id) }),
    ballot: verdicts.ballot_for(viewer, entry.id, entry.problem),
    fitted: marks.shown(db, entry.problem.mark_of(viewer.id)),
  }
}

spec fn OnTrial.is_true_of(self, db: State, remedy: Remedy) -> Bool {
  @missing.map(it => (it.name, it.is_rider)) == missing_names(db, remedy)
    and @can_pass == is_within_reach(remedy, db.riders)
}
