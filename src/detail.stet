// Everything about one problem.
import server/backend { User }
import ../share/tally { Tally }
import ./access
import ./access { Member }
import ./account { name_of }
import ./need { Request }
import ./problem { Ending, Problem }
import ./promises { is_within_reach }
import ./queue
import ./remedy { Remedy, Verdict }
import ./requests
import ./requests { Asking }
import ./state { State }
import ./summary { Summary }
import ./verdicts
import ./verdicts { Ballot }

pub data Backer { key id: Text, name: Text, is_me: Bool, is_rider: Bool }

// One name on a remedy's fixed list. The verdict is none while it's missing.
pub data Voice { backer: Backer, verdict: Verdict?, note: Text }

pub data Trial {
  number: Int,
  mechanic: Text,
  instructions: Text,
  offered_at: Moment,
  tally: Tally,
  can_pass: Bool,
  voices: List<Voice>,
}

pub data Requester { rider: Backer, request: Request }

pub data PastTrial { trial: Trial, ending: Ending, ended_at: Moment }

pub type Progress =
  | queued(place: Int)
  | on_bench(mechanic: Text, since: Moment)
  | on_trial(Trial)
  | solved(trial: Trial, at: Moment)

pub data Detail {
  summary: Summary,
  author: Text,
  backers: List<Backer>,
  progress: Progress,
  past: List<PastTrial>,  // Newest first.
  ballot: Ballot?,
  was_left_off: Bool,
  requests: List<Requester>,
  asking: Asking?,
  may_edit: Bool,
  may_post_again: Bool,
  may_take_up: Bool,
  may_offer: Bool,
  may_send_back: Bool,
}

export query of(user: User, db: State, id: Text) -> Detail {
  viewer = access.viewer(user)
  problem = access.problem(db, viewer, id)
  Detail {
    summary: Summary(viewer, db.riders, id, problem),
    author: name_of(db, problem.author_id),
    backers: problem.counted_backers(db.riders).map(backer_id => Backer(db, viewer, backer_id)),
    progress: progress_of(db, viewer, id, problem),
    past: past_trials(db, viewer, problem),
    ballot: verdicts.ballot_for(viewer, id, problem),
    was_left_off: problem.has_left_off(viewer.id),
    requests: problem.concerned().filter_map(rider_id => Requester {
      request: try problem.request_of(rider_id),
      rider: Backer(db, viewer, rider_id),
    }),
    asking: requests.asking_for(viewer, id, problem),
    may_edit: access.may_edit(viewer, problem),
    may_post_again: viewer.may(:vote),
    may_take_up: access.next_to_take(db, viewer) == id,
    may_offer: access.may_offer(viewer, problem),
    may_send_back: access.may_send_back(viewer, problem),
  }
}

fn progress_of(db: State, viewer: Member, id: Str, problem: Problem) -> Progress {
  // The roll call is the remedy's own list, with each backer's verdict on that remedy.
  claim if problem.stage is :on_trial(remedy) {
    result is :on_trial(trial)
      and trial.can_pass == is_within_reach(remedy, db.riders)
      and trial.voices.map(voice => (voice.backer.id, voice.verdict))
        == remedy.offer.backers.map(backer => (backer, remedy.reports.get(backer)?.verdict))
  }

  number = problem.remedy_number()
  match problem.stage {
    :queued => :queued(queue.place_of(access.problems(db, viewer), db.riders, id))
    :on_bench(bench) => :on_bench(name_of(db, bench.mechanic_id), bench.since)
    :on_trial(remedy) => :on_trial(Trial(db, viewer, number, remedy))
    :solved(solution) => :solved(Trial(db, viewer, number, solution.remedy), solution.at)
  }
}

fn past_trials(db: State, viewer: Member, problem: Problem) -> List<PastTrial> {
  var past = List<PastTrial>()
  for i, setback in reverse problem.setbacks {
    trial = Trial(db, viewer, i + 1, setback.remedy)
    past.push(PastTrial { trial, ending: setback.ending, ended_at: setback.at })
  }

  past
}

fn Backer.new(db: State, viewer: Member, id: Str) -> Backer {
  Backer { id, name: name_of(db, id), is_me: id == viewer.id, is_rider: db.riders.has(id) }
}

fn Trial.new(db: State, viewer: Member, number: Int, remedy: Remedy) -> Trial {
  Trial {
    number,
    mechanic: name_of(db, remedy.offer.mechanic_id),
    instructions: remedy.offer.instructions,
    offered_at: remedy.offer.at,
    tally: remedy.tally(),
    can_pass: remedy.can_pass(db.riders),
    voices: remedy.offer.backers.map(id => Voice {
      backer: Backer(db, viewer, id),
      verdict: remedy.verdict_of(id),
      note: remedy.reports.get(id)?.note else "",
    }),
  }
}
