// The riders whom the workshop is still waiting for.
import fields
import server/backend { User }
import ./access
import ./account { name_of }
import ./marks
import ./marks { Fitted }
import ./problem { Problem }
import ./promises { has_open_request, is_in_the_workshop, is_waiting_for, remedy_of }
import ./queue { Entry }
import ./remedy { Remedy }
import ./roles { Riders }
import ./stamps
import ./stamps { Stamp }
import ./state { Contact, State }

pub type Kind = verdict | request

// A verdict is missing, and a request is unanswered, until its rider says something.
pub type Holdup = missing | unanswered | not_reached

pub type Fitting = not_fitted | fitted

// One rider whom one remedy is waiting for.
pub data Awaited {
  rider_id: Text,
  rider: Text = "",
  problem_id: Text,
  problem: Text,
  kind: Kind,
  holdup: Holdup,
  note: Text,
  phone: Text = "",
  town: Text = "",
  offered_at: Moment,
  fitted: Fitted? = none,
  stamp: Stamp,

  // The page fills these in, for its search and its filter.
  spellings: Text = "",
  fitting: Fitting = :not_fitted,
}

pub Awaited is fields.Fields

export query list(user: User, db: State) -> List<Awaited> {
  claim succeeds == is_in_the_workshop(user)

  // It lists everyone whom a remedy is waiting for, and nobody else.
  claim if succeeds {
    every (id, problem) in db.problems.entries() {
      every backer: Text {
        if is_waiting_for(problem, db.riders, backer) {
          any row in result { row.problem_id == id and row.rider_id == backer }
        }
      }
    }
  }

  claim if succeeds {
    every row in result {
      db.problems.row(row.problem_id) is some(problem)
        and row.is_true_of(problem, db.riders)
        and row.rider == (db.names.row(row.rider_id) else "")
    }
  }

  // The rows are found without `db`, which lets privacy.stet prove that no contact affects them.
  awaited = everyone_awaited(access.problems(db, access.viewer(user, :follow_up)), db.riders)
  awaited.map(row => {
    contact = access.awaited_contact(db, user, row.problem_id, row.rider_id) else Contact {}
    mark = db.problems.read(row.problem_id, saved => saved.mark_of(row.rider_id)) else none
    Awaited {
      ..row,
      rider: name_of(db, row.rider_id),
      phone: contact.phone,
      town: contact.town,
      fitted: marks.shown(db, mark),
    }
  })
}

fn everyone_awaited(entries: [Entry], riders: Riders) -> List<Awaited> {
  claim every entry in entries {
    every backer: Text {
      if is_waiting_for(entry.problem, riders, backer) {
        any row in result { row.problem_id == entry.id and row.rider_id == backer }
      }
    }
  }

  claim every row in result {
    any entry in entries {
      row.problem_id == entry.id and row.is_true_of(entry.problem, riders)
    }
  }

  var awaited = List<Awaited>()
  for entry in entries { awaited.append(awaited_on(entry.id, entry.problem, riders)) }
  awaited
}

// This leaves each rider's name, phone, town and mark blank.
fn awaited_on(id: Str, problem: Problem, riders: Riders) -> List<Awaited> {
  claim every backer: Text {
    if is_waiting_for(problem, riders, backer) {
      any row in result { row.rider_id == backer }
    }
  }

  claim every row in result { row.problem_id == id and row.is_true_of(problem, riders) }

  remedy = problem.present_remedy() else return []
  var awaited = List<Awaited>()
  for rider_id in problem.concerned() {
    if not problem.awaits(riders, rider_id) { continue }
    (kind, holdup, note) = reason_to_wait(problem, remedy, rider_id)
    awaited.push(Awaited {
      rider_id,
      problem_id: id,
      problem: problem.details.title,
      kind,
      holdup,
      note,
      offered_at: remedy.offer.at,
      stamp: stamps.of_rider(id, problem, rider_id) else panic("it has a remedy"),
    })
  }

  awaited
}

// The text is the rider's note.
fn reason_to_wait(problem: Problem, remedy: Remedy, rider_id: Str) -> (Kind, Holdup, Text) {
  if problem.request_of(rider_id) is some(request) and request.is_open() {
    return (:request, if request.answer is none { :unanswered } else { :not_reached }, request.note)
  }

  report = remedy.reports.get(rider_id)
  (:verdict, if report is none { :missing } else { :not_reached }, report?.note else "")
}

// Whether the problem's remedy is waiting for this row's rider, for the reason that it gives.
spec fn Awaited.is_true_of(self, problem: Problem, riders: Riders) -> Bool {
  remedy = remedy_of(problem) else return false
  has_spoken = match remedy.needs.get(@rider_id)?.request {
    some(request) if @kind is :request => request.answer is not none
    else => remedy.reports.has(@rider_id)
  }

  is_waiting_for(problem, riders, @rider_id)
    and (@kind is :request) == has_open_request(problem, @rider_id)
    and @holdup == match (has_spoken, @kind) {
      (true, _) => Holdup.not_reached
      (false, :verdict) => :missing
      (false, :request) => :unanswered
    }
}
