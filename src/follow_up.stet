// The backers whom the workshop is still waiting for.
import fields
import server/backend { User }
import ./access
import ./account { name_of }
import ./problem { Problem }
import ./promises { is_in_the_workshop, is_waiting_for }
import ./queue { Entry }
import ./roles { Riders }
import ./state { Contact, State }

pub type Holdup = missing | not_reached

// One backer of one remedy that's on trial.
pub data Awaited {
  rider_id: Text,
  rider: Text = "",
  problem_id: Text,
  problem: Text,
  holdup: Holdup,
  note: Text,
  phone: Text = "",
  town: Text = "",
  offered_at: Moment,
  spellings: Text = "",  // The page fills this in, for its search.
}

pub Awaited is fields.Fields

export query list(user: User, db: State) -> List<Awaited> {
  claim succeeds == is_in_the_workshop(user)

  // It lists everyone whom a remedy is waiting for, and nobody else.
  claim if succeeds {
    every (id, problem) in db.problems.entries() {
      every backer: Text {
        if is_waiting_for(problem, db.riders, backer) {
          any row in result { row.problem_id == id and row.rider_id == backer }
        }
      }
    }
  }

  claim if succeeds {
    every row in result {
      db.problems.row(row.problem_id) is some(problem)
        and row.is_true_of(problem, db.riders)
        and row.rider == (db.names.row(row.rider_id) else "")
    }
  }

  // The rows are found without `db`, which lets privacy.stet prove that no contact affects them.
  awaited = everyone_awaited(access.problems(db, access.viewer(user, :follow_up)), db.riders)
  awaited.map(row => {
    contact = access.awaited_contact(db, user, row.problem_id, row.rider_id) else Contact {}
    Awaited { ..row, rider: name_of(db, row.rider_id), phone: contact.phone, town: contact.town }
  })
}

fn everyone_awaited(entries: [Entry], riders: Riders) -> List<Awaited> {
  claim every entry in entries {
    every backer: Text {
      if is_waiting_for(entry.problem, riders, backer) {
        any row in result { row.problem_id == entry.id and row.rider_id == backer }
      }
    }
  }

  claim every row in result {
    any entry in entries {
      row.problem_id == entry.id and row.is_true_of(entry.problem, riders)
    }
  }

  var awaited = List<Awaited>()
  for entry in entries { awaited.append(awaited_on(entry.id, entry.problem, riders)) }
  awaited
}

// This leaves each rider's name, phone and town blank.
fn awaited_on(id: Str, problem: Problem, riders: Riders) -> List<Awaited> {
  claim every backer: Text {
    if is_waiting_for(problem, riders, backer) {
      any row in result { row.rider_id == backer }
    }
  }

  claim every row in result { row.problem_id == id and row.is_true_of(problem, riders) }

  :on_trial(remedy) = problem.stage else return []
  var awaited = List<Awaited>()
  for rider_id in remedy.offer.backers {
    if not problem.awaits(riders, rider_id) { continue }
    report = remedy.reports.get(rider_id)
    awaited.push(Awaited {
      rider_id,
      problem_id: id,
      problem: problem.details.title,
      holdup: if report is none { :missing } else { :not_reached },
      note: report?.note else "",
      offered_at: remedy.offer.at,
    })
  }

  awaited
}

// Whether the problem's remedy is waiting for this row's rider, for the reason that it gives.
spec fn Awaited.is_true_of(self, problem: Problem, riders: Riders) -> Bool {
  :on_trial(remedy) = problem.stage else return false
  is_waiting_for(problem, riders, @rider_id)
    and (@holdup is :missing) == not remedy.reports.has(@rider_id)
}
