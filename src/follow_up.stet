// The backers whom the workshop is still waiting for.
import fields
import server/backend { User }
import ./access
import ./account { name_of }
import ./problem { Problem }
import ./promises { is_in_the_workshop, is_waiting_for }
import ./queue { Entry }
import ./state { Contact, State }

pub type Holdup = missing | not_reached

// One backer of one remedy that's on trial.
pub data Awaited {
  rider_id: Text,
  rider: Text,
  problem_id: Text,
  problem: Text,
  holdup: Holdup,
  note: Text,
  phone: Text,
  town: Text,
  offered_at: Moment,
}

pub Awaited is fields.Fields

export query list(user: User, db: State) -> List<Awaited> {
  claim succeeds == is_in_the_workshop(user)

  // It lists everyone whom a remedy is waiting for, and nobody else.
  claim if succeeds {
    every (id, problem) in db.problems.entries() {
      every backer: Text {
        if is_waiting_for(problem, backer) {
          any row in result { row.problem_id == id and row.rider_id == backer }
        }
      }
    }
  }

  claim if succeeds {
    every row in result {
      db.problems.row(row.problem_id) is some(problem) and row.describes(db, problem)
    }
  }

  var awaited = List<Awaited>()
  for entry in access.problems(db, access.viewer(user, :follow_up)) {
    awaited.append(awaited_on(db, user, entry))
  }

  awaited
}

fn awaited_on(db: State, user: User, entry: Entry) -> List<Awaited> {
  claim every backer: Text {
    if is_waiting_for(entry.problem, backer) {
      any row in result { row.rider_id == backer }
    }
  }

  claim every row in result {
    row.problem_id == entry.id and row.describes(db, entry.problem)
  }

  :on_trial(remedy) = entry.problem.stage else return []
  var awaited = List<Awaited>()
  for rider_id in remedy.offer.backers {
    report = remedy.reports.get(rider_id)
    if report?.verdict is some(:worked | :failed) { continue }
    contact = access.contact(db, user, rider_id) else Contact {}
    awaited.push(Awaited {
      rider_id,
      rider: name_of(db, rider_id),
      problem_id: entry.id,
      problem: entry.problem.details.title,
      holdup: if report is none { :missing } else { :not_reached },
      note: report?.note else "",
      phone: contact.phone,
      town: contact.town,
      offered_at: remedy.offer.at,
    })
  }

  awaited
}

// Whether this row names someone whom the problem's remedy is waiting for, and says why.
spec fn Awaited.describes(self, db: State, problem: Problem) -> Bool {
  :on_trial(remedy) = problem.stage else return false
  is_waiting_for(problem, @rider_id)
    and @rider == (db.names.row(@rider_id) else "")
    and (@holdup is :missing) == not remedy.reports.has(@rider_id)
}
