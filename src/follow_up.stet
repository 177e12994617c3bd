// The backers whom the workshop is still waiting for.
import fields
import server/backend { User }
import ./access
import ./account { name_of }
import ./queue { Entry }
import ./state { Contact, State }

pub type Holdup = missing | not_reached

// One backer of one remedy that's on trial.
pub data Awaited {
  rider_id: Text,
  rider: Text,
  problem_id: Text,
  problem: Text,
  holdup: Holdup,
  note: Text,
  phone: Text,
  town: Text,
  offered_at: Moment,
}

pub Awaited is fields.Fields

export query list(user: User, db: State) -> List<Awaited> {
  var awaited = List<Awaited>()
  for Entry { id, problem } in access.problems(db, access.viewer(user, :follow_up)) {
    :on_trial(remedy) = problem.stage else continue
    for rider_id in remedy.offer.backers {
      report = remedy.reports.get(rider_id)
      if report?.verdict is some(:worked | :failed) { continue }
      contact = access.contact(db, user, rider_id) else Contact {}
      awaited.push(Awaited {
        rider_id,
        rider: name_of(db, rider_id),
        problem_id: id,
        problem: problem.details.title,
        holdup: if report is none { :missing } else { :not_reached },
        note: report?.note else "",
        phone: contact.phone,
        town: contact.town,
        offered_at: remedy.offer.at,
      })
    }
  }

  awaited
}
