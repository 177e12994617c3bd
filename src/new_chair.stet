// "I have a different chair now", which undoes a rider's backing and closes their requests in one
// change.
import calls { Seen }
import server/backend { Tx, User }
import ./access
import ./access { Member }
import ./backing
import ./queue { Entry }
import ./requests
import ./requests { Stamp }
import ./state { State }

// Something that a rider has left from their old chair, with what its separate press would carry.
pub type Tie = backing(problem_id: Text, changes: Int) | request(Stamp)

pub data Listed { title: Text, tie: Tie }

// Oldest first. This leaves out their backing of a problem that's on trial, since its list is fixed
// and a failed remedy returns with all its support.
export query ties(user: User, db: State) -> List<Listed> {
  rider = access.viewer(user, :change_chair)
  var listed = List<Listed>()
  for Entry { id, problem } in access.problems(db, rider) {
    title = problem.details.title
    if problem.is_open_to_backing() and problem.backers.has(rider.id) {
      listed.push(Listed { title, tie: :backing(id, problem.backing_changes_by(rider.id)) })
    } else if problem.has_open_request(rider.id) and problem.present_remedy() is some(remedy) {
      stamp = Stamp(id, problem.remedy_number(), remedy, rider.id)
      listed.push(Listed { title, tie: :request(stamp) })
    }
  }

  listed
}

// This makes the separate presses, so it has their effects and their refusals. If one is refused,
// the store discards those before it.
export mutation confirm(edit db: State, edit tx: Tx, seen: Seen<List<Tie>>) {
  rider = access.actor(tx, :change_chair)
  for tie in seen.value {
    undo(edit db, edit tx, rider, tie) catch _ { fail outdated() }
  }
}

fn undo(edit db: State, edit tx: Tx, rider: Member, tie: Tie) {
  match tie {
    :backing(id, changes) => {
      // `stop` accepts a problem that they don't back, which can't have been on their list.
      if not access.problem(db, rider, id).backers.has(rider.id) { fail outdated() }
      backing.stop(edit db, edit tx, id, Seen.of(changes))
    }
    :request(stamp) => requests.reply(edit db, edit tx, Seen.of(stamp), :not_needed)
  }
}

fn outdated() -> calls.CallError {
  calls.invalid(
    "Something on that list has changed since you saw it, so nothing was changed. Please check it and try again."
  )
}
