// The lists of problems.
import server/backend { User }
import ./access
import ./queue
import ./state { State }
import ./summary { Summary }

pub data Board { queue: List<Summary> }

export query current(user: User, db: State) -> Board {
  viewer = access.viewer(user)
  entries = access.problems(db, viewer)
  Board { queue: queue.in_order(entries).map(entry => Summary(viewer, entry.id, entry.problem)) }
}
