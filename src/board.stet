// The lists of problems.
import server/backend { User }
import ./access
import ./account
import ./queue
import ./queue { Entry }
import ./state { State }
import ./summary { Summary }
import ../share/tally { Tally }

pub data OnBench { summary: Summary, mechanic: Text, since: Moment }
pub data OnTrial { summary: Summary, offered_at: Moment, tally: Tally }

// Every problem that isn't solved.
pub data Board { queue: List<Summary>, on_bench: List<OnBench> = [], on_trial: List<OnTrial> = [] }

export query current(user: User, db: State) -> Board {
  viewer = access.viewer(user)
  entries = access.problems(db, viewer)
  var board = Board {
    queue: queue.in_order(entries).map(entry => Summary(viewer, entry.id, entry.problem)),
  }

  for Entry { id, problem } in entries {
    match problem.stage {
      :on_bench(bench) => board.on_bench.push(OnBench {
        summary: Summary(viewer, id, problem),
        mechanic: account.name_of(db, bench.mechanic_id),
        since: bench.since,
      })
      :on_trial(remedy) => board.on_trial.push(OnTrial {
        summary: Summary(viewer, id, problem),
        offered_at: remedy.offer.at,
        tally: remedy.tally(),
      })
      :queued | :solved(_) => {}
    }
  }

  board
}
