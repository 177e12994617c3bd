// "I have a different chair now", which undoes a rider's backing and closes their requests in one
// change.
import calls { Seen }
import server/backend { Tx, User }
import ./access
import ./access { Member }
import ./backing
import ./problem { count_is_full }
import ./promises {
  harms_nobody_else, has_open_request, is_from, is_undone, problem_in, still_holds,
}
import ./queue { Entry }
import ./requests
import ./roles { Role }
import ./rules
import ./stamps
import ./stamps { Stamp }
import ./state { State }

// Something that a rider has left from their old chair, with what its separate press would carry.
pub type Tie = backing(problem_id: Text, changes: Int) | request(Stamp)

pub data Listed { title: Text, tie: Tie }

// Oldest first. This leaves out their backing of a problem that's on trial, since its list is fixed
// and a failed remedy returns with all its support.
export query ties(user: User, db: State) -> List<Listed> {
  claim succeeds == (user.role == Role.rider.rank())
  claim if succeeds {
    every shown in result {
      still_holds(shown.tie, db, user.id)
        and db.problems.row(problem_in(shown.tie))?.details.title == shown.title
    }
  }

  claim if succeeds {
    every (id, problem) in db.problems.entries() {
      if has_open_request(problem, user.id)
          or (problem.backers.has(user.id) and problem.stage is :queued | :on_bench(_)) {
        any shown in result { problem_in(shown.tie) == id }
      }
    }
  }

  // No problem comes twice, so `confirm` accepts a list that's up to date.
  claim if succeeds {
    every i in 0..result.size {
      every j in 0..i { problem_in(result[j].tie) != problem_in(result[i].tie) }
    }
  }

  rider = access.viewer(user, :change_chair)
  var listed = List<Listed>()
  entries = access.problems(db, rider)
  for done, Entry { id, problem } in entries {
    invariant every shown in listed {
      every i in done..entries.size { problem_in(shown.tie) != entries[i].id }
    }

    title = problem.details.title
    if problem.is_open_to_backing() and problem.backers.has(rider.id) {
      listed.push(Listed { title, tie: :backing(id, problem.backing_changes_by(rider.id)) })
    } else if problem.has_open_request(rider.id)
        and stamps.of_rider(id, problem, rider.id) is some(stamp) {
      listed.push(Listed { title, tie: :request(stamp) })
    }
  }

  listed
}

// This makes the separate presses, so it has their effects and their refusals. If one is refused,
// the store discards those before it.
export mutation confirm(edit db: State, edit tx: Tx, seen: Seen<List<Tie>>) {
  spec listed = seen.value
  claim succeeds
    == (is_from(old tx, :rider) and every i in 0..listed.size {
      still_holds(listed[i], old db, (old tx).user_id)
        and every j in 0..i { problem_in(listed[j]) != problem_in(listed[i]) }
    })

  claim if succeeds {
    every tie in listed { is_undone(tie, db, old db, tx.user_id) }
  }

  claim if succeeds {
    every id: Text {
      db.problems.row(id) == (old db).problems.row(id)
        or any tie in listed { problem_in(tie) == id }
    }
  }

  claim if succeeds {
    every id: Text { harms_nobody_else(db, old db, id, tx.user_id) }
  }

  // The rule on two-thirds is proved from this.
  claim if succeeds {
    every id: Text {
      if db.problems.row(id) is some(now) and now.stage is :solved(_) {
        (old db).problems.row(id) is some(was)
          and identical(rules.without_needs(now.stage), rules.without_needs(was.stage))
      }
    }
  }

  claim if succeeds { identical(db, State { ..old db, problems: db.problems }) }
  claim never panics except [count_is_full]

  rider = access.actor(tx, :change_chair)
  for done, tie in seen.value {
    invariant every i in 0..done {
      still_holds(listed[i], old db, rider.id)
        and is_undone(listed[i], db, old db, rider.id)
        and every j in 0..i { problem_in(listed[j]) != problem_in(listed[i]) }
    }

    invariant every id: Text {
      identical(db.problems.row(id), (old db).problems.row(id))
        or any i in 0..done { problem_in(listed[i]) == id }
    }

    undo(edit db, edit tx, rider, tie) catch _ { fail outdated() }
  }
}

fn undo(edit db: State, edit tx: Tx, rider: Member, tie: Tie) {
  proved require is_from(tx, :rider) and rider.id == tx.user_id
  claim succeeds == still_holds(tie, old db, rider.id)
  claim if succeeds {
    is_undone(tie, db, old db, rider.id) and not still_holds(tie, db, rider.id)
  }

  claim if succeeds {
    db.problems.differs_only_at((old db).problems, problem_in(tie))
  }

  match tie {
    :backing(id, changes) => {
      // `stop` accepts a problem that they don't back, which can't have been on their list.
      if not access.problem(db, rider, id).backers.has(rider.id) { fail outdated() }
      backing.stop(edit db, edit tx, id, Seen.of(changes))
    }
    :request(stamp) => requests.reply(edit db, edit tx, Seen.of(stamp), :not_needed)
  }
}

fn outdated() -> calls.CallError {
  calls.invalid(
    "Something on that list has changed since you saw it, so nothing was changed. Please check it and try again."
  )
}
