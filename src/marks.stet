// The workshop's record of whom it has fitted. A mark never speaks for the rider.
import calls { Seen }
import server/backend { Tx }
import server/store
import ./access
import ./account { name_of }
import ./need { Mark }
import ./problem { count_is_full }
import ./promises {
  is_from_the_workshop, is_up_to_date, is_waiting_for, keeps_follow_up, mark_on, saved_request,
  sets_need,
}
import ./stamps
import ./stamps { Stamp }
import ./state { State }

// A mark as it's shown.
pub data Fitted { by: Text, at: Moment }

pub fn shown(db: State, mark: Mark?) -> Fitted? {
  mark.map(it => Fitted { by: name_of(db, it.by_id), at: it.at })
}

export mutation make(edit db: State, edit tx: Tx, rider_id: Text, seen: Seen<Stamp>) {
  spec saved = (old db).problems.row(seen.value.problem_id)
  claim succeeds
    == (is_from_the_workshop(old tx)
      and saved is some(was)
      and is_up_to_date(seen.value, was, rider_id)
      and is_waiting_for(was, (old db).riders, rider_id)
      and mark_on(was, rider_id) is none)
  claim if succeeds and saved is some(was) {
    sets_need(db, old db, seen.value.problem_id, rider_id, saved_request(was, rider_id), Mark {
      by_id: tx.user_id,
      at: tx.now,
    })
  }

  claim if succeeds {
    db.reminders.row((seen.value.problem_id, rider_id)) == tx.now
  }

  claim if succeeds { keeps_follow_up(db, old db, seen.value.problem_id) }
  claim never panics except [count_is_full, store.panic_key_has_wrong_type]

  set_mark(edit db, tx, rider_id, seen, Mark { by_id: tx.user_id, at: tx.now })
  db.reminders.put((seen.value.problem_id, rider_id), tx.now)
}

export mutation undo(edit db: State, edit tx: Tx, rider_id: Text, seen: Seen<Stamp>) {
  spec saved = (old db).problems.row(seen.value.problem_id)
  claim succeeds
    == (is_from_the_workshop(old tx)
      and saved is some(was)
      and is_up_to_date(seen.value, was, rider_id)
      and is_waiting_for(was, (old db).riders, rider_id)
      and mark_on(was, rider_id) is not none)
  claim if succeeds and saved is some(was) {
    sets_need(db, old db, seen.value.problem_id, rider_id, saved_request(was, rider_id), none)
  }

  claim if succeeds { keeps_follow_up(db, old db, seen.value.problem_id) }
  claim never panics except [count_is_full]

  set_mark(edit db, tx, rider_id, seen, none)
}

fn set_mark(edit db: State, tx: Tx, rider_id: Str, seen: Seen<Stamp>, mark: Mark?) {
  var problem = stamps.problem_as_seen(db, access.actor(tx, :follow_up), seen, rider_id)
  problem.set_mark(db.riders, rider_id, mark)
  db.problems.put(seen.value.problem_id, problem)
}
