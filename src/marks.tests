import tasks
import server/scenarios
import ./account { joined, signed_in }
import ./detail
import ./main { play }
import ./people { decide_on }
import ./repairs
import ./sand { Sand, sand_on_trial }
import ./story { ask, mark, marking, next_verdict, offer, reply, stamp_seen_by, unmark, verdict_on }

with scenarios

test "any of the workshop marks a row or undoes that, and nobody else does" {
  play(() => {
    scene = sand_on_trial()
    Sand { amal, dana, eid, musa, sand, .. } = scene
    (admin, vote) = (signed_in("admin"), musa.send(Server.detail.of(sand.id)))
    for other in [copy amal, copy dana, joined("nour")] {
      expect other.send(marking(musa, sand, "dana")) fails e and e.kind is :forbidden
    }

    mark(musa, sand, "dana")
    expect scene.marks() == ["dana by musa"] and scene.follow_up().size == 3
    expect musa.send(Server.detail.of(sand.id)) == vote
    expect mark(admin, sand, "dana") fails e and e.message.contains("already marked")
    expect dana.send(marking(musa, sand, "dana", is_fitted: false)) fails e and e.kind is :forbidden
    unmark(admin, sand, "dana")
    expect unmark(musa, sand, "dana") fails e and e.message.contains("no mark")

    ask(eid, sand)
    mark(admin, sand, "eid")
    expect scene.marks() == ["eid by Coordinator"] and scene.requests() == ["eid: asked"]
  })
}

test "a rider's own verdict or answer clears their mark, and only theirs" {
  play(() => {
    scene = sand_on_trial()
    Sand { dana, eid, musa, sand, .. } = scene
    ask(eid, sand)
    for name in ["amal", "dana", "eid"] { mark(musa, sand, name) }
    dana.send(verdict_on(sand, each(:not_reached, :failed)))
    dana.send(next_verdict(dana, sand, :not_reached))
    expect scene.marks() == ["amal by musa", "eid by musa"]
    reply(eid, sand, :not_needed)
    ask(eid, sand)
    expect scene.marks() == ["amal by musa"] and scene.follow_up().size == 4
  })
}

test "a former rider's request and mark are kept for them" {
  play(() => {
    scene = sand_on_trial()
    Sand { eid, musa, sand, .. } = scene
    ask(eid, sand)
    mark(musa, sand, "eid")
    undoing = marking(musa, sand, "eid", is_fitted: false)
    decide_on("eid", :disable)
    expect scene.marks() == [] and scene.requests() == ["eid: asked"]
    expect musa.send(undoing) fails e and e.message.contains("isn't in Follow up")
    decide_on("eid", :enable)
    expect scene.marks() == ["eid by musa"]
  })
}

test "a late “Fitted” is refused once the row has changed, and solving doesn't change it" {
  play(() => {
    scene = sand_on_trial()
    Sand { dana, musa, sand, .. } = scene
    dana.send(verdict_on(sand, :not_reached))
    (late, meanwhile) = (marking(musa, sand, "dana"), each(0..5))
    match meanwhile {
      0 => scene.decide(has_worked: true)
      1 => dana.send(next_verdict(dana, sand, :not_reached))
      2 => {
        mark(musa, sand, "dana")
        unmark(musa, sand, "dana")
      }
      3 => {
        scene.decide(has_worked: true)
        reply(dana, sand, :not_reached)
      }
      else => {
        musa.send(Server.repairs.withdraw(sand.id, 1))
        offer(musa, sand)
      }
    }

    if meanwhile == 0 {
      musa.send(late)
      expect scene.marks() == ["dana by musa"]
    } else {
      expect musa.send(late) fails e and (e.code == "changed_elsewhere") == (meanwhile < 4)
      expect scene.marks() == []
    }
  })
}

test "when two marks race the rider's answer, just one of the three is saved" {
  play(() => {
    scene = sand_on_trial()
    Sand { eid, musa, sand, .. } = scene
    ask(eid, sand)
    (admin, stamp, fitting) =
      (signed_in("admin"), stamp_seen_by(eid, sand), marking(musa, sand, "eid"))
    simulate(only: [], () => {
      racing = [
        musa.new_call(fitting),
        admin.new_call(fitting),
        eid.new_call(Server.requests.reply(stamp, :not_reached, "")),
      ]

      saved = tasks.map_index(3, i => racing[i].send().status() == 200)
      expect saved.count(it => it) == 1
      expect scene.marks().size == (if saved[2] { 0 } else { 1 }) and scene.follow_up().size == 4
    })
  })
}
