import tasks
import server/scenarios { TestClient, kill, start }
import ./account { joined, signed_in }
import ./detail
import ./main { play }
import ./repairs
import ./sand { Sand, sand_in_the_queue, sand_on_trial }
import ./story { ask, offer, queue_seen_by, reply, stamp_seen_by, verdict_on }
import ./summary { Subject }

with scenarios

// What the screen of someone who has done nothing would send, if it had the buttons.
fn blank_stamp(subject: Subject) -> Seen<Stamp> {
  Seen.of(Stamp { problem_id: subject.id, remedy_number: 1, changes: 0, verdict_at: none })
}

test "a request stays open until its rider closes it, and another then replaces it" {
  play(() => {
    scene = sand_on_trial()
    Sand { eid, musa, sand, .. } = scene
    vote = musa.send(Server.detail.of(sand.id)).progress
    ask(eid, sand)
    expect scene.requests() == ["eid: asked"]
    reply(eid, sand, :not_reached, note: "No ride")
    expect scene.requests() == ["eid: not_reached No ride"]
    expect ask(eid, sand) fails e and e.message.contains("already asked")

    closing = each(Answer.worked, :failed, :not_needed)
    reply(eid, sand, closing)
    kill()
    start([])
    expect scene.requests() == ["eid: {closing.name}"]
    expect reply(eid, sand, :not_reached) fails e and e.message.contains("no open request")
    ask(eid, sand)
    expect scene.requests() == ["eid: asked"]
    expect musa.send(Server.detail.of(sand.id)).progress == vote
  })
}

test "only a rider asks, only for a remedy, and not while they're on its list" {
  play(() => {
    Sand { bilal, eid, musa, sand, .. } = sand_in_the_queue()
    (asking, answering) = (
      Server.requests.ask(blank_stamp(sand)),
      Server.requests.reply(blank_stamp(sand), :worked, ""),
    )

    expect eid.send(asking) fails e and e.kind is :invalid
    offer(musa, sand)
    expect bilal.send(asking) fails e and e.message.contains("give your verdict")
    expect bilal.send(answering) fails e and e.message.contains("no open request")
    eid.send(asking)
    for other in [copy musa, signed_in("admin"), joined("nour")] {
      for call in [asking, answering] { expect other.send(call) fails e and e.kind is :forbidden }
    }
  })
}

test "solving opens a request for those who haven't said that it worked or failed" {
  play(() => {
    scene = sand_on_trial()
    Sand { dana, eid, sand, .. } = scene
    ask(eid, sand)
    said = each(0..3)
    if said > 0 {
      dana.send(verdict_on(sand, if said == 1 { :not_reached } else { :failed }, note: "No ride"))
    }

    expect scene.requests() == ["eid: asked"]
    scene.decide(has_worked: true)
    expect scene.requests() == match said {
      0 => ["dana: asked", "eid: asked"]
      1 => ["dana: not_reached No ride", "eid: asked"]
      else => ["eid: asked"]
    }
  })
}

test "a remedy that fails or is withdrawn takes its requests with it" {
  play(() => {
    scene = sand_on_trial()
    Sand { eid, musa, sand, .. } = scene
    late = Server.requests.ask(stamp_seen_by(eid, sand))
    ask(eid, sand)
    if each(true, false) {
      scene.decide(has_worked: false)
    } else {
      musa.send(Server.repairs.withdraw(sand.id, 1))
    }

    expect scene.requests() == [] and queue_seen_by(musa) == ["Sand: 3"]
    expect eid.send(late) fails e and e.message.contains("no longer being tried")
    offer(musa, sand)
    expect eid.send(late) fails e and e.message.contains("no longer being tried")
    expect scene.requests() == []
  })
}

test "of two answers that race each other and the deciding verdict, just one is saved" {
  play(() => {
    scene = sand_on_trial()
    Sand { amal, bilal, eid, sand, .. } = scene
    amal.send(verdict_on(sand, :worked))
    ask(eid, sand)
    stamp = stamp_seen_by(eid, sand)
    simulate(only: [], () => {
      racing = [
        eid.new_call(Server.requests.reply(stamp, :not_reached, "")),
        eid.new_call(Server.requests.reply(stamp, :failed, "")),
        bilal.new_call(verdict_on(sand, :worked)),
      ]

      saved = tasks.map_index(3, i => racing[i].send().status() == 200)
      expect saved[0] != saved[1] and saved[2]
      expect scene.requests()
        == ["dana: asked", if saved[0] { "eid: not_reached" } else { "eid: failed" }]
    })
  })
}
