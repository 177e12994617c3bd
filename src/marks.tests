import tasks
import test_tabs { css }
import server/scenarios { wait }
import ./detail
import ./main { play }
import ./repairs
import ./requests
import ./helpers/accounts { decide_on, joined, signed_in }
import ./helpers/page { answer_in, filter_for_the_unfitted }
import ./helpers/sand { Sand, sand_on_trial }
import ./helpers/story {
  ask, mark, marking, next_verdict, offer, reply, stamp_seen_by, unmark, verdict_on,
}

with scenarios

test "any of the workshop marks a row or undoes that, and nobody else does" {
  play(() => {
    scene = sand_on_trial()
    Sand { amal, dana, eid, musa, sand, .. } = scene
    (admin, vote) = (signed_in("admin"), musa.send(Server.detail.of(sand.id)))
    for other in [copy amal, copy dana, joined("nour")] {
      expect other.send(marking(musa, sand, "dana")) fails e and e.kind is :forbidden
    }

    mark(musa, sand, "dana")
    expect scene.marks() == ["dana by musa"] and scene.follow_up().size == 3
    expect musa.send(Server.detail.of(sand.id)) == vote
    expect mark(admin, sand, "dana") fails e and e.message.contains("already marked")
    expect dana.send(marking(musa, sand, "dana", is_fitted: false)) fails e and e.kind is :forbidden
    unmark(admin, sand, "dana")
    expect unmark(musa, sand, "dana") fails e and e.message.contains("no mark")

    ask(eid, sand)
    mark(admin, sand, "eid")
    expect scene.marks() == ["eid by Coordinator"] and scene.requests() == ["eid: asked"]
  })
}

test "a rider's own verdict or answer clears their mark, and only theirs" {
  play(() => {
    scene = sand_on_trial()
    Sand { dana, eid, musa, sand, .. } = scene
    ask(eid, sand)
    for name in ["amal", "dana", "eid"] { mark(musa, sand, name) }
    dana.send(verdict_on(sand, each(:not_reached, :failed)))
    dana.send(next_verdict(dana, sand, :not_reached))
    expect scene.marks() == ["amal by musa", "eid by musa"]
    reply(eid, sand, :not_needed)
    ask(eid, sand)
    expect scene.marks() == ["amal by musa"] and scene.follow_up().size == 4
  })
}

test "a former rider's request and mark are kept for them" {
  play(() => {
    scene = sand_on_trial()
    Sand { eid, musa, sand, .. } = scene
    ask(eid, sand)
    mark(musa, sand, "eid")
    undoing = marking(musa, sand, "eid", is_fitted: false)
    decide_on("eid", :disable)
    expect scene.marks() == [] and scene.requests() == ["eid: asked"]
    expect musa.send(undoing) fails e and e.message.contains("isn't in Follow up")
    decide_on("eid", :enable)
    expect scene.marks() == ["eid by musa"]
  })
}

test "a late “Fitted” is refused once the row has changed, and solving doesn't change it" {
  play(() => {
    scene = sand_on_trial()
    Sand { dana, musa, sand, .. } = scene
    dana.send(verdict_on(sand, :not_reached))
    (late, meanwhile) = (marking(musa, sand, "dana"), each(0..5))
    match meanwhile {
      0 => scene.decide(has_worked: true)
      1 => dana.send(next_verdict(dana, sand, :not_reached))
      2 => {
        mark(musa, sand, "dana")
        unmark(musa, sand, "dana")
      }
      3 => {
        scene.decide(has_worked: true)
        reply(dana, sand, :not_reached)
      }
      else => {
        musa.send(Server.repairs.withdraw(sand.id, 1))
        offer(musa, sand)
      }
    }

    if meanwhile == 0 {
      musa.send(late)
      expect scene.marks() == ["dana by musa"]
    } else {
      expect musa.send(late) fails e and (e.code == "changed_elsewhere") == (meanwhile < 4)
      expect scene.marks() == []
    }
  })
}

test "when two marks race the rider's answer, just one of the three is saved" {
  play(() => {
    scene = sand_on_trial()
    Sand { eid, musa, sand, .. } = scene
    ask(eid, sand)
    (admin, stamp, fitting) =
      (signed_in("admin"), stamp_seen_by(eid, sand), marking(musa, sand, "eid"))
    simulate(only: [], () => {
      racing = [
        musa.new_call(fitting),
        admin.new_call(fitting),
        eid.new_call(Server.requests.reply(stamp, :not_reached, "")),
      ]

      saved = tasks.map_index(3, i => racing[i].send().status() == 200)
      expect saved.count(it => it) == 1
      expect scene.marks().size == (if saved[2] { 0 } else { 1 }) and scene.follow_up().size == 4
    })
  })
}

// ## On the page

test "a mark shows on its row and on its rider's first screen, until they answer" with test_tabs {
  play(() => {
    scene = sand_on_trial()
    Sand { amal, dana, musa, sand, .. } = scene
    dana.send(verdict_on(sand, :not_reached))
    workshop = musa.open_tab("/follow-up")
    workshop.click("Fitted: dana, Sand")
    expect workshop.texts(css("tr:has(.fitted) :is(strong, .fitted)"))
      == ["dana", "Fitted by musa today"]
    tab = dana.open_tab("/")
    expect tab.texts(css(".prompt .fitted")) == ["Fitted by musa today"]
    expect tab.is_visible("It hasn't reached 1 backer.")
    expect amal.open_tab("/").count(css(".fitted")) == 0
    filter_for_the_unfitted(workshop)
    expect workshop.texts(css("tbody strong")) == ["amal", "bilal"]

    scene.decide(has_worked: true)
    wait(24h)
    expect scene.marks() == ["dana by musa"]
    expect tab.texts(css(".prompt p > *"))
      == ["Your request is open", "Sand", "Fitted by musa on March 1, 2027"]
    tab.click("Answer: Sand")
    answer_in(tab, "It hasn't reached me yet")
    expect scene.marks() == [] and scene.follow_up() == ["dana: 079 dana"]
  })
}
