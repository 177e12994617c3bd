// A press can be held up on its way. By the time that it arrives, someone may have decided
// otherwise on another device, and it mustn't undo that.
import test_tabs { BrowserTab, role }
import server/scenarios { wait }
import ./account
import ./board
import ./main { play }
import ./helpers/accounts { joined, mechanic, rider, signed_in }
import ./helpers/page { outdated }
import ./helpers/sand { Sand, sand_on_trial }
import ./helpers/story {
  ask, back, mark, offer, put_back, queue_seen_by, reply, shared_problem, stop, take_up, verdict_on,
}

with scenarios, test_tabs

// Presses a button on this person's first screen, and holds that up until the page sends it again.
fn press_slowly(name: Str, button: Str) -> BrowserTab {
  slow = signed_in(name).open_tab("/")
  slow.set_network(:late_request(20s))
  slow.click(button)
  slow
}

test "a late Undo doesn't take away a newer backing" {
  play(() => {
    (amal, bilal) = (rider("amal"), rider("bilal"))
    sand = shared_problem([copy amal, copy bilal], "Sand")
    slow = press_slowly("bilal", "Undo your backing: Sand")
    stop(bilal, sand)
    back(bilal, sand)
    wait(1m)
    expect queue_seen_by(amal) == ["Sand: 2"]
    expect slow.screen().contains(outdated)
  })
}

test "a late “I have this too” doesn't bring back a backing that was undone since" {
  play(() => {
    (amal, dana) = (rider("amal"), rider("dana"))
    sand = shared_problem([copy amal], "Sand")
    slow = press_slowly("dana", "I have this too: Sand")
    back(dana, sand)
    stop(dana, sand)
    wait(1m)
    expect queue_seen_by(amal) == ["Sand: 1"]
    expect slow.screen().contains(outdated)
  })
}

test "another rider's backing doesn't make a press late" {
  play(() => {
    (amal, _, eid) = (rider("amal"), rider("dana"), rider("eid"))
    sand = shared_problem([copy amal, rider("bilal")], "Sand")
    (name, button, queue) = each(
      ("dana", "I have this too: Sand", "Sand: 4"),
      ("bilal", "Undo your backing: Sand", "Sand: 2"),
    )

    slow = press_slowly(name, button)
    back(eid, sand)
    wait(1m)
    expect queue_seen_by(amal) == [queue] and not slow.screen().contains(outdated)
  })
}

test "a late “Take it up” doesn't take a problem that has been put back since" {
  play(() => {
    (amal, musa) = (rider("amal"), mechanic("musa"))
    sand = shared_problem([copy amal], "Sand")
    slow = press_slowly("musa", "Take it up")
    take_up(musa, sand)
    put_back(musa, sand)
    wait(1m)
    expect queue_seen_by(amal) == ["Sand: 1"]
    expect slow.screen().contains(outdated)
  })
}

test "a late offer doesn't put a failed remedy on trial again" {
  play(() => {
    (amal, musa) = (rider("amal"), mechanic("musa"))
    sand = shared_problem([copy amal], "Sand")
    take_up(musa, sand)
    address: Text = "/problems/{sand.id}"
    (slow, other) = (musa.open_tab(address), signed_in("musa").open_tab(address))
    slow.set_network(:late_request(20s))
    for tab in [slow, other] {
      tab.type("What is it, and how do riders get it?", "Oil them")
      tab.click("Offer this remedy")
    }

    amal.send(verdict_on(sand, :failed))
    take_up(musa, sand)
    wait(1m)
    expect musa.send(Server.board.current()).on_bench.size == 1
  })
}

test "a late “it worked” doesn't solve a problem once its rider has said again that it failed" {
  play(() => {
    (riders, musa) = (["amal", "bilal", "dana"].map(name => rider(name)), mechanic("musa"))
    sand = shared_problem(riders, "Sand")
    offer(musa, sand)
    riders[0].send(verdict_on(sand, :failed))
    riders[1].send(verdict_on(sand, :worked))
    address: Text = "/problems/{sand.id}"
    (slow, other) = (riders[0].open_tab(address), signed_in("amal").open_tab(address))
    slow.set_network(:late_request(20s))
    for (tab, answer) in [(slow, "It worked"), (other, "It failed")] {
      tab.click("Change my verdict")
      tab.click(role(:radio, answer))
      tab.click("Send my verdict")
    }

    wait(1m)
    expect musa.send(Server.board.current()).on_trial.map(it => it.tally.failed) == [1]
  })
}

test "a late answer to a newcomer doesn't give a mechanic a vote, or lock them out" {
  play(() => {
    nour = joined("nour")
    (slow, other) = (signed_in("admin").open_tab("/people"), signed_in("admin").open_tab("/people"))
    slow.set_network(:late_request(20s))
    slow.click("{each("Confirm as a rider", "Turn away")}: nour@example.com")
    other.click("Change nour@example.com")
    other.click(role(:menuitemradio, "Mechanic"))
    wait(1m)
    expect nour.send(Server.account.me()).role is :mechanic
  })
}

test "solving doesn't outdate a request, and its rider's newer word outdates a press on it" {
  play(() => {
    scene = sand_on_trial()
    Sand { eid, musa, sand, .. } = scene
    (slow, workshop) = (eid.open_tab("/problems/{sand.id}"), musa.open_tab("/follow-up"))
    slow.set_network(:late_request(20s))
    slow.click("I need this too: Sand")
    scene.decide(has_worked: true)
    expect scene.requests() == ["dana: asked"]
    wait(1m)
    expect scene.requests() == ["dana: asked", "eid: asked"]
      and not slow.screen().contains(outdated)

    workshop.set_network(:late_request(20s))
    workshop.click("Fitted: eid, Sand")
    reply(eid, sand, :not_reached)
    wait(1m)
    expect scene.marks() == [] and workshop.screen().contains(outdated)

    slow.set_network(:late_request(20s))
    slow.click(role(:radio, "I no longer need it"))
    slow.click("Send my answer")
    if each(true, false) {
      reply(eid, sand, :worked)
      ask(eid, sand)
    } else {
      mark(musa, sand, "eid")
    }

    wait(1m)
    expect scene.follow_up() == ["dana: 079 dana", "eid: 079 eid"]
    expect slow.screen().contains(outdated)
  })
}
