import tasks
import test_tabs { css }
import server/scenarios { TestClient, anonymous, kill, start, wait }
import ../share/tally { Tally }
import ./board
import ./detail
import ./main { play }
import ./repairs
import ./helpers/accounts { Decision, decide, id_of, joined, mechanic, rider, signed_in }
import ./helpers/page { send_verdict }
import ./helpers/sand { Sand, sand_on_trial }
import ./helpers/story { next_verdict, offer, queue_seen_by, shared_problem, verdict_on }

with scenarios

// This is none unless a remedy is on trial.
fn tally_seen_by(member: TestClient) -> Tally? {
  member.send(Server.board.current()).on_trial.first()?.tally
}

fn is_solved(member: TestClient) -> Bool {
  board = member.send(Server.board.current())
  board.queue.is_empty() and board.on_bench.is_empty() and board.on_trial.is_empty()
}

test "the second of three backers solves a problem, and then nothing changes it" {
  play(() => {
    Sand { amal, bilal, dana, musa, sand, .. } = sand_on_trial()
    amal.send(verdict_on(sand, :worked))
    bilal.send(verdict_on(sand, :not_reached))
    expect tally_seen_by(musa) == Tally { worked: 1, failed: 0, not_reached: 1, missing: 1 }

    bilal.send(next_verdict(bilal, sand, :worked))
    expect is_solved(musa)
    expect dana.send(verdict_on(sand, :failed)) fails e and e.message.contains("been solved")
    expect musa.send(Server.repairs.withdraw(sand.id, 1)) fails e
      and e.message.contains("been solved")
  })
}

test "a failed remedy goes back with its backers, and its verdicts don't count for the next" {
  play(() => {
    Sand { amal, bilal, dana, musa, sand, .. } = sand_on_trial()
    _ = shared_problem([copy amal, copy bilal], "Brakes")
    amal.send(verdict_on(sand, :worked))
    bilal.send(verdict_on(sand, :failed))
    second_thought = next_verdict(bilal, sand, :worked)
    dana.send(verdict_on(sand, :failed))
    expect queue_seen_by(musa) == ["Sand: 3", "Brakes: 2"]

    offer(musa, sand)
    expect bilal.send(second_thought) fails e and e.message.contains("no longer being tried")
    dana.send(verdict_on(sand, :worked, remedy: 2))
    expect tally_seen_by(musa) == Tally { worked: 1, failed: 0, not_reached: 0, missing: 2 }
  })
}

test "nobody but a backer has a verdict" {
  play(() => {
    Sand { musa, sand, .. } = sand_on_trial()
    for other in [rider("hadi"), copy musa, signed_in("admin"), joined("nour")] {
      expect other.send(verdict_on(sand, :worked)) fails e and e.kind is :forbidden
    }

    expect anonymous().send(verdict_on(sand, :worked)) fails e and e.kind is :signed_out
    expect tally_seen_by(musa)?.missing == 3
  })
}

test "a backer who becomes a mechanic stays on the list, and loses their vote" {
  play(() => {
    Sand { amal, musa, sand, .. } = sand_on_trial()
    admin = signed_in("admin")
    decide(admin, id_of(admin, "dana"), :make(:mechanic))
    expect signed_in("dana").send(Server.detail.of(sand.id)).ballot is none
    expect signed_in("dana").send(verdict_on(sand, :worked)) fails e and e.kind is :forbidden
    amal.send(verdict_on(sand, :worked))
    expect tally_seen_by(musa) == Tally { worked: 1, failed: 0, not_reached: 0, missing: 2 }
  })
}

test "a verdict still counts once its backer has stopped being a rider" {
  play(() => {
    Sand { amal, dana, musa, sand, .. } = sand_on_trial()
    admin = signed_in("admin")
    dana.send(verdict_on(sand, :worked))
    dana_id = id_of(admin, "dana")
    decide(admin, dana_id, each(Decision.disable, :make(:mechanic)))
    expect tally_seen_by(musa) == Tally { worked: 1, failed: 0, not_reached: 0, missing: 2 }
    amal.send(verdict_on(sand, :worked))
    expect is_solved(musa)
  })
}

test "a rider counts once, and a late verdict doesn't replace their newer one" {
  play(() => {
    Sand { amal, musa, sand, .. } = sand_on_trial()
    amal.send(verdict_on(sand, :worked))
    amal.send(next_verdict(amal, sand, :worked))
    amal.send(next_verdict(amal, sand, :failed))
    expect amal.send(verdict_on(sand, :worked)) fails e and e.code == "changed_elsewhere"
    expect tally_seen_by(musa) == Tally { worked: 0, failed: 1, not_reached: 0, missing: 2 }
  })
}

test "when the deciding verdict races a withdrawal, just one of them happens" {
  play(() => {
    Sand { amal, bilal, dana, musa, sand, .. } = sand_on_trial()
    amal.send(verdict_on(sand, :worked))
    simulate(only: [], () => {
      racing = [
        bilal.new_call(verdict_on(sand, :worked)),
        dana.new_call(verdict_on(sand, :worked)),
        musa.new_call(Server.repairs.withdraw(sand.id, 1)),
      ]

      saved = tasks.map_index(3, i => racing[i].send().status() == 200)
      expect saved.count(it => it) == 1
      expect if saved[2] { queue_seen_by(musa) == ["Sand: 3"] } else { is_solved(musa) }
    })
  })
}

test "a verdict is saved once through a crash, and silence never decides anything" {
  play(() => {
    Sand { amal, sand, .. } = sand_on_trial()
    same_call = amal.with_header("idempotency-key", "first-verdict")
    same_call.send(verdict_on(sand, :worked))
    kill()
    start([])
    same_call.send(verdict_on(sand, :worked))
    wait(400 * 24h)
    expect tally_seen_by(signed_in("musa"))
      == Tally { worked: 1, failed: 0, not_reached: 0, missing: 2 }
  })
}

// ## Through the page

test "a backer says that it hasn't reached them, and later that it worked" with test_tabs {
  play(() => {
    Sand { amal, bilal, musa, sand, .. } = sand_on_trial()
    (tab, workshop) = (amal.open_tab("/problems/{sand.id}"), musa.open_tab("/problems/{sand.id}"))
    expect not workshop.is_visible("Send my verdict")
    tab.click("Send my verdict")
    expect tally_seen_by(musa)?.missing == 3

    tab.type("Anything to add? (optional)", "I live in Mafraq.")
    send_verdict(tab, "It hasn't reached me yet")
    expect tab.texts(css(".given")) == ["It hasn't reached me yet"]
    expect tab.texts(css("#verdicts .said-not_reached li > *"))
      == ["amal (you)", "I live in Mafraq."]

    bilal.send(verdict_on(sand, :worked))
    tab.click("Change my verdict")
    send_verdict(tab, "It worked")
    wait(15s)
    for screen in [tab, workshop] {
      expect screen.texts(css("[aria-current=step]")) == ["Solved"]
    }
  })
}

test "a verdict from a screen that still shows the old remedy is refused" with test_tabs {
  play(() => {
    Sand { amal, musa, sand, .. } = sand_on_trial()
    tab = amal.open_tab("/problems/{sand.id}")
    tab.set_network(:late_request(5s))
    send_verdict(tab, "It worked")
    musa.send(Server.repairs.withdraw(sand.id, 1))
    offer(musa, sand, "Fit wider wheels")
    tab.set_network(:ok)
    wait(20s)
    expect tab.screen().contains("That remedy is no longer being tried, so nothing was changed.")
    expect tab.is_visible("Fit wider wheels") and not tab.is_checked("It worked")
    expect tally_seen_by(musa)?.missing == 3
  })
}

test "a choice that wasn't sent doesn't carry over to the next remedy" with test_tabs {
  play(() => {
    Sand { amal, musa, sand, .. } = sand_on_trial()
    tab = amal.open_tab("/problems/{sand.id}")
    tab.click("It worked")
    tab.hide()
    musa.send(Server.repairs.withdraw(sand.id, 1))
    offer(musa, sand, "Fit wider wheels")
    if each(true, false) { tab.show() } else { tab.reload() }
    wait(15s)
    expect tab.is_visible("Fit wider wheels") and not tab.is_checked("It worked")
  })
}

test "a deciding verdict whose reply is lost isn't reported as refused" with test_tabs {
  play(() => {
    Sand { amal, bilal, sand, .. } = sand_on_trial()
    bilal.send(verdict_on(sand, :failed))
    tab = amal.open_tab("/problems/{sand.id}")
    tab.set_network(each(:lost_request(1), :lost_reply(1)))
    send_verdict(tab, "It failed")
    wait(45s)
    expect tab.is_visible("It's first in the queue.") and tab.is_visible("3 backers")
    expect not tab.screen().contains("no longer being tried")
  })
}

test "only a change of verdict can be canceled, which keeps the one before" with test_tabs {
  play(() => {
    Sand { amal, musa, sand, .. } = sand_on_trial()
    tab = amal.open_tab("/problems/{sand.id}")
    expect tab.is_visible("Send my verdict") and not tab.is_visible("Cancel")
    send_verdict(tab, "It worked")
    wait(1m)
    tab.click("Change my verdict")
    tab.click("It failed")
    tab.click("Cancel")
    expect not tab.is_visible("Send my verdict") and tab.texts(css(".given")) == ["It worked"]
    expect tally_seen_by(musa) == Tally { worked: 1, failed: 0, not_reached: 0, missing: 2 }
  })
}
