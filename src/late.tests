// A press can be held up on its way. By the time that it arrives, someone may have decided
// otherwise on another device, and it mustn't undo that.
import test_tabs { role }
import server/scenarios { wait }
import ./account { joined, signed_in }
import ./board
import ./main { play }
import ./people { mechanic, rider }
import ./story { offer, shared_problem, take_up, verdict_on }

with scenarios, test_tabs

test "a late offer doesn't put a failed remedy on trial again" {
  play(() => {
    (amal, musa) = (rider("amal"), mechanic("musa"))
    sand = shared_problem([copy amal], "Sand")
    take_up(musa, sand)
    address: Text = "/problems/{sand.id}"
    (slow, other) = (musa.open_tab(address), signed_in("musa").open_tab(address))
    slow.set_network(:late_request(20s))
    for tab in [slow, other] {
      tab.type("What is it, and how do riders get it?", "Oil them")
      tab.click("Offer this remedy")
    }

    amal.send(verdict_on(sand, :failed))
    take_up(musa, sand)
    wait(1m)
    expect musa.send(Server.board.current()).on_bench.size == 1
  })
}

test "a late “it worked” doesn't solve a problem once its rider has said again that it failed" {
  play(() => {
    (riders, musa) = (["amal", "bilal", "dana"].map(name => rider(name)), mechanic("musa"))
    sand = shared_problem(riders, "Sand")
    offer(musa, sand)
    riders[0].send(verdict_on(sand, :failed))
    riders[1].send(verdict_on(sand, :worked))
    address: Text = "/problems/{sand.id}"
    (slow, other) = (riders[0].open_tab(address), signed_in("amal").open_tab(address))
    slow.set_network(:late_request(20s))
    for (tab, answer) in [(slow, "It worked"), (other, "It failed")] {
      tab.click("Change my verdict")
      tab.click(role(:radio, answer))
      tab.click("Send my verdict")
    }

    wait(1m)
    expect musa.send(Server.board.current()).on_trial.map(it => it.tally.failed) == [1]
  })
}

test "a late answer to a newcomer doesn't give a mechanic a vote, or lock them out" {
  play(() => {
    nour = joined("nour")
    (slow, other) = (signed_in("admin").open_tab("/people"), signed_in("admin").open_tab("/people"))
    slow.set_network(:late_request(20s))
    slow.click("{each("Confirm as a rider", "Turn away")}: nour@example.com")
    other.click("Change nour@example.com")
    other.click(role(:menuitemradio, "Mechanic"))
    wait(1m)
    expect nour.send(Server.account.me()).role is :mechanic
  })
}
