import tasks
import test_tabs { css }
import server/scenarios { TestClient, wait }
import ./board
import ./detail
import ./main { play }
import ./helpers/accounts { joined, mechanic, rider, signed_in }
import ./helpers/busy { Workshop, busy_workshop }
import ./helpers/story { back, offer, queue_seen_by, remedy_for, shared_problem, stop, take_up }

with scenarios

test "a mechanic can take up only the first in the queue, and one at a time" {
  play(() => {
    (riders, musa) = (["amal", "bilal"].map(name => rider(name)), mechanic("musa"))
    seat = shared_problem(riders[..1], "Seat")
    (sand, brakes) = (shared_problem(riders, "Sand"), shared_problem(riders, "Brakes"))
    expect take_up(musa, seat) fails e and e.message.contains("has more backers")
    expect take_up(musa, brakes) fails e and e.message.contains("has waited longer")

    take_up(musa, sand)
    expect take_up(musa, brakes) fails e and e.message.contains("already have a problem")
    musa.send(remedy_for(musa, sand, "Fit sealed bearings"))
    take_up(musa, brakes)
    expect queue_seen_by(musa) == ["Seat: 1"]
  })
}

test "whatever a rider or a newcomer tries to send back, they're told who may" {
  play(() => {
    (amal, nour) = (rider("amal"), joined("nour"))
    for call in [
      Server.repairs.put_back("unknown", Seen.of(Moment.epoch())),
      Server.repairs.withdraw("unknown", 1),
    ] {
      expect amal.send(call) fails e and e.message == "That's only for the workshop's staff."
      expect nour.send(call) fails e and e.code == "not_confirmed"
    }
  })
}

test "of two mechanics who reach for a problem at once, one gets it" {
  play(() => {
    taking = Server.repairs.take_up(Seen.of(shared_problem([rider("amal")], "Sand")), Seen.of(0))
    mechanics = [mechanic("musa"), mechanic("omar")]
    replies = tasks.map_index(2, i => mechanics[i].post_call(taking))
    expect replies.count(reply => reply.status() == 200) == 1
    expect replies.count(reply => reply.contains("already been taken up")) == 1
  })
}

test "a problem that nobody backs can't be taken up" {
  play(() => {
    amal = rider("amal")
    sand = shared_problem([copy amal], "Sand")
    stop(amal, sand)
    musa = mechanic("musa")
    expect not musa.send(Server.detail.of(sand.id)).may_take_up
    expect take_up(musa, sand) fails e and e.message.contains("Nobody backs")
  })
}

test "riders can join a problem on the bench, but not join or leave once it has a remedy" {
  play(() => {
    (amal, bilal, dana, musa) = (rider("amal"), rider("bilal"), rider("dana"), mechanic("musa"))
    sand = shared_problem([copy amal], "Sand")
    take_up(musa, sand)
    back(bilal, sand)
    musa.send(remedy_for(musa, sand, "Fit sealed bearings"))
    expect back(dana, sand) fails e and e.message.contains("list of backers is fixed")
    expect stop(amal, sand) fails e and e.message.contains("is fixed")
    expect musa.send(Server.board.current()).on_trial[0].tally.missing == 2
  })
}

test "only its mechanic offers a remedy, and only they or the coordinator withdraw it" {
  play(() => {
    (amal, musa, omar, admin) =
      (rider("amal"), mechanic("musa"), mechanic("omar"), signed_in("admin"))
    sand = shared_problem([copy amal], "Sand")
    take_up(musa, sand)
    offering = remedy_for(musa, sand, "Fit sealed bearings")
    for other in [copy amal, copy omar, copy admin] {
      expect other.send(offering) fails e and e.kind is :forbidden
    }

    musa.send(offering)
    withdrawing = Server.repairs.withdraw(sand.id, 1)
    for other in [amal, omar] {
      expect other.send(withdrawing) fails e and e.kind is :forbidden
    }

    admin.send(withdrawing)
    expect queue_seen_by(musa) == ["Sand: 1"]

    // A second press that arrives late mustn't withdraw the next remedy.
    offer(musa, sand)
    expect admin.send(withdrawing) fails e and e.message.contains("no longer being tried")
  })
}

test "a problem is put back by its mechanic or the coordinator, and a late press does nothing" {
  play(() => {
    (amal, musa, omar, admin) =
      (rider("amal"), mechanic("musa"), mechanic("omar"), signed_in("admin"))
    sand = shared_problem([copy amal], "Sand")
    take_up(musa, sand)
    since = musa.send(Server.board.current()).on_bench[0].since
    putting_back = Server.repairs.put_back(sand.id, Seen.of(since))
    for other in [amal, copy omar] {
      expect other.send(putting_back) fails e and e.kind is :forbidden
    }

    admin.send(putting_back)

    wait(1m)
    take_up(omar, sand)
    expect admin.send(putting_back) fails e and e.code == "changed_elsewhere"
  })
}

// ## Through the page

test "a mechanic takes up a problem, offers a remedy and withdraws it" with test_tabs {
  play(() => {
    sand = shared_problem([rider("amal"), rider("bilal")], "Sand")
    tab = mechanic("musa").open_tab("/problems/{sand.id}")
    tab.click("Take it up")
    tab.click("Put it back in the queue")
    tab.click("Take it up")
    expect tab.screen().contains("fixes the list at 2 backers")
    tab.type("What is it, and how do riders get it?", " ")
    tab.click("Offer this remedy")
    expect tab.is_visible("Describe the remedy, in up to 4,000 characters.")

    tab.type("What is it, and how do riders get it?", "Fit sealed bearings")
    tab.click("Offer this remedy")
    expect tab.texts(css(".said-nothing bdi")) == ["amal", "bilal"]
    expect tab.texts(css("main button")) == ["Withdraw this remedy"]

    tab.click("Withdraw this remedy")
    tab.click("Withdraw it")
    expect tab.is_visible("Withdrawn on March 1, 2027") and tab.is_visible("2 backers")
    tab.click("Take it up")
    expect tab.value("What is it, and how do riders get it?") == ""
  })
}

fn buttons_on(subject: Subject, member: TestClient) -> List<Text> {
  member.open_tab("/problems/{subject.id}").texts(css("main button"))
}

test "each person is offered just the steps that are theirs" with test_tabs {
  play(() => {
    Workshop { zaid, musa, rania, admin, sand, seat, brakes, tires, .. } = busy_workshop()
    expect buttons_on(brakes, rania) == ["Take it up"]
    expect buttons_on(brakes, musa) == [] and buttons_on(brakes, admin) == []
    expect buttons_on(seat, musa) == ["Put it back in the queue", "Offer this remedy"]
    expect buttons_on(seat, admin) == ["Put it back in the queue"]
    expect buttons_on(seat, rania) == [] and buttons_on(seat, zaid) == ["I have this too"]
    expect buttons_on(sand, admin) == ["Withdraw this remedy"]
    expect buttons_on(sand, rania) == [] and buttons_on(sand, zaid) == ["I need this too"]
    expect buttons_on(tires, rania) == [] and buttons_on(tires, admin) == []
  })
}
