import tasks
import test_tabs { css }
import server/scenarios { anonymous, wait }
import ./board
import ./main { play }
import ./helpers/accounts { Decision, decide, invited, joined, mechanic, rider, signed_in }
import ./helpers/story { offer, queue_seen_by, shared_problem, stop, verdict_on }

with scenarios

test "the most backed problem is first, and the older wins a tie" {
  play(() => {
    riders = ["amal", "bilal", "dana"].map(name => rider(name))
    lonely = shared_problem(riders[..1], "Lonely")
    _ = shared_problem(riders[..2], "Older")
    _ = shared_problem(riders[1..], "Newer")
    _ = shared_problem(riders, "Everyone's")
    stop(riders[0], lonely)
    expect queue_seen_by(riders[0]) == ["Everyone's: 3", "Older: 2", "Newer: 2", "Lonely: 0"]
  })
}

test "riders who all press twice at once are each counted once" {
  play(() => {
    riders = ["amal", "bilal", "dana"].map(name => rider(name))
    backing = Server.backing.back(Seen.of(shared_problem([rider("eid")], "Sand")), Seen.of(0))
    replies = tasks.map_index(6, i => riders[i % 3].post_call(backing))
    for i in 0..3 {
      theirs = [replies[i], replies[i + 3]]
      expect theirs.count(reply => reply.status() == 200) == 1
      expect theirs.count(reply => reply.contains("changed_elsewhere")) == 1
    }

    expect queue_seen_by(riders[0]) == ["Sand: 4"]
  })
}

test "only a confirmed rider can back a problem" {
  play(() => {
    amal = rider("amal")
    backing = Server.backing.back(Seen.of(shared_problem([copy amal], "Sand")), Seen.of(0))
    for other in [mechanic("musa"), signed_in("admin"), joined("nour")] {
      expect other.send(backing) fails e and e.kind is :forbidden
    }

    expect anonymous().send(backing) fails e and e.kind is :signed_out
    expect queue_seen_by(amal) == ["Sand: 1"]
  })
}

// ## Through the page

test "backing a problem moves it up the queue, and undoing that moves it down" with test_tabs {
  play(() => {
    (amal, bilal) = (rider("amal"), rider("bilal"))
    tab = rider("dana").open_tab("/")
    expect tab.is_visible("No problems are waiting.")
    _ = (shared_problem([amal], "Sand"), shared_problem([bilal], "Slipping", :brakes))
    tab.reload()

    tab.click("I have this too: Slipping")
    expect tab.texts(css("#queue .place")) == ["1", "2"]
    expect tab.texts(css("#queue h3")) == ["Slipping", "Sand"]
    expect tab.texts(css("#queue .facts > *"))
      == ["2 backers", "Brakes", "1 backer", "Front wheels"]
    expect tab.count(css(".backed")) == 1
    wait(2s)
    tab.click("Undo your backing: Slipping")
    expect tab.texts(css("#queue h3")) == ["Sand", "Slipping"] and tab.count(css(".backed")) == 0
  })
}

test "a backing whose reply is lost is counted once, and a mechanic can't back" with test_tabs {
  play(() => {
    _ = shared_problem([rider("amal")], "Sand")
    (tab, workshop) = (rider("dana").open_tab("/"), mechanic("musa").open_tab("/"))
    tab.set_network(each(:lost_request(1), :lost_reply(1)))
    tab.click("I have this too: Sand")
    wait(45s)
    expect tab.is_visible("You back this") and workshop.is_visible("2 backers")
    expect workshop.texts(css("#queue button")) == ["Take it up"]
    expect not workshop.is_visible("Post a problem")
  })
}

test "a rider who has left stays on a fixed list, and is left off the next" with test_tabs {
  play(() => {
    (amal, (bilal, bilal_id)) = (rider("amal"), invited("bilal"))
    (musa, admin) = (mechanic("musa"), signed_in("admin"))
    sand = shared_problem([copy amal, bilal], "Sand")
    offer(musa, sand)
    decide(admin, bilal_id, each(Decision.disable, :make(:mechanic)))
    amal.send(verdict_on(sand, :worked))
    tab = admin.open_tab("/problems/{sand.id}")
    expect tab.texts(css(".said-nothing bdi")) == ["bilal (no longer a rider)"]

    tab.click("Withdraw this remedy")
    tab.click("Withdraw it")
    expect tab.count(css("#backers button")) == 0
    expect queue_seen_by(amal) == ["Sand: 1"]
    offer(musa, sand)
    amal.send(verdict_on(sand, :worked, remedy: 2))
    expect musa.send(Server.board.solved()).map(it => it.tally.backers()) == [1]
  })
}
