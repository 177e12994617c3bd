import tasks
import test_tabs { css }
import server/scenarios
import ./board
import ./main { play }
import ./repairs
import ./helpers/accounts { decide, id_of, joined, mechanic, rider, signed_in }
import ./helpers/busy { Workshop, busy_workshop }
import ./helpers/story {
  back, expect_no_changes, offer, queue_seen_by, shared_problem, stop, verdict_on,
}

with scenarios

test "a blank title is explained, and a real one is posted" with test_tabs {
  play(() => {
    tab = rider("amal").open_tab("/")
    tab.click("Post a problem")
    tab.click("Front wheels")
    tab.type("What keeps going wrong?", " ")
    tab.click("Post it")
    expect tab.is_visible("Say what goes wrong, in up to 100 characters.")
    tab.type("What keeps going wrong?", "Sand jams them")
    tab.click("Post it")
    expect tab.texts(css("h1")) == ["Sand jams them"]
    expect tab.texts(css("#backers bdi")) == ["amal (you)"]
  })
}

const sand = Details { part: :front_wheels, title: "Sand jams them" }

test "a newcomer can post once the coordinator has confirmed them" {
  play(() => {
    (nour, admin) = (joined("nour"), signed_in("admin"))
    expect nour.send(Server.posting.post(sand)) fails e and e.code == "not_confirmed"
    decide(admin, id_of(admin, "nour"), :make(:rider))
    _ = nour.send(Server.posting.post(sand))
  })
}

test "the workshop's staff can't post a problem" {
  play(() => {
    for staff in [mechanic("musa"), signed_in("admin")] {
      expect staff.send(Server.posting.post(sand)) fails e
        and e.message == "Only riders can post problems, back them and give verdicts."
    }
  })
}

test "a rider who keeps posting can't swamp everyone's first screen" {
  play(() => {
    (amal, bilal) = (rider("amal"), rider("bilal"))
    largest = Details { part: :other, title: "🦽".repeat(100), story: "🦽".repeat(2_000) }
    _ = tasks.map_index(200, _ => amal.post_call(Server.posting.post(largest)))
    expect bilal.post_call(Server.board.current()).body.size < 500_000
  })
}

test "a rider can have 50 unsolved problems, and post again once one is deleted or solved" {
  play(() => {
    (amal, bilal) = (rider("amal"), rider("bilal"))
    hers = List.filled_by(50, i => shared_problem([copy amal], "Fault {i}"))
    offer(mechanic("musa"), hers[0])
    stop(amal, hers[1])
    expect amal.send(Server.posting.post(sand)) fails e and e.message.contains("too many unsolved")
    _ = shared_problem([bilal, copy amal], "Others can still post, and she can back theirs")

    amal.send(each(verdict_on(hers[0], :worked), Server.posting.delete(Seen.of(hers[1]))))
    _ = amal.send(Server.posting.post(sand))
    expect amal.send(Server.posting.post(sand)) fails e and e.message.contains("too many unsolved")
  })
}

test "an author rewords their problem and deletes it" with test_tabs {
  play(() => {
    amal = rider("amal")
    tab = amal.open_tab("/problems/{shared_problem([copy amal], "Snad").id}")
    tab.click("Edit")
    tab.type("What keeps going wrong?", "Sand")
    tab.click("Save")
    expect tab.texts(css("h1")) == ["Sand"]
    tab.click("Delete")
    tab.click("Delete it")
    expect tab.address() == "/" and tab.is_visible("No problems are waiting.")
  })
}

test "nobody else can change a problem, and nor can its author once others have a stake" {
  play(() => {
    (amal, bilal, musa) = (rider("amal"), rider("bilal"), mechanic("musa"))
    tried = shared_problem([copy amal], "Tried")
    expect_no_changes(bilal, tried, "Only its author")
    expect_no_changes(musa, tried, "Only riders")
    offer(musa, tried)
    musa.send(Server.repairs.withdraw(tried.id, 1))
    expect_no_changes(amal, tried, "can't be changed")
    expect_no_changes(amal, shared_problem([copy amal, bilal], "Shared"), "can't be changed")
  })
}

test "nobody backs or takes up words that they haven't seen" {
  play(() => {
    (amal, bilal) = (rider("amal"), rider("bilal"))
    seen = shared_problem([copy amal], "Squeaks")
    _ = amal.send(Server.posting.reword(seen.id, Edit.of(seen.details, sand)))
    expect back(bilal, seen) fails e and e.code == "changed_elsewhere"
    expect offer(mechanic("musa"), seen) fails e and e.code == "changed_elsewhere"
    expect queue_seen_by(bilal) == ["Sand jams them: 1"]
  })
}

test "choosing a part shows what has been posted about it, which can be backed there"
    with test_tabs {
  play(() => {
    Workshop { amal, zaid, .. } = busy_workshop()
    _ = shared_problem([amal], "They squeal", :brakes)
    tab = zaid.open_tab("/post")
    tab.click("Something else")
    expect not tab.is_visible("Is it one of these?")
    tab.click("Brakes")
    expect tab.texts(css("#related h3")) == ["Brakes slip on steep streets", "They squeal"]
    tab.click("I have this too: Brakes slip on steep streets")
    expect tab.is_visible("5 backers")
  })
}

test "a fault that has come back is posted as a new problem, and the old one stays solved"
    with test_tabs {
  play(() => {
    workshop = busy_workshop()
    tab = workshop.zaid.open_tab("/problems/{workshop.tires.id}")
    tab.click("Post it again")
    expect tab.is_checked("Rear wheels") and tab.texts(css("#related .badge")) == ["Solved"]
    tab.click("Post it")
    expect queue_seen_by(workshop.zaid).last() == "Thorns puncture the tires every week: 1"
    expect workshop.zaid.send(Server.board.solved()).size == 1
  })
}
