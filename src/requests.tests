import tasks
import test_tabs { css }
import server/scenarios { kill, start, wait }
import ./board
import ./detail
import ./main { play }
import ./repairs
import ./summary { Subject }
import ./helpers/accounts { decide_on, joined, rider, signed_in }
import ./helpers/page { answer_in }
import ./helpers/sand { Sand, sand_in_the_queue, sand_on_trial }
import ./helpers/story { ask, offer, queue_seen_by, reply, stamp_seen_by, verdict_on }

with scenarios

// What the screen of someone who has done nothing would send, if it had the buttons.
fn blank_stamp(subject: Subject) -> Seen<Stamp> {
  Seen.of(Stamp { problem_id: subject.id, remedy_number: 1, changes: 0, verdict_at: none })
}

test "a request stays open until its rider closes it, and another then replaces it" {
  play(() => {
    scene = sand_on_trial()
    Sand { eid, musa, sand, .. } = scene
    vote = musa.send(Server.detail.of(sand.id)).progress
    ask(eid, sand)
    expect scene.requests() == ["eid: asked"]
    reply(eid, sand, :not_reached, note: "No ride")
    expect scene.requests() == ["eid: not_reached No ride"]
    expect ask(eid, sand) fails e and e.message.contains("already asked")

    closing = each(Answer.worked, :failed, :not_needed)
    reply(eid, sand, closing)
    kill()
    start([])
    expect scene.requests() == ["eid: {closing.name}"]
    expect reply(eid, sand, :not_reached) fails e and e.message.contains("no open request")
    ask(eid, sand)
    expect scene.requests() == ["eid: asked"]
    expect musa.send(Server.detail.of(sand.id)).progress == vote
  })
}

test "only a rider asks, only for a remedy, and not while they're on its list" {
  play(() => {
    Sand { bilal, eid, musa, sand, .. } = sand_in_the_queue()
    (asking, answering) = (
      Server.requests.ask(blank_stamp(sand)),
      Server.requests.reply(blank_stamp(sand), :worked, ""),
    )

    expect eid.send(asking) fails e and e.kind is :invalid
    offer(musa, sand)
    expect bilal.send(asking) fails e and e.message.contains("give your verdict")
    expect bilal.send(answering) fails e and e.message.contains("no open request")
    eid.send(asking)
    for other in [copy musa, signed_in("admin"), joined("nour")] {
      for call in [asking, answering] { expect other.send(call) fails e and e.kind is :forbidden }
    }
  })
}

test "solving opens a request for those who haven't said that it worked or failed" {
  play(() => {
    scene = sand_on_trial()
    Sand { dana, eid, sand, .. } = scene
    ask(eid, sand)
    said = each(0..3)
    if said > 0 {
      dana.send(verdict_on(sand, if said == 1 { :not_reached } else { :failed }, note: "No ride"))
    }

    expect scene.requests() == ["eid: asked"]
    scene.decide(has_worked: true)
    expect scene.requests() == match said {
      0 => ["dana: asked", "eid: asked"]
      1 => ["dana: not_reached No ride", "eid: asked"]
      else => ["eid: asked"]
    }
  })
}

test "a remedy that fails or is withdrawn takes its requests with it" {
  play(() => {
    scene = sand_on_trial()
    Sand { eid, musa, sand, .. } = scene
    late = Server.requests.ask(stamp_seen_by(eid, sand))
    ask(eid, sand)
    if each(true, false) {
      scene.decide(has_worked: false)
    } else {
      musa.send(Server.repairs.withdraw(sand.id, 1))
    }

    expect scene.requests() == [] and queue_seen_by(musa) == ["Sand: 3"]
    expect eid.send(late) fails e and e.message.contains("no longer being tried")
    offer(musa, sand)
    expect eid.send(late) fails e and e.message.contains("no longer being tried")
    expect scene.requests() == []
  })
}

test "of two answers that race each other and the deciding verdict, just one is saved" {
  play(() => {
    scene = sand_on_trial()
    Sand { amal, bilal, eid, sand, .. } = scene
    amal.send(verdict_on(sand, :worked))
    ask(eid, sand)
    stamp = stamp_seen_by(eid, sand)
    simulate(only: [], () => {
      racing = [
        eid.new_call(Server.requests.reply(stamp, :not_reached, "")),
        eid.new_call(Server.requests.reply(stamp, :failed, "")),
        bilal.new_call(verdict_on(sand, :worked)),
      ]

      saved = tasks.map_index(3, i => racing[i].send().status() == 200)
      expect saved[0] != saved[1] and saved[2]
      expect scene.requests()
        == ["dana: asked", if saved[0] { "eid: not_reached" } else { "eid: failed" }]
    })
  })
}

// ## On the page

test "a backer whom the remedy never reached still has it asked for once it's solved"
    with test_tabs {
  play(() => {
    scene = sand_on_trial()
    Sand { dana, musa, sand, .. } = scene
    dana.send(verdict_on(sand, :not_reached, note: "No ride"))
    scene.decide(has_worked: true)
    workshop = musa.open_tab("/follow-up")
    expect workshop.texts(css("tbody strong, tbody q, tbody .phone"))
      == ["dana", "No ride", "079 dana"]
    workshop.visit("/solved")
    expect workshop.is_visible("1 rider still needs it")

    tab = dana.open_tab("/")
    expect tab.texts(css(".prompt p > *")) == ["Your request is open", "Sand"]
    tab.click("Answer: Sand")
    expect tab.texts(css(".given")) == ["It hasn't reached me yet"]
    answer_in(tab, "It worked", note: "They came to me")
    expect tab.is_visible("Thank you. Your request is closed.") and scene.follow_up() == []
    expect tab.has_text(css(".alert"), "when 2 of 3 said that the remedy worked.")
    expect tab.texts(css("#verdicts .said-not_reached li > *")) == ["dana (you)", "No ride"]
    expect tab.texts(css("#requests h3, #requests li > *"))
      == ["It worked (1)", "dana (you)", "They came to me"]
    tab.visit("/")
    expect tab.count(css(".prompt")) == 0
  })
}

test "a rider asks from the posting form, and their answer isn't a vote" with test_tabs {
  play(() => {
    scene = sand_on_trial()
    Sand { amal, bilal, eid, musa, sand, .. } = scene
    tab = eid.open_tab("/post")
    tab.click("Front wheels")
    expect tab.is_visible("The workshop will see your phone and your town.")
    tab.click("I need this too: Sand")
    expect tab.is_visible("Your request is open") and tab.is_visible("3 backers")
    expect tab.address() == "/post" and scene.follow_up().size == 4

    tab.visit("/problems/{sand.id}")
    answer_in(tab, "It worked")
    amal.send(verdict_on(sand, :worked))
    expect musa.send(Server.board.current()).on_trial
        .map(it => (it.tally.worked, it.tally.backers()))
      == [(1, 3)]
    expect scene.follow_up() == ["bilal: 079 bilal", "dana: 079 dana"]
    for other in [bilal, musa] {
      expect not other.open_tab("/problems/{sand.id}").screen().contains("I need this too")
      expect other.send(Server.board.about(:front_wheels))[0].asking is none
    }
  })
}

test "the problem's screen takes each answer, and marks a former rider's request" with test_tabs {
  play(() => {
    Sand { eid, musa, sand, .. } = sand_on_trial()
    tab = eid.open_tab("/problems/{sand.id}")
    expect tab.is_visible("The workshop will see your phone and your town.")
    for (pressed, listed) in [
      ("It failed", "It failed (1)"),
      ("I no longer need it", "They no longer need it (1)"),
    ] {
      tab.click("I need this too: Sand")
      expect tab.texts(css("#requests h3")) == ["No answer yet (1)"]
      answer_in(tab, "It hasn't reached me yet", note: "No ride")
      expect tab.texts(css("#requests h3, #requests q"))
        == ["It hasn't reached them (1)", "No ride"]
      answer_in(tab, pressed)
      expect tab.texts(css("#requests h3, #requests q")) == [listed]
      wait(2s)
    }

    ask(eid, sand)
    decide_on("eid", :make(:mechanic))
    expect musa.open_tab("/problems/{sand.id}").texts(css("#requests bdi"))
      == ["eid (no longer a rider)"]
    expect signed_in("eid").send(Server.board.current()).my_requests == []
  })
}

test "the requests are grouped by their answers, with the open ones first" with test_tabs {
  play(() => {
    Sand { eid, musa, sand, .. } = sand_on_trial()
    askers = ["fadi", "hadi", "lina", "omar", "zaid"].map(name => rider(name))
    for asker in askers + [eid] { ask(asker, sand) }
    reply(askers[0], sand, :not_needed, note: "New chair")
    reply(askers[1], sand, :worked)
    reply(askers[2], sand, :failed, note: "Jammed again")
    reply(askers[3], sand, :not_reached)
    tab = musa.open_tab("/problems/{sand.id}")
    expect tab.texts(css("#requests h3, #requests li > *")) == [
      "No answer yet (2)", "zaid", "eid", "It hasn't reached them (1)", "omar", "It failed (1)",
      "lina", "Jammed again", "It worked (1)", "hadi", "They no longer need it (1)", "fadi",
      "New chair",
    ]
  })
}
