// A former rider is someone whose account is disabled, or now has another role.
import test_tabs { css }
import server/scenarios { TestClient, checkpoint, wait }
import ./board
import ./follow_up
import ./main { play }
import ./remedy { Verdict }
import ./summary { Subject }
import ./helpers/accounts { Decision, decide_on, give_contact, mechanic, rider, signed_in }
import ./helpers/inbox { mails_to }
import ./helpers/story {
  expect_no_changes, offer, put_back, queue_seen_by, remedy_for, shared_problem, take_up,
  verdict_on,
}

with scenarios, test_tabs

fn three_riders() -> List<TestClient> { ["amal", "bilal", "dana"].map(name => rider(name)) }

// ## In the queue, or on a bench

test "former riders don't steer the queue, and count again when they're back" {
  play(() => {
    (riders, musa) = (three_riders(), mechanic("musa"))
    sand = shared_problem(riders, "Sand")
    seat = shared_problem([rider("eid"), rider("fadi")], "Seat")
    tab = musa.open_tab("/")
    for name in ["bilal", "dana"] { decide_on(name, :disable) }
    wait(1s)
    expect tab.texts(css("#queue h3")) == ["Seat", "Sand"]
    expect tab.texts(css("#queue .facts strong")) == ["2 backers", "1 backer"]
    expect musa.send(Server.board.current()).next_to_take == seat.id
    expect take_up(musa, sand) fails e and e.message.contains("has more backers")
    take_up(musa, seat)
    put_back(musa, seat)
    expect musa.send(Server.board.about(:front_wheels)).map(it => it.summary.backers) == [2, 1]
    expect_no_changes(riders[0], sand, "can't be changed")

    tab.visit("/problems/{sand.id}")
    expect tab.is_visible("It's number 2 in the queue.")
    expect tab.texts(css("#backers h2")) == ["1 backer"]
    expect tab.texts(css("#backers bdi")) == ["amal"]

    decide_on("bilal", :enable)
    expect queue_seen_by(musa) == ["Sand: 2", "Seat: 2"]
  })
}

test "a remedy's list leaves out former riders, who don't join it by coming back" {
  play(() => {
    (riders, musa) = (three_riders(), mechanic("musa"))
    sand = shared_problem(riders, "Sand")
    decide_on("bilal", :disable)
    decide_on("dana", :make(:mechanic))
    since = checkpoint()
    offer(signed_in("dana"), sand)
    decide_on("bilal", :enable)
    wait(1h)
    expect ["amal", "bilal", "dana"].map(name => mails_to(name, since).size) == [1, 0, 0]

    bilal = signed_in("bilal")
    expect bilal.send(verdict_on(sand, :worked)) fails e and e.kind is :forbidden
    expect musa.send(Server.follow_up.list()).map(it => it.rider) == ["amal"]
    tab = bilal.open_tab("/")
    expect tab.texts(css("#trials .facts strong")) == ["1 backer"]
    expect tab.is_visible("Verdict missing: amal") and tab.count(css(".prompt")) == 0

    if each(true, false) {
      riders[0].send(verdict_on(sand, :worked))
      tab.visit("/solved")
      expect tab.texts(css(".facts strong")) == ["1 backer"]
      expect tab.has_text(css(".score"), "1 of 1 said that it worked")
    } else {
      riders[0].send(verdict_on(sand, :failed))
      expect queue_seen_by(musa) == ["Sand: 2"]
      tab.visit("/problems/{sand.id}")
      expect tab.texts(css("#backers bdi")) == ["amal", "bilal (you)"]
    }
  })
}

test "a backer who was left off a list is told why, and nobody else is" {
  play(() => {
    (riders, eid, musa) = (three_riders(), rider("eid"), mechanic("musa"))
    sand = shared_problem(riders, "Sand")
    decide_on("dana", :disable)
    offer(musa, sand)
    decide_on("dana", :enable)
    ending = each(none, some(Verdict.worked), some(:failed))
    if ending is some(verdict) {
      riders[0].send(verdict_on(sand, verdict))
      if verdict is :worked { riders[1].send(verdict_on(sand, verdict)) }
    }

    are_told = [signed_in("dana"), riders[0], eid, musa].map(viewer => {
      viewer.open_tab("/problems/{sand.id}")
        .screen()
        .contains("you weren't a rider when the remedy was offered")
    })

    expect are_told == [ending != :failed, false, false, false]
  })
}

test "a problem that only a former rider backs waits for them, with their backing kept" {
  play(() => {
    (amal, musa) = (rider("amal"), mechanic("musa"))
    sand = shared_problem([amal], "Sand")
    take_up(musa, sand)
    _ = shared_problem([rider("eid")], "Seat")
    decide_on("amal", :disable)
    expect musa.send(Server.board.current()).on_bench.map(it => it.summary.backers) == [0]
    expect musa.send(remedy_for(musa, sand, "Oil them")) fails e
      and e.message.contains("Nobody backs")

    put_back(musa, sand)
    expect queue_seen_by(musa) == ["Seat: 1", "Sand: 0"]
    expect take_up(musa, sand) fails e and e.message.contains("Nobody backs")
    for staff in [copy musa, signed_in("admin")] {
      tab = staff.open_tab("/problems/{sand.id}")
      expect tab.is_visible("No backers") and tab.texts(css("main button")) == []
    }

    decide_on("amal", :enable)
    expect queue_seen_by(musa) == ["Sand: 1", "Seat: 1"]
  })
}

// ## On a list that's already fixed

const out_of_reach = "It can't reach two-thirds, as too few on its list are still riders. The workshop can withdraw it and offer again."

// What the first screen and the problem's own both say that it would take to solve it.
fn expect_both_screens(viewer: TestClient, subject: Subject, outlook: Str) {
  tab = viewer.open_tab("/")
  expect tab.texts(css(".standing > :not(.wheel) strong")) == [outlook]
  tab.visit("/problems/{subject.id}")
  expect tab.texts(css(".score > :not(.wheel) strong")) == [outlook]
  tab.close()
}

fn phone_list(staff: TestClient) -> List<Text> {
  staff.send(Server.follow_up.list()).map(it => "{it.rider} {it.phone} {it.town}")
}

test "nobody chases a former rider, and the screens say when a remedy can't pass without them" {
  play(() => {
    (riders, musa) = (three_riders(), mechanic("musa"))
    for i, backer in riders { give_contact(backer, "079{i}", "Salt") }
    sand = shared_problem(riders, "Sand")
    offer(musa, sand)

    decide_on("dana", each(Decision.disable, :make(:mechanic)))
    tab = musa.open_tab("/")
    expect tab.is_visible("Verdict missing: amal, bilal, and dana (no longer a rider)")
    expect tab.texts(css("#trials .facts strong")) == ["3 backers"]
    expect_both_screens(musa, sand, "2 more “it worked” will solve it")
    expect phone_list(musa) == ["amal 0790 Salt", "bilal 0791 Salt"]

    decide_on("bilal", :disable)
    expect_both_screens(musa, sand, out_of_reach)
    riders[0].send(verdict_on(sand, :worked))
    expect_both_screens(musa, sand, out_of_reach)
    expect phone_list(musa) == []

    decide_on("bilal", :enable)
    expect_both_screens(musa, sand, "1 more “it worked” will solve it")
    expect phone_list(musa) == ["bilal 0791 Salt"]
    signed_in("bilal").send(verdict_on(sand, :worked))
    tab.visit("/solved")
    expect tab.has_text(css(".score"), "2 of 3 said that it worked")
  })
}

test "a former rider's “it worked” still helps to reach two-thirds" {
  play(() => {
    (riders, musa) = (three_riders(), mechanic("musa"))
    sand = shared_problem(riders, "Sand")
    offer(musa, sand)
    riders[1].send(verdict_on(sand, :worked))
    for name in ["bilal", "dana"] { decide_on(name, :disable) }
    expect_both_screens(musa, sand, "1 more “it worked” will solve it")
    riders[0].send(verdict_on(sand, :worked))
    expect musa.send(Server.board.solved()).map(it => it.tally.worked) == [2]
  })
}
