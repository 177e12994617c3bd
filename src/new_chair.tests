import tasks
import test_tabs { BrowserTab, css }
import server/scenarios { TestClient, becomes_true, checkpoint, kill, start, wait }
import ./board
import ./detail
import ./follow_up
import ./main { play }
import ./posting
import ./profile
import ./repairs
import ./summary { Subject }
import ./helpers/accounts { decide_on, give_contact, joined, mechanic, rider, signed_in }
import ./helpers/inbox { mails_to }
import ./helpers/page { chair_button, chair_confirmation }
import ./helpers/story {
  ask, back, chair_change, mark, offer, put_back, queue_seen_by, remedy_for, reply, requests_for,
  shared_problem, stop, take_up, verdict_on,
}

with scenarios

// Eid backs Amal's Sand, which is in the queue. Amal and Bilal solved Tires by 2 of 3, with Eid
// silent, so he has an open request for it.
data OldChair {
  amal: TestClient,
  bilal: TestClient,
  dana: TestClient,
  eid: TestClient,
  musa: TestClient,
  tires: Subject,
  sand: Subject,
}

fn old_chair() -> OldChair {
  (amal, bilal, dana, eid) = (rider("amal"), rider("bilal"), rider("dana"), rider("eid"))
  (musa, tires) = (mechanic("musa"), shared_problem([copy amal, copy bilal, copy eid], "Tires"))
  offer(musa, tires)
  for backer in [copy amal, copy bilal] { backer.send(verdict_on(tires, :worked)) }
  sand = shared_problem([copy amal, copy eid], "Sand")
  OldChair { amal, bilal, dana, eid, musa, tires, sand }
}

fn titles_listed_for(member: TestClient) -> List<Text> {
  member.send(Server.new_chair.ties()).map(it => it.title)
}

fn backers_of(member: TestClient, subject: Subject) -> List<Text> {
  member.send(Server.detail.of(subject.id)).backers.map(it => it.name).sorted()
}

test "it undoes one rider's backing and closes their requests, and they can then start again" {
  play(() => {
    OldChair { amal, dana, eid, musa, tires, sand, .. } = old_chair()
    give_contact(eid, "079 eid", "Salt")
    details = eid.send(Server.profile.mine())
    reply(eid, tires, :not_reached, note: "No ride")
    ask(dana, tires)
    mark(musa, tires, "dana")
    _ = (shared_problem([copy eid], "Frame"), shared_problem([copy dana], "Seat"))
    expect titles_listed_for(eid) == ["Tires", "Sand", "Frame"]

    eid.send(chair_change(eid))
    kill()
    start([])
    expect titles_listed_for(eid) == [] and eid.send(Server.profile.mine()) == details
    expect queue_seen_by(amal) == ["Sand: 1", "Seat: 1", "Frame: 0"]
    expect requests_for(amal, tires) == ["eid: not_needed", "dana: asked"]
    expect musa.send(Server.follow_up.list()).map(it => "{it.rider} {it.fitted?.by else ""}")
      == ["dana musa"]

    back(eid, sand)
    ask(eid, tires)
    _ = shared_problem([copy eid], "Brakes")
    expect titles_listed_for(eid) == ["Tires", "Sand", "Brakes"]
  })
}

test "only a rider may send it, and never for someone else" {
  play(() => {
    OldChair { amal, dana, eid, musa, tires, sand, .. } = old_chair()
    (his, empty) = (chair_change(eid), chair_change(dana))
    for other in [copy musa, signed_in("admin"), joined("nour")] {
      expect titles_listed_for(other) fails e and e.kind is :forbidden
      for call in [copy his, copy empty] {
        expect other.send(call) fails e and e.kind is :forbidden
      }
    }

    expect amal.send(his) fails e and e.kind is :invalid
    expect backers_of(amal, sand) == ["amal", "eid"]
    not_hers = Server.new_chair.confirm(Seen.of([Tie.backing(sand.id, 0)]))
    expect dana.send(not_hers) fails e and e.kind is :invalid

    // Dana's list is now just like his, so sending his acts on her own.
    back(dana, sand)
    ask(dana, tires)
    reply(eid, tires, :not_reached)
    dana.send(chair_change(eid))
    expect backers_of(amal, sand) == ["amal", "eid"]
    expect requests_for(amal, tires) == ["eid: not_reached", "dana: not_needed"]
  })
}

test "a rider who leaves a problem on the bench isn't on its list, or mailed" {
  play(() => {
    OldChair { eid, musa, sand, .. } = old_chair()
    take_up(musa, sand)
    eid.send(chair_change(eid))
    expect musa.send(Server.board.current()).on_bench.map(it => (it.is_mine, it.summary.backers))
      == [(true, 1)]

    wait(1h)
    since = checkpoint()
    musa.send(remedy_for(musa, sand, "Fit sealed bearings"))
    wait(1h)
    expect backers_of(musa, sand) == ["amal"]
    expect ["amal", "eid"].map(name => mails_to(name, since).size) == [1, 0]
  })
}

test "a remedy on trial keeps its backer, whom the button can take off once it's decided" {
  play(() => {
    OldChair { amal, bilal, eid, musa, sand, .. } = old_chair()
    back(bilal, sand)
    is_left_off = each(false, true)
    if is_left_off { decide_on("eid", :make(:newcomer)) }
    offer(musa, sand)
    if is_left_off { decide_on("eid", :make(:rider)) }
    trial = musa.send(Server.detail.of(sand.id))
    expect titles_listed_for(eid) == ["Tires"]
    eid.send(chair_change(eid))
    forged = Server.new_chair.confirm(Seen.of([Tie.backing(sand.id, 1)]))
    expect eid.send(forged) fails e and e.kind is :invalid
    expect musa.send(Server.detail.of(sand.id)) == trial

    if each(true, false) {
      musa.send(Server.repairs.withdraw(sand.id, 1))
      expect queue_seen_by(amal) == ["Sand: 3"] and titles_listed_for(eid) == ["Sand"]
    } else {
      for backer in [copy amal, copy bilal] { backer.send(verdict_on(sand, :worked)) }
      expect titles_listed_for(eid) == if is_left_off { [] } else { ["Sand"] }
    }

    eid.send(chair_change(eid))
    expect titles_listed_for(eid) == []
  })
}

type Overtaking =
  | stopped
  | backed_again
  | offered
  | deleted
  | answered
  | asked_again
  | marked
  | withdrawn
  | made_a_mechanic

test "nothing changes if the separate press for anything listed would be refused" {
  play(() => {
    OldChair { amal, bilal, dana, eid, musa, tires, sand } = old_chair()
    brakes = shared_problem([copy amal, copy bilal, copy dana], "Brakes")
    offer(musa, brakes)
    ask(eid, brakes)
    frame = shared_problem([copy eid], "Frame")
    late = chair_change(eid)
    match each(Overtaking.all) {
      :stopped => stop(eid, frame)
      :backed_again => {
        stop(eid, sand)
        back(eid, sand)
      }
      :offered => offer(musa, sand)
      :deleted => eid.send(Server.posting.delete(Seen.of(frame)))
      :answered => reply(eid, brakes, :not_reached)
      :asked_again => {
        reply(eid, tires, :worked)
        ask(eid, tires)
      }
      :marked => mark(musa, brakes, "eid")
      :withdrawn => musa.send(Server.repairs.withdraw(brakes.id, 1))
      :made_a_mechanic => decide_on("eid", :make(:mechanic))
    }

    before = (eid.send(Server.board.current()), requests_for(eid, tires))
    expect eid.send(late) fails e and e.message.contains("nothing was changed")
    kill()
    start([])
    expect (eid.send(Server.board.current()), requests_for(eid, tires)) == before
  })
}

test "taking up, putting back and solving don't outdate it, and it works only once" {
  play(() => {
    OldChair { amal, bilal, dana, eid, musa, sand, .. } = old_chair()
    brakes = shared_problem([copy amal, copy bilal, copy dana], "Brakes")
    offer(musa, brakes)
    ask(eid, brakes)
    late = chair_change(eid)
    take_up(musa, sand)
    put_back(musa, sand)
    for backer in [copy amal, copy bilal] { backer.send(verdict_on(brakes, :worked)) }
    eid.send(late)
    expect requests_for(amal, brakes) == ["dana: asked", "eid: not_needed"]
    back(eid, sand)
    expect eid.send(late) fails e and e.kind is :invalid
    expect backers_of(amal, sand) == ["amal", "eid"]
  })
}

test "when it races an offer, it's done in full before the list is fixed, or not at all" {
  play(() => {
    OldChair { amal, eid, musa, tires, sand, .. } = old_chair()
    take_up(musa, sand)
    (change, remedy) = (chair_change(eid), remedy_for(musa, sand, "Fit sealed bearings"))
    simulate(only: [], () => {
      racing = [eid.new_call(change), musa.new_call(remedy), eid.new_call(change)]
      saved = tasks.map_index(3, i => racing[i].send().status() == 200)
      expect saved[1] and not (saved[0] and saved[2])
      if saved[0] or saved[2] {
        expect backers_of(amal, sand) == ["amal"]
          and requests_for(amal, tires) == ["eid: not_needed"]
      } else {
        expect backers_of(amal, sand) == ["amal", "eid"]
          and requests_for(amal, tires) == ["eid: asked"]
      }
    })
  })
}

// ## On the page

// Opens the confirmation, and takes a moment to read it.
fn press_button(member: TestClient) -> BrowserTab {
  tab = member.open_tab("/account")
  tab.click(chair_button)
  wait(2s)
  tab
}

fn titles_in(tab: BrowserTab) -> List<Text> { tab.texts(css("dialog li")) }

test "the button lists what a rider backs, and is gone until they back something again"
    with test_tabs {
  play(() => {
    (amal, eid) = (rider("amal"), rider("eid"))
    sand = shared_problem([copy amal, copy eid], "Sand")
    _ = shared_problem([rider("bilal"), rider("dana")], "Seat")
    _ = shared_problem([copy eid], "Frame")
    tab = press_button(eid)
    expect tab.texts(css("dialog h3, dialog li")) == ["You'll stop backing:", "Sand", "Frame"]
    tab.set_network(each(:ok, :lost_reply(1)))
    tab.click(chair_confirmation)
    expect becomes_true(1m, () => tab.screen().contains("That's all done."))
    expect queue_seen_by(amal) == ["Seat: 2", "Sand: 1", "Frame: 0"]
    expect not tab.is_visible(chair_button) and titles_in(tab) == []

    back(eid, sand)
    wait(2s)
    expect queue_seen_by(amal) == ["Sand: 2", "Seat: 2", "Frame: 0"]
      and tab.is_visible(chair_button)
  })
}

test "canceling changes nothing, and only a rider with something to list has the button"
    with test_tabs {
  play(() => {
    (amal, eid, musa) = (rider("amal"), rider("eid"), rider("musa"))
    sand = shared_problem([copy amal, copy eid, copy musa], "Sand")
    decide_on("musa", :make(:mechanic))
    tab = press_button(eid)
    if each(true, false) { tab.click("Cancel") } else { tab.press("escape") }
    wait(1m)
    expect titles_in(tab) == []
      and tab.is_visible(chair_button)
      and queue_seen_by(amal) == ["Sand: 2"]

    // Eid's only backing is now on trial.
    offer(musa, sand)
    for other in [copy musa, signed_in("admin"), joined("nour"), rider("dana"), copy eid] {
      screen = other.open_tab("/account").screen()
      expect screen.contains("About you") and not screen.contains(chair_button)
    }
  })
}

test "closing requests takes their rider out of Follow up, and stops their mail" with test_tabs {
  play(() => {
    OldChair { amal, dana, eid, musa, tires, sand, .. } = old_chair()
    for backer in [copy amal, copy eid] { stop(backer, sand) }
    brakes = shared_problem([copy dana], "Brakes")
    offer(musa, brakes)
    ask(eid, brakes)
    for fitted in [copy tires, copy brakes] { mark(musa, fitted, "eid") }
    wait(1h)
    since = checkpoint()

    tab = press_button(eid)
    expect tab.texts(css("dialog h3, dialog li"))
      == ["These requests will be closed as “I no longer need it”:", "Tires", "Brakes"]
    tab.click(chair_confirmation)
    for closed in [copy tires, copy brakes] {
      tab.visit("/problems/{closed.id}")
      expect tab.texts(css("#requests h3, #requests q")) == ["They no longer need it (1)"]
    }

    expect musa.send(Server.follow_up.list()).map(it => it.rider) == ["dana"]
    expect musa.send(Server.board.solved())
        .map(it => (it.still_needed_by, it.tally.worked, it.tally.backers()))
      == [(0, 2, 3)]

    // Left open through a jump of days, any screen can trip the scene's test for loops.
    tab.close()
    musa.send(Server.repairs.withdraw(brakes.id, 1))
    wait(8 * 24h)
    expect mails_to("eid", since) == []
  })
}

const refusal = "Something on that list has changed since you saw it, so nothing was changed."

// It may be held up on its way, or by a rider who leaves the confirmation open.
fn confirm_slowly(meanwhile: fn() fails calls.CallError) -> BrowserTab {
  (tab, is_on_its_way) = (press_button(signed_in("eid")), each(true, false))
  if is_on_its_way {
    tab.set_network(:late_request(20s))
    tab.click(chair_confirmation)
  }

  meanwhile()
  wait(1m)
  if not is_on_its_way {
    expect titles_in(tab) == ["Sand", "Tires"]
    tab.click(chair_confirmation)
  }

  tab
}

test "a late confirmation doesn't take away a newer backing, or close a request" with test_tabs {
  play(() => {
    OldChair { amal, eid, tires, sand, .. } = old_chair()
    tab = confirm_slowly(() => {
      stop(eid, sand)
      back(eid, sand)
    })

    expect tab.screen().contains(refusal)
    expect backers_of(amal, sand) == ["amal", "eid"] and requests_for(amal, tires) == ["eid: asked"]

    tab.set_network(:ok)
    wait(2s)
    tab.click(chair_button)
    wait(2s)
    tab.click(chair_confirmation)
    expect backers_of(amal, sand) == ["amal"] and requests_for(amal, tires) == ["eid: not_needed"]
  })
}

test "a late confirmation leaves alone whatever wasn't listed" with test_tabs {
  play(() => {
    OldChair { amal, bilal, dana, eid, tires, sand, .. } = old_chair()
    seat = shared_problem([copy bilal], "Seat")
    tab = confirm_slowly(() => {
      back(dana, sand)
      back(eid, seat)
    })

    expect not tab.screen().contains(refusal) and tab.is_visible(chair_button)
    expect backers_of(amal, sand) == ["amal", "dana"] and backers_of(amal, seat) == ["bilal", "eid"]
    expect requests_for(amal, tires) == ["eid: not_needed"]
  })
}

test "the button, its list and its refusal can be read in Arabic" with test_tabs {
  play(() => {
    OldChair { eid, sand, .. } = old_chair()
    tab = eid.open_tab("/account?lang=ar")
    tab.click("عندي كرسي آخر الآن")
    expect tab.texts(css("dialog h3, dialog li"))
      == ["ستتوقف عن دعم:", "Sand", "ستُغلق هذه الطلبات بجواب «لم أعد أحتاج إليه»:", "Tires"]
    stop(eid, sand)
    wait(2s)
    tab.click("نعم، نفّذ هذا كله")
    expect tab.screen().contains("ولم يتغيّر شيء")
  })
}

test "they're told that nothing changed even if the button has gone by then" with test_tabs {
  play(() => {
    OldChair { amal, eid, tires, sand, .. } = old_chair()
    tab = press_button(eid)
    tab.set_network(:late_request(20s))
    tab.click(chair_confirmation)
    match each(0..3) {
      0 => {
        tab.click("Problems")
        stop(eid, sand)
      }
      1 => {
        stop(eid, sand)
        reply(eid, tires, :worked)
      }
      else => decide_on("eid", :make(:mechanic))
    }

    wait(1m)
    expect tab.screen().contains("nothing was changed") and not tab.is_visible(chair_button)
    expect requests_for(amal, tires) != ["eid: not_needed"]
  })
}
