import tasks
import server/scenarios { TestClient, checkpoint, kill, start, wait }
import ./account { joined, signed_in }
import ./board
import ./busy { give_contact }
import ./detail
import ./follow_up
import ./main { play }
import ./people { decide_on, mechanic, rider }
import ./posting
import ./profile
import ./remedy_mail { mails_to }
import ./repairs
import ./story {
  ask, back, chair_change, mark, offer, put_back, queue_seen_by, remedy_for, reply, shared_problem,
  stop, take_up, verdict_on,
}
import ./summary { Subject }

with scenarios

// Eid backs Amal's Sand, which is in the queue. Amal and Bilal solved Tires by 2 of 3, with Eid
// silent, so he has an open request for it.
pub data OldChair {
  amal: TestClient,
  bilal: TestClient,
  dana: TestClient,
  eid: TestClient,
  musa: TestClient,
  tires: Subject,
  sand: Subject,
}

pub fn old_chair() -> OldChair {
  (amal, bilal, dana, eid) = (rider("amal"), rider("bilal"), rider("dana"), rider("eid"))
  (musa, tires) = (mechanic("musa"), shared_problem([copy amal, copy bilal, copy eid], "Tires"))
  offer(musa, tires)
  for backer in [copy amal, copy bilal] { backer.send(verdict_on(tires, :worked)) }
  sand = shared_problem([copy amal, copy eid], "Sand")
  OldChair { amal, bilal, dana, eid, musa, tires, sand }
}

fn titles_listed_for(member: TestClient) -> List<Text> {
  member.send(Server.new_chair.ties()).map(it => it.title)
}

pub fn backers_of(member: TestClient, subject: Subject) -> List<Text> {
  member.send(Server.detail.of(subject.id)).backers.map(it => it.name).sorted()
}

// Each as "name: answer note".
pub fn requests_for(member: TestClient, subject: Subject) -> List<Text> {
  member.send(Server.detail.of(subject.id)).requests.map(it => {
    Text("{it.rider.name}: {it.request.answer?.name else "asked"} {it.request.note}".trim())
  })
}

test "it undoes one rider's backing and closes their requests, and they can then start again" {
  play(() => {
    OldChair { amal, dana, eid, musa, tires, sand, .. } = old_chair()
    give_contact(eid, "079 eid", "Salt")
    details = eid.send(Server.profile.mine())
    reply(eid, tires, :not_reached, note: "No ride")
    ask(dana, tires)
    mark(musa, tires, "dana")
    _ = (shared_problem([copy eid], "Frame"), shared_problem([copy dana], "Seat"))
    expect titles_listed_for(eid) == ["Tires", "Sand", "Frame"]

    eid.send(chair_change(eid))
    kill()
    start([])
    expect titles_listed_for(eid) == [] and eid.send(Server.profile.mine()) == details
    expect queue_seen_by(amal) == ["Sand: 1", "Seat: 1", "Frame: 0"]
    expect requests_for(amal, tires) == ["eid: not_needed", "dana: asked"]
    expect musa.send(Server.follow_up.list()).map(it => "{it.rider} {it.fitted?.by else ""}")
      == ["dana musa"]

    back(eid, sand)
    ask(eid, tires)
    _ = shared_problem([copy eid], "Brakes")
    expect titles_listed_for(eid) == ["Tires", "Sand", "Brakes"]
  })
}

test "only a rider may send it, and never for someone else" {
  play(() => {
    OldChair { amal, dana, eid, musa, tires, sand, .. } = old_chair()
    (his, empty) = (chair_change(eid), chair_change(dana))
    for other in [copy musa, signed_in("admin"), joined("nour")] {
      expect titles_listed_for(other) fails e and e.kind is :forbidden
      for call in [copy his, copy empty] {
        expect other.send(call) fails e and e.kind is :forbidden
      }
    }

    expect amal.send(his) fails e and e.kind is :invalid
    expect backers_of(amal, sand) == ["amal", "eid"]
    not_hers = Server.new_chair.confirm(Seen.of([Tie.backing(sand.id, 0)]))
    expect dana.send(not_hers) fails e and e.kind is :invalid

    // Dana's list is now just like his, so sending his acts on her own.
    back(dana, sand)
    ask(dana, tires)
    reply(eid, tires, :not_reached)
    dana.send(chair_change(eid))
    expect backers_of(amal, sand) == ["amal", "eid"]
    expect requests_for(amal, tires) == ["eid: not_reached", "dana: not_needed"]
  })
}

test "a rider who leaves a problem on the bench isn't on its list, or mailed" {
  play(() => {
    OldChair { eid, musa, sand, .. } = old_chair()
    take_up(musa, sand)
    eid.send(chair_change(eid))
    expect musa.send(Server.board.current()).on_bench.map(it => (it.is_mine, it.summary.backers))
      == [(true, 1)]

    wait(1h)
    since = checkpoint()
    musa.send(remedy_for(musa, sand, "Fit sealed bearings"))
    wait(1h)
    expect backers_of(musa, sand) == ["amal"]
    expect ["amal", "eid"].map(name => mails_to(name, since).size) == [1, 0]
  })
}

test "a remedy on trial keeps its backer, whom the button can take off once it's decided" {
  play(() => {
    OldChair { amal, bilal, eid, musa, sand, .. } = old_chair()
    back(bilal, sand)
    is_left_off = each(false, true)
    if is_left_off { decide_on("eid", :make(:newcomer)) }
    offer(musa, sand)
    if is_left_off { decide_on("eid", :make(:rider)) }
    trial = musa.send(Server.detail.of(sand.id))
    expect titles_listed_for(eid) == ["Tires"]
    eid.send(chair_change(eid))
    forged = Server.new_chair.confirm(Seen.of([Tie.backing(sand.id, 1)]))
    expect eid.send(forged) fails e and e.kind is :invalid
    expect musa.send(Server.detail.of(sand.id)) == trial

    if each(true, false) {
      musa.send(Server.repairs.withdraw(sand.id, 1))
      expect queue_seen_by(amal) == ["Sand: 3"] and titles_listed_for(eid) == ["Sand"]
    } else {
      for backer in [copy amal, copy bilal] { backer.send(verdict_on(sand, :worked)) }
      expect titles_listed_for(eid) == if is_left_off { [] } else { ["Sand"] }
    }

    eid.send(chair_change(eid))
    expect titles_listed_for(eid) == []
  })
}

type Overtaking =
  | stopped
  | backed_again
  | offered
  | deleted
  | answered
  | asked_again
  | marked
  | withdrawn
  | made_a_mechanic

test "nothing changes if the separate press for anything listed would be refused" {
  play(() => {
    OldChair { amal, bilal, dana, eid, musa, tires, sand } = old_chair()
    brakes = shared_problem([copy amal, copy bilal, copy dana], "Brakes")
    offer(musa, brakes)
    ask(eid, brakes)
    frame = shared_problem([copy eid], "Frame")
    late = chair_change(eid)
    match each(Overtaking.all) {
      :stopped => stop(eid, frame)
      :backed_again => {
        stop(eid, sand)
        back(eid, sand)
      }
      :offered => offer(musa, sand)
      :deleted => eid.send(Server.posting.delete(Seen.of(frame)))
      :answered => reply(eid, brakes, :not_reached)
      :asked_again => {
        reply(eid, tires, :worked)
        ask(eid, tires)
      }
      :marked => mark(musa, brakes, "eid")
      :withdrawn => musa.send(Server.repairs.withdraw(brakes.id, 1))
      :made_a_mechanic => decide_on("eid", :make(:mechanic))
    }

    before = (eid.send(Server.board.current()), requests_for(eid, tires))
    expect eid.send(late) fails e and e.message.contains("nothing was changed")
    kill()
    start([])
    expect (eid.send(Server.board.current()), requests_for(eid, tires)) == before
  })
}

test "taking up, putting back and solving don't outdate it, and it works only once" {
  play(() => {
    OldChair { amal, bilal, dana, eid, musa, sand, .. } = old_chair()
    brakes = shared_problem([copy amal, copy bilal, copy dana], "Brakes")
    offer(musa, brakes)
    ask(eid, brakes)
    late = chair_change(eid)
    take_up(musa, sand)
    put_back(musa, sand)
    for backer in [copy amal, copy bilal] { backer.send(verdict_on(brakes, :worked)) }
    eid.send(late)
    expect requests_for(amal, brakes) == ["dana: asked", "eid: not_needed"]
    back(eid, sand)
    expect eid.send(late) fails e and e.kind is :invalid
    expect backers_of(amal, sand) == ["amal", "eid"]
  })
}

test "when it races an offer, it's done in full before the list is fixed, or not at all" {
  play(() => {
    OldChair { amal, eid, musa, tires, sand, .. } = old_chair()
    take_up(musa, sand)
    (change, remedy) = (chair_change(eid), remedy_for(musa, sand, "Fit sealed bearings"))
    simulate(only: [], () => {
      racing = [eid.new_call(change), musa.new_call(remedy), eid.new_call(change)]
      saved = tasks.map_index(3, i => racing[i].send().status() == 200)
      expect saved[1] and not (saved[0] and saved[2])
      if saved[0] or saved[2] {
        expect backers_of(amal, sand) == ["amal"]
          and requests_for(amal, tires) == ["eid: not_needed"]
      } else {
        expect backers_of(amal, sand) == ["amal", "eid"]
          and requests_for(amal, tires) == ["eid: asked"]
      }
    })
  })
}
