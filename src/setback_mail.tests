import server/scenarios { checkpoint, kill, set_peer, start, wait }
import ./board
import ./main { play }
import ./need { Answer }
import ./repairs
import ./helpers/accounts { decide_on, rider_with_phone, signed_in }
import ./helpers/inbox { letters_to, mails_to }
import ./helpers/sand { Sand, sand_in_the_queue, sand_on_trial }
import ./helpers/story { ask, back, mark, offer, queue_seen_by, reply, take_up, verdict_on }

with scenarios

test "a failed remedy's requests and marks go, and those who still have the fault are mailed" {
  play(() => {
    scene = sand_on_trial()
    Sand { amal, bilal, eid, musa, sand, .. } = scene
    (fadi, hadi) = (rider_with_phone("fadi"), rider_with_phone("hadi"))
    for asker in [eid, fadi, hadi] { ask(asker, sand) }
    reply(fadi, sand, :failed)
    reply(hadi, sand, :not_needed)
    for name in ["eid", "dana"] { mark(musa, sand, name) }
    wait(1m)
    since = checkpoint()
    amal.send(verdict_on(sand, :failed))
    expect musa.send(Server.board.current()).on_trial.size == 1
    bilal.send(verdict_on(sand, :failed))
    expect queue_seen_by(musa) == ["Sand: 3"] and scene.follow_up() == []
    wait(1h)
    expect ["amal", "dana", "eid", "fadi", "hadi"].map(name => mails_to(name, since).size)
      == [0, 0, 1, 1, 0]
    letter = letters_to("eid", since, :setback)[0]
    expect letter.contains("يمكنك الآن دعم المشكلة")
    expect letter.contains("https://app.example/problems/{sand.id}")

    back(eid, sand)
    offer(musa, sand)
    expect musa.send(Server.board.current()).on_trial.map(it => it.tally.backers()) == [4]
    expect scene.requests() == [] and scene.marks() == []
    wait(1h)
    later = checkpoint()
    wait(8 * 24h)
    expect ["dana", "eid", "fadi"].all(name => mails_to(name, later).is_empty())
  })
}

test "nobody is told to back a problem that they back" {
  play(() => {
    Sand { eid, musa, sand, .. } = sand_in_the_queue()
    decide_on("dana", :disable)
    offer(musa, sand)
    decide_on("dana", :enable)
    for asker in [signed_in("dana"), copy eid] { ask(asker, sand) }
    set_peer("smtp", :down)
    musa.send(Server.repairs.withdraw(sand.id, 1))
    expect queue_seen_by(musa) == ["Sand: 3"]
    back(eid, sand)
    wait(1m)
    set_peer("smtp", :ok)
    since = checkpoint()
    wait(1h)
    expect mails_to("dana", since) == [] and mails_to("eid", since) == []
  })
}

// What happens while the mail is down.
type Meanwhile = nothing | restart | taken_up | offered_again | withdrawn_again | leaves | was_away

test "held-up mail is sent once, if it's still true" (answer: Answer?, meanwhile: Meanwhile) {
  play(() => {
    Sand { eid, musa, sand, .. } = sand_on_trial()
    ask(eid, sand)
    if answer is some(given) { reply(eid, sand, given) }
    if meanwhile is :was_away { decide_on("eid", :disable) }
    set_peer("smtp", :down, optional: true)  // There may be no mail to hold up.
    musa.send(Server.repairs.withdraw(sand.id, 1))
    match meanwhile {
      :nothing => {}
      :restart => {
        kill()
        start([])
      }
      :taken_up => take_up(musa, sand)
      :offered_again => offer(musa, sand)
      :withdrawn_again => {
        offer(musa, sand)
        ask(eid, sand)
        musa.send(Server.repairs.withdraw(sand.id, 2))
      }
      :leaves => decide_on("eid", :make(:mechanic))
      :was_away => decide_on("eid", :enable)
    }

    wait(1m)
    set_peer("smtp", :ok)
    since = checkpoint()
    wait(1h)
    is_mailed = match meanwhile {
      :nothing | :restart | :taken_up => answer is not some(:worked | :not_needed)
      :withdrawn_again => true
      :offered_again | :leaves | :was_away => false
    }

    expect letters_to("eid", since, :setback).size == if is_mailed { 1 } else { 0 }
  })
}
