import error
import tasks
import server/saved_state
import server/scenarios { checkpoint, kill, set_peer, start, wait }
import ./main { play }
import ./remedy { Verdict }
import ./repairs
import ./state { database }
import ./helpers/accounts { decide, decide_on, invited, mechanic, rider, signed_in }
import ./helpers/inbox { mails_to }
import ./helpers/old_release { play_with_old_release }
import ./helpers/story { offer, shared_problem, verdict_on }

with scenarios

test "each backer who is still a rider gets one mail, with a link to the problem" {
  play(() => {
    (amal, (bilal, bilal_id), _, musa) =
      (rider("amal"), invited("bilal"), rider("dana"), mechanic("musa"))
    sand = shared_problem([amal, bilal], "Sand")
    decide(signed_in("admin"), bilal_id, :disable)
    since = checkpoint()
    offer(musa, sand)
    wait(1h)
    expect ["amal", "bilal", "dana", "musa"].map(name => mails_to(name, since).size) == [1, 0, 0, 0]
    expect mails_to("amal", since)[0].contains("https://app.example/problems/{sand.id}")
    expect mails_to("amal", since)[0].contains("قدّمت الورشة حلاً")
    expect mails_to("amal", since)[0].contains("The workshop has offered a remedy")
  })
}

test "a later remedy is mailed once, even if the mail for the one before is still held up" {
  play(() => {
    (amal, musa) = (rider("amal"), mechanic("musa"))
    sand = shared_problem([amal], "Sand")
    set_peer("smtp", :down)
    offer(musa, sand)
    musa.send(Server.repairs.withdraw(sand.id, 1))
    offer(musa, sand, "Fit wider wheels")
    wait(1m)
    set_peer("smtp", :ok)
    since = checkpoint()
    wait(1h)
    expect mails_to("amal", since).size == 1
  })
}

test "mail that's held up is sent after a restart, unless its remedy has been withdrawn" {
  play(() => {
    (amal, musa) = (rider("amal"), mechanic("musa"))
    (sand, brakes) = (shared_problem([copy amal], "Sand"), shared_problem([amal], "Brakes"))
    set_peer("smtp", :down)
    offer(musa, sand)
    offer(musa, brakes)
    musa.send(Server.repairs.withdraw(sand.id, 1))
    wait(1m)
    kill()
    set_peer("smtp", :ok)
    since = checkpoint()
    start([])
    wait(1h)
    expect mails_to("amal", since).map(body => body.lines()[0]) == ["Brakes"]
  })
}

test "mail that's held up doesn't ask a rider who has answered meanwhile" {
  play(() => {
    (riders, musa) = (["amal", "bilal", "dana"].map(name => rider(name)), mechanic("musa"))
    wheel = shared_problem(riders, "العجلة الأمامية تعلق")
    set_peer("smtp", :down)
    offer(musa, wheel)
    riders[0].send(verdict_on(wheel, :worked))
    riders[1].send(verdict_on(wheel, :not_reached))
    wait(1m)
    set_peer("smtp", :ok)
    since = checkpoint()
    wait(1h)
    expect ["amal", "bilal", "dana"].map(name => mails_to(name, since).size) == [0, 0, 1]
  })
}

// What a backer does while the mail is down.
type Meanwhile = nothing | judges(Verdict) | judges_only_the_earlier(Verdict) | leaves

test "held-up mail goes to just the riders who have said nothing of the remedy on trial" (
  first: Meanwhile,
  second: Meanwhile,
) {
  play(() => {
    names = ["amal", "bilal", "dana", "eid", "fadi", "hadi"]  // Two of six decide nothing.
    (riders, musa) = (names.map(name => rider(name)), mechanic("musa"))
    (sand, doings) = (shared_problem(riders, "Sand"), [first, second])
    set_peer("smtp", :down)
    offer(musa, sand)
    for i, doing in doings {
      if doing is :judges_only_the_earlier(verdict) { riders[i].send(verdict_on(sand, verdict)) }
    }

    musa.send(Server.repairs.withdraw(sand.id, 1))
    offer(musa, sand)
    for i, doing in doings {
      if doing is :judges(verdict) { riders[i].send(verdict_on(sand, verdict, remedy: 2)) }
      if doing is :leaves { decide_on(names[i], :disable) }
    }

    wait(1m)
    set_peer("smtp", :ok)
    since = checkpoint()
    wait(1h)
    expect names.map(name => mails_to(name, since).size)
      == doings.map(it => if it is :judges(_) | :leaves { 0 } else { 1 }) + [1, 1, 1, 1]
  })
}

// This stands for a release that gives up each mail at its next try.
fn give_up_each_mail() {
  with saved_state.Store = database.open(state.store_options) {
    tasks.cancel_when(
      () => _ = tasks.sleep(1s),
      () => {
        Notices {}.run_calls(database, :exact, _ => fail jobs.give_up(error.other("refused")))
      },
    )
  }
}

test "mail that an earlier release gave up is sent, if it's still wanted" {
  play_with_old_release(give_up_each_mail, () => {
    (riders, musa) = (["amal", "bilal", "dana"].map(name => rider(name)), mechanic("musa"))
    (sand, since) = (shared_problem(riders, "Sand"), checkpoint())
    set_peer("smtp", :down)
    offer(musa, sand)
    riders[0].send(verdict_on(sand, :worked))
    wait(1s)
    kill()
    wait(1h)
    start(["BUILD=old"])
    expect since.was_logged("gave up on")
    set_peer("smtp", :ok)
    start(["BUILD=new"])
    wait(1m)
    expect ["amal", "bilal", "dana"].map(name => mails_to(name, since).size) == [0, 1, 1]
  })
}
