// What the three mails to riders have in common: their layout, and that trouble with the relay
// mustn't cost a rider any that's still wanted.
import server/scenarios { Behavior, checkpoint, kill, set_peer, set_peer_behavior, start, wait }
import ./main { play }
import ./repairs
import ./helpers/accounts { mechanic, rider }
import ./helpers/inbox { LetterKind, kinds_sent_to, mails_to }
import ./helpers/sand { Sand, sand_in_the_queue }
import ./helpers/story { ask, mark, offer, shared_problem, verdict_on }

with scenarios

test "each mail has its subject, and then the title, both languages and the link" {
  play(() => {
    Sand { eid, musa, sand, .. } = sand_in_the_queue()
    since = checkpoint()
    offer(musa, sand)
    ask(eid, sand)
    mark(musa, sand, "dana")
    wait(8 * 24h)
    musa.send(Server.repairs.withdraw(sand.id, 1))
    wait(1m)

    sent = ["dana", "eid"].flat_map(name => since.outgoing_calls("MAIL {name}@example.com"))
    expect sent.map(it => it.header("subject")) == [
      "هل نجح الحل؟ Did the remedy work?",
      "تذكير: هل نجح الحل؟ A reminder: did the remedy work?",
      "يمكنك الآن دعم هذه المشكلة. You can back this problem now",
    ]

    link: Text = "https://app.example/problems/{sand.id}"
    expect sent.map(it => it.body.lines().join("\n"))
      == [
        (
          "قدّمت الورشة حلاً لهذه المشكلة التي تدعمها. أخبرنا هل نجح، أم فشل، أم لم يصلك بعد.",
          "The workshop has offered a remedy for this problem, which you back. Tell us whether it worked, failed or hasn't reached you yet.",
        ),
        (
          "تقول الورشة إنها ركّبت لك حل هذه المشكلة. أخبرنا هل نجح، أم فشل، أم لم يصلك بعد.",
          "The workshop says that it has fitted this problem's remedy for you. Tell us whether it worked, failed or hasn't reached you yet.",
        ),
        (
          "الحل الذي طلبته لهذه المشكلة فشل أو سُحب. يمكنك الآن دعم المشكلة، ليكون لك رأي في حلّها التالي.",
          "The remedy that you asked for has failed or been withdrawn. You can back this problem now, and have a say in its next remedy.",
        ),
      ].map(((arabic, english)) => Text("Sand\n\n{arabic}\n\n{english}\n\n{link}"))
  })
}

const every_letter: List<LetterKind> = [:offer, :reminder, :setback]

fn refuse(name: Str, status: Int) {
  set_peer_behavior("smtp", Behavior { response: :status(status), path: "{name}@example.com" })
}

fn restart() {
  kill()
  start([])
}

test "a rider whose address is refused for two days is then mailed, and the others at once" {
  play(() => {
    names = ["amal", "bilal", "hadi"]
    (sand, musa) = (shared_problem(names.map(name => rider(name)), "Sand"), mechanic("musa"))
    since = checkpoint()
    refuse("hadi", each(550, 552))
    offer(musa, sand)
    wait(2s)
    expect names.map(name => mails_to(name, since).size) == [1, 1, 0]
    wait(24h)
    restart()
    wait(24h)
    set_peer("smtp", :ok)
    for _ in 0..2 {
      wait(6h)
      expect names.map(name => mails_to(name, since).size) == [1, 1, 1]
    }
  })
}

test "after ten days' outage, each rider gets just the mail that's still wanted" {
  is_withdrawn = each(false, true)
  play(() => {
    Sand { amal, musa, sand, .. } = sand_in_the_queue()
    since = checkpoint()
    set_peer("smtp", :down)
    offer(musa, sand)
    mark(musa, sand, "dana")
    amal.send(verdict_on(sand, :worked))
    wait(8 * 24h + 12h)
    if is_withdrawn { musa.send(Server.repairs.withdraw(sand.id, 1)) }
    wait(36h)
    set_peer("smtp", :ok)
    wait(6h)
    expect kinds_sent_to("amal", since) == []
    expect kinds_sent_to("bilal", since) == if is_withdrawn { [] } else { [:offer] }
    expect kinds_sent_to("dana", since) == if is_withdrawn { [] } else { [:offer, :reminder] }
  })
}

type Status = Int where 400 <= it <= 599
type Trouble = down | refuses_everyone(Status) | refuses_dana(Status)
type Hours = Int where 1 <= it <= 30 * 24

// Has one mail of each kind fall due to both Amal and Dana, just after `trouble`.
fn owe_every_letter(trouble: fn()) {
  (riders, musa) = (["amal", "dana"].map(name => rider(name)), mechanic("musa"))
  (sand, brakes) = (shared_problem(riders, "Sand"), shared_problem([rider("bilal")], "Brakes"))
  for problem in [sand, brakes] { offer(musa, problem) }
  for name in ["amal", "dana"] { mark(musa, sand, name) }
  for asker in riders { ask(asker, brakes) }
  wait(7 * 24h - 1m)
  trouble()
  musa.send(Server.repairs.withdraw(brakes.id, 1))
  offer(musa, shared_problem(riders, "Seat"))
  wait(1m + 2s)
}

fn outlasts(trouble: Trouble, hours: Hours, restarts: Bool) {
  play(() => {
    var since = checkpoint()
    owe_every_letter(() => {
      since = checkpoint()
      match trouble {
        :down => set_peer("smtp", :down)
        :refuses_everyone(status) => set_peer("smtp", :status(status))
        :refuses_dana(status) => refuse("dana", status)
      }
    })

    expect kinds_sent_to("amal", since)
      == if trouble is :refuses_dana(_) { every_letter } else { [] }
    wait(hours * 30m)
    if restarts { restart() }
    wait(hours * 30m)
    expect kinds_sent_to("dana", since) == []
    set_peer("smtp", :ok)
    for _ in 0..2 {
      wait(6h)
      expect kinds_sent_to("amal", since) == every_letter
        and kinds_sent_to("dana", since) == every_letter
      restart()
    }
  })
}

test "whatever the relay answers for up to 30 days, each mail then goes once" (
  trouble: Trouble,
  hours: Hours,
  restarts: Bool,
) {
  set_time_limit(5m)
  outlasts(trouble, hours, restarts)
}

test "so it does after all 30 days of the usual answers" {
  set_time_limit(5m)
  trouble = each(
    Trouble.down,
    :refuses_everyone(550),
    :refuses_dana(452),
    :refuses_dana(530),
    :refuses_dana(552),
  )
  outlasts(trouble, 30 * 24, restarts: true)
}

test "however much mail one refused address has waiting, everyone else's goes at once" {
  set_time_limit(5m)
  status = each(421, 452, 530, 550)
  play(() => {
    (amal, dana, musa) = (rider("amal"), rider("dana"), mechanic("musa"))
    refuse("dana", status)
    for i in 0..20 {
      since = checkpoint()
      offer(musa, shared_problem([copy dana, copy amal], "Problem {i}"))
      wait(2s)
      expect kinds_sent_to("amal", since) == [:offer]
      if i >= 12 { wait(37m) }
    }
  })
}
