// Trouble with the relay mustn't cost a rider any mail that's still wanted.
import server/scenarios {
  Behavior, Checkpoint, checkpoint, kill, set_peer, set_peer_behavior, start, wait,
}
import ./main { play }
import ./people { mechanic, rider }
import ./remedy_mail { mails_to }
import ./repairs
import ./sand { Sand, sand_in_the_queue }
import ./story { mark, offer, shared_problem, verdict_on }

with scenarios

table Letter | says: Str {
  offer      | "The workshop has offered a remedy"
  reminder   | "says that it has fitted"
  invitation | "You can back this problem now"
}

fn letters_to(name: Str, since: Checkpoint) -> List<Letter> {
  mails = mails_to(name, since)
  Letter.all.flat_map(letter => List.filled(mails.count(it => it.contains(letter.says)), letter))
}

fn refuse(name: Str, status: Int) {
  set_peer_behavior("smtp", Behavior { response: :status(status), path: "{name}@example.com" })
}

fn restart() {
  kill()
  start([])
}

test "a rider whose address is refused for two days is then mailed, and the others at once" {
  play(() => {
    names = ["amal", "bilal", "hadi"]
    (sand, musa) = (shared_problem(names.map(name => rider(name)), "Sand"), mechanic("musa"))
    since = checkpoint()
    refuse("hadi", each(550, 552))
    offer(musa, sand)
    wait(2s)
    expect names.map(name => mails_to(name, since).size) == [1, 1, 0]
    wait(24h)
    restart()
    wait(24h)
    set_peer("smtp", :ok)
    for _ in 0..2 {
      wait(6h)
      expect names.map(name => mails_to(name, since).size) == [1, 1, 1]
    }
  })
}

test "after ten days' outage, each rider gets just the mail that's still wanted" {
  is_withdrawn = each(false, true)
  play(() => {
    Sand { amal, musa, sand, .. } = sand_in_the_queue()
    since = checkpoint()
    set_peer("smtp", :down)
    offer(musa, sand)
    mark(musa, sand, "dana")
    amal.send(verdict_on(sand, :worked))
    wait(8 * 24h + 12h)
    if is_withdrawn { musa.send(Server.repairs.withdraw(sand.id, 1)) }
    wait(36h)
    set_peer("smtp", :ok)
    wait(6h)
    expect letters_to("amal", since) == []
    expect letters_to("bilal", since) == if is_withdrawn { [] } else { [:offer] }
    expect letters_to("dana", since) == if is_withdrawn { [] } else { [:offer, :reminder] }
  })
}
