import server/scenarios { Checkpoint, checkpoint, kill, set_peer, start, wait }
import ./main { play }
import ./repairs
import ./helpers/accounts { decide_on, signed_in }
import ./helpers/inbox { letters_to }
import ./helpers/sand { Sand, sand_on_trial }
import ./helpers/story { mark, offer, reply, unmark, verdict_on }

with scenarios

fn counts(since: Checkpoint) -> List<Int> {
  ["amal", "bilal", "dana"].map(name => letters_to(name, since, :reminder).size)
}

test "each mark that still stands has one reminder, seven days on, through a restart" {
  play(() => {
    Sand { amal, musa, sand, .. } = sand_on_trial()
    wait(1h)  // It's now Monday at 10:00.
    since = checkpoint()
    for name in ["amal", "bilal", "dana"] { mark(musa, sand, name) }
    wait(24h)
    amal.send(verdict_on(sand, :worked))
    unmark(signed_in("admin"), sand, "bilal")
    wait(24h)
    mark(musa, sand, "bilal")
    wait(48h)
    kill()
    start([])

    wait(72h - 1m)
    expect counts(since) == [0, 0, 0]
    wait(2m)
    expect counts(since) == [0, 0, 1]
    wait(48h - 2m)
    expect counts(since) == [0, 0, 1]
    wait(2m)
    expect counts(since) == [0, 1, 1]
    wait(31 * 24h)
    expect counts(since) == [0, 1, 1]

    letter = letters_to("dana", since, :reminder)[0]
    expect letter.contains("تقول الورشة")
      and letter.contains("https://app.example/problems/{sand.id}")
  })
}

test "a reminder that fell due while the server was down goes when it starts" {
  play(() => {
    Sand { musa, sand, .. } = sand_on_trial()
    mark(musa, sand, "dana")
    since = checkpoint()
    kill()
    wait(10 * 24h)
    start([])
    wait(1m)
    expect counts(since) == [0, 0, 1]
  })
}

type Meanwhile = nothing | solved | judged | answered | undone | marked_again | replaced | leaves

test "a reminder isn't sent once it's no longer true, even if it has been held up" {
  set_time_limit(2m)
  (meanwhile, is_held_up) = (each(Meanwhile.all), each(false, true))
  play(() => {
    scene = sand_on_trial()
    Sand { dana, musa, sand, .. } = scene
    mark(musa, sand, "dana")
    wait(if is_held_up { 168h - 1m } else { 24h })
    if is_held_up { set_peer("smtp", :down) }
    wait(2m)
    match meanwhile {
      :nothing => {}
      :solved => scene.decide(has_worked: true)
      :judged => dana.send(verdict_on(sand, :not_reached))
      :answered => {
        scene.decide(has_worked: true)
        reply(dana, sand, :not_reached)
      }
      :undone => unmark(musa, sand, "dana")
      :marked_again => {
        unmark(musa, sand, "dana")
        mark(musa, sand, "dana")
      }
      :replaced => {
        musa.send(Server.repairs.withdraw(sand.id, 1))
        offer(musa, sand)
      }
      :leaves => decide_on("dana", :disable)
    }

    wait(1m)
    set_peer("smtp", :ok)
    since = checkpoint()
    wait(167h)
    expect counts(since) == [0, 0, if meanwhile is :nothing | :solved { 1 } else { 0 }]

    // Only a new mark brings another. A rider who comes back doesn't get the one that they missed.
    later = checkpoint()
    decide_on("dana", :enable)
    wait(8 * 24h)
    expect counts(later) == [0, 0, if meanwhile is :marked_again { 1 } else { 0 }]
  })
}
