import tasks
import server/scenarios { anonymous }
import ./account { joined, signed_in }
import ./main { play }
import ./people { mechanic, rider }
import ./story { queue_seen_by, shared_problem }

with scenarios

test "the most backed problem is first, and the older wins a tie" {
  play(() => {
    riders = ["amal", "bilal", "dana"].map(name => rider(name))
    lonely = shared_problem(riders[..1], "Lonely")
    _ = shared_problem(riders[..2], "Older")
    _ = shared_problem(riders[1..], "Newer")
    _ = shared_problem(riders, "Everyone's")
    riders[0].send(Server.backing.stop(lonely.id))
    expect queue_seen_by(riders[0]) == ["Everyone's: 3", "Older: 2", "Newer: 2", "Lonely: 0"]
  })
}

test "riders who all press twice at once are each counted once" {
  play(() => {
    riders = ["amal", "bilal", "dana"].map(name => rider(name))
    backing = Server.backing.back(Seen.of(shared_problem(riders[..1], "Sand")))
    replies = tasks.map_index(6, i => riders[i % 3].post_call(backing))
    expect replies.all(reply => reply.status() == 200)
    expect queue_seen_by(riders[0]) == ["Sand: 3"]
  })
}

test "only a confirmed rider can back a problem" {
  play(() => {
    amal = rider("amal")
    backing = Server.backing.back(Seen.of(shared_problem([copy amal], "Sand")))
    for other in [mechanic("musa"), signed_in("admin"), joined("nour")] {
      expect other.send(backing) fails e and e.kind is :forbidden
    }

    expect anonymous().send(backing) fails e and e.kind is :signed_out
    expect queue_seen_by(amal) == ["Sand: 1"]
  })
}
