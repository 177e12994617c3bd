import calls { Edit, Seen }
import server/access_test { Customer }
import server/request_search
import server/scenarios { anonymous }
import server/two_worlds
import ./account { joined, signed_in }
import ./board
import ./main { play }
import ./people { id_of, invited, mechanic, rider }
import ./posting
import ./profile { Profile }
import ./repairs
import ./story { offer, shared_problem, take_up, verdict_on }

// This fails if a rider can see or change what's another's, or if anyone can use what isn't for
// their role. It finds each export by itself. What's meant to be shared is listed here.
test "each route keeps users apart" with scenarios {
  set_time_limit(5m)
  access_test.run(play, set_up_users, [
    :shared("/_calls/account/join"),
    :shared("/_calls/reset/*"),
    :shared("/_calls/board/*"),
    :shared("/_calls/backing/back"),
    :shared("/_calls/backing/stop"),
    :shared("/_calls/detail/*"),
  ])
}

// The test above lets a `:shared` route send anything. This one plays a scene twice, changing only
// a secret, and fails if any route then sends an outsider something different.
test "only a coordinator can tell what someone's email address is" with scenarios {
  set_time_limit(5m)
  two_worlds.run(play, worlds => {
    (admin, outsiders) = (signed_in("admin"), [rider("bilal"), mechanic("musa"), anonymous()])
    _ = worlds.secretly_either(
      owner: admin,
      outsiders: outsiders,
      () => admin.post_call(Server.people.invite("Amal", "amal@example.com", :rider)),
      () => admin.post_call(Server.people.invite("Amal", "alma@example.com", :rider)),
    )
  })
}

test "other riders can't tell what a rider's phone number or town is" with scenarios {
  set_time_limit(5m)
  two_worlds.run(play, worlds => {
    (amal, bilal) = (rider("amal"), rider("bilal"))
    sand = shared_problem([copy amal, copy bilal], "Sand")
    offer(mechanic("musa"), sand)
    blank = amal.send(Server.profile.mine())
    _ = worlds.secretly_either(
      owner: amal,
      outsiders: [copy bilal, joined("nour"), anonymous()],
      () => amal.post_call(Server.profile.update(Edit.of(blank, Profile {
        ..blank,
        phone: "079 555 0101",
        town: "Salt",
      }))),
      () => amal.post_call(Server.profile.update(Edit.of(blank, Profile {
        ..blank,
        phone: "077 555 0202",
        town: "Irbid",
      }))),
    )

    bilal.send(verdict_on(sand, :not_reached))
  })
}

// This sends generated requests as each role, moves the clock and restarts the server. It fails if
// any of them breaks a rule or panics, where it should have been refused in words.
test "no request breaks a rule" (seed: request_search.Seed) with scenarios {
  set_time_limit(5m)
  request_search.run(play, seed, set_up_users)
}

// Each of these lists what a role may use after `except`, so a route that's added later is refused
// until it's listed.
const own_account =
  "/_calls/account/* /_calls/profile/* /_calls/reset/* /_calls/session /_calls/sign_out"

const not_for_newcomers = "/_calls/* except {own_account}"

const not_for_mechanics = "{not_for_newcomers} {for_all_members} {for_the_workshop}"
const for_all_members = "/_calls/board/* /_calls/detail/* /_calls/backing/stop"
const for_the_workshop = "/_calls/repairs/* /_calls/follow_up/*"

// This is called for each of two users, on one server. If the test can't make an export work, it
// prints a line to add here, and a release waits for that.
fn set_up_users(name: Str) -> Customer {
  (user, signed_out, admin) = (rider(name), joined("old-{name}"), signed_in("admin"))
  expect signed_out.post("/_calls/sign_out", "").status() == 204
  (fixer, (leaver, leaver_id)) = (mechanic("fixer-{name}"), invited("left-{name}", :coordinator))
  newcomer = joined("new-{name}")
  friend = joined("friend-{name}")
  admin.send(Server.people.set_role(id_of(admin, "friend-{name}"), :rider))
  sand = shared_problem([copy user, friend], "Sand in {name}'s wheels")
  take_up(fixer, sand)
  since = fixer.send(Server.board.current()).on_bench[0].since
  fixer.send(Server.repairs.put_back(sand.id, Seen.of(since)))
  offer(fixer, sand)
  user.send(verdict_on(sand, :not_reached))
  _ = shared_problem([copy user], "{name}'s brakes slip")
  user.send(Server.posting.delete(Seen.of(shared_problem([copy user], "{name}'s mistake"))))
  Customer {
    people: [user],
    staff: [copy admin, copy fixer],  // They may see every rider's data.
    staff_only: [
      "/_calls/people/*", "/_calls/repairs/*", "/_calls/follow_up/*",
      "/_calls/backing/remove_former_rider",
    ],
    refused: [
      (signed_out, "/_calls/account/me"),
      (newcomer, not_for_newcomers),
      (fixer, not_for_mechanics),
    ],
    leavers: [(leaver, admin.new_call(Server.people.set_disabled(leaver_id, true)))],
  }
}
