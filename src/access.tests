import calls { Edit, ExportCall, Seen }
import server/access_test { Customer }
import server/request_search
import server/scenarios { TestClient, anonymous }
import server/two_worlds
import server/two_worlds { Worlds }
import ./account
import ./decisions { AccountStamp }
import ./main { play }
import ./marks
import ./people
import ./posting
import ./problem { Details }
import ./profile { Profile }
import ./remedy { Verdict }
import ./repairs
import ./requests
import ./roles { Role }
import ./stamps { Stamp }
import ./summary { Subject }
import ./helpers/accounts {
  account_stamp_seen_by, decide, decision, id_of, invitation, invite_as, invited, joined, mechanic,
  rider, signed_in, withdrawal,
}
import ./helpers/story {
  ask, back, bench_seen_by, chair_change, mark, marking, offer, put_back, remedy_for, reply,
  shared_problem, stop, take_up, unmark, verdict_on,
}

// This fails if a rider can see or change what's another's, or if anyone can use what isn't for
// their role. It finds each export by itself. What's meant to be shared is listed here.
test "each route keeps users apart" with scenarios {
  set_time_limit(5m)
  access_test.run(play, set_up_users, [
    :shared("/_calls/account/join"),
    :shared("/_calls/reset/*"),
    :shared("/_calls/board/*"),
    :shared("/_calls/backing/back"),
    :shared("/_calls/backing/stop"),
    :shared("/_calls/detail/*"),
    :shared_input("POST /_calls/requests/ask", "problem_id"),
    :shared_reply("POST /_calls/new_chair/ties"),  // It has titles, which every member may read.
  ])
}

// The test above doesn't try a leaver on what's shared, and a coordinator's other calls work only
// once. Here the outsiders are newcomers, with whom nothing is shared.
test "a coordinator who has been disabled can't use the ids that worked for them" with scenarios {
  set_time_limit(5m)
  access_test.run(play, set_up_a_leaver, [
    :untested("/_calls/* except /_calls/account/me {repeatable}"),
  ])
}

test "nor do the calls that work only once, which they made ready while they could" with scenarios {
  is_disabled = each(true, false)
  play(() => {
    ((leaver, leaver_id), admin) = (invited("left", :coordinator), signed_in("admin"))
    (riders, musa) = (["amal", "bilal", "dana"].map(name => rider(name)), mechanic("musa"))
    (sand, seat) = (shared_problem(riders, "Sand"), shared_problem(riders, "Seat"))
    offer(musa, sand)
    take_up(musa, seat)
    mark(leaver, sand, "amal")
    leaver.send(invitation(leaver, "nour", "nour@example.com", :rider))
    old_calls = [
      marking(leaver, sand, "amal", is_fitted: false),
      marking(leaver, sand, "bilal"),
      Server.repairs.withdraw(sand.id, 1),
      Server.repairs.put_back(seat.id, bench_seen_by(leaver, seat)),
      withdrawal(leaver, id_of(leaver, "nour")),
      invitation(leaver, "mal", "mal@example.com", :coordinator),
    ]
    old_decisions = [
      decision(leaver, id_of(leaver, "dana"), :make(:mechanic)),
      decision(leaver, id_of(leaver, "bilal"), :disable),
    ]

    if is_disabled { decide(admin, leaver_id, :disable) }
    for call in old_calls { send_unless_disabled(leaver, call, is_disabled) }
    for call in old_decisions { send_unless_disabled(leaver, call, is_disabled) }
  })
}

fn send_unless_disabled<T: Owned>(leaver: TestClient, call: ExportCall<T>, is_disabled: Bool) {
  if is_disabled {
    expect leaver.send(call) fails e and e.kind is :signed_out
  } else {
    _ = leaver.send(call)
  }
}

// The first test lets a `:shared` route send anything. This one plays a scene twice, changing only
// a secret, and fails if any route then sends an outsider something different.
test "only a coordinator can tell what someone's email address is" with scenarios {
  set_time_limit(5m)
  two_worlds.run(play, worlds => {
    (admin, bilal, musa) = (signed_in("admin"), rider("bilal"), mechanic("musa"))
    sand = shared_problem([copy bilal], "Sand")
    offer(musa, sand)
    _ = worlds.secretly_either(
      owner: admin,
      outsiders: [copy bilal, copy musa, anonymous()],
      () => admin.post_call(invitation(admin, "Amal", "amal@example.com", :rider)),
      () => admin.post_call(invitation(admin, "Amal", "alma@example.com", :rider)),
    )

    use_the_other_routes(bilal, musa, sand)
  })
}

test "other riders can't tell what a rider's phone number or town is" with scenarios {
  set_time_limit(5m)
  two_worlds.run(play, worlds => {
    (amal, bilal) = (rider("amal"), rider("bilal"))
    sand = shared_problem([copy amal, copy bilal], "Sand")
    musa = mechanic("musa")
    offer(musa, sand)
    give_secret_contact(edit worlds, amal, [copy bilal, joined("nour"), anonymous()])
    use_the_other_routes(bilal, musa, sand)
  })
}

test "nor can the workshop, while no remedy is waiting for that rider" with scenarios {
  set_time_limit(5m)
  two_worlds.run(play, worlds => {
    (riders, musa) = (["amal", "bilal", "dana"].map(name => rider(name)), mechanic("musa"))
    (amal, bilal) = (copy riders[0], copy riders[1])

    // Amal has judged two remedies that are waiting for the others, and one isn't hers to judge.
    for verdict in [Verdict.worked, :failed] {
      judged = shared_problem(riders, "She said that it {verdict.name}")
      offer(musa, judged)
      amal.send(verdict_on(judged, verdict))
    }

    not_hers = shared_problem(riders[1..], "Not hers")
    offer(musa, not_hers)

    // She never gave a verdict on these. But one is solved and she has closed her request, and the
    // other is back on a bench.
    (solved, withdrawn) = (shared_problem(riders, "Solved"), shared_problem(riders, "Withdrawn"))
    offer(musa, solved)
    for backer in riders[1..] { backer.send(verdict_on(solved, :worked)) }
    reply(amal, solved, :not_needed)
    offer(musa, withdrawn)
    musa.send(Server.repairs.withdraw(withdrawn.id, 1))
    take_up(mechanic("omar"), withdrawn)

    give_secret_contact(edit worlds, amal, [copy musa, signed_in("admin"), copy bilal])
    use_the_other_routes(bilal, musa, not_hers)
  })
}

test "nor can it once they've stopped being a rider" with scenarios {
  set_time_limit(5m)
  two_worlds.run(play, worlds => {
    (amal, bilal, musa) = (rider("amal"), rider("bilal"), mechanic("musa"))
    sand = shared_problem([copy amal, copy bilal], "Sand")
    offer(musa, sand)
    admin = signed_in("admin")
    decide(admin, id_of(admin, "amal"), :make(:newcomer))
    give_secret_contact(edit worlds, amal, [copy musa, copy admin, copy bilal])
    decide(admin, id_of(admin, "amal"), :enable)
    invite_as(admin, "guest", :rider)
    admin.send(withdrawal(admin, id_of(admin, "guest")))
    use_the_other_routes(bilal, musa, sand)
  })
}

// Gives the owner a different phone number and town in each world.
fn give_secret_contact(edit worlds: Worlds, owner: TestClient, outsiders: [TestClient]) {
  blank = owner.send(Server.profile.mine())
  in_salt = Edit.of(blank, Profile { ..blank, phone: "079 555 0101", town: "Salt" })
  in_irbid = Edit.of(blank, Profile { ..blank, phone: "077 555 0202", town: "Irbid" })
  _ = worlds.secretly_either(
    owner: owner,
    outsiders: outsiders,
    () => owner.post_call(Server.profile.update(in_salt)),
    () => owner.post_call(Server.profile.update(in_irbid)),
  )
}

// two_worlds can't make up these writes, since their arguments have to agree with what's saved.
fn use_the_other_routes(backer: TestClient, fixer: TestClient, on_trial: Subject) {
  backer.send(verdict_on(on_trial, :not_reached))
  seat = shared_problem([copy backer], "Seat")
  backer.send(Server.posting.delete(Seen.of(shared_problem([copy backer], "Mistake"))))
  back(backer, seat)
  take_up(fixer, seat)
  put_back(fixer, seat)
  offer(fixer, seat)
  mark(fixer, seat, "bilal")
  unmark(fixer, seat, "bilal")
  backer.send(verdict_on(seat, :worked))
  ask(backer, seat)
  backer.send(chair_change(backer))
  ask(backer, seat)
  reply(backer, seat, :not_reached)
}

// This sends generated requests as each role, moves the clock and restarts the server. It fails if
// any of them breaks a rule or panics, where it should have been refused in words.
test "no request breaks a rule" (seed: request_search.Seed) with scenarios {
  set_time_limit(5m)
  request_search.run(play, seed, set_up_for_the_search)
}

// Each of these lists what a role may use after `except`, so a route that's added later is refused
// until it's listed.
const own_account =
  "/_calls/account/* /_calls/profile/* /_calls/reset/* /_calls/session /_calls/sign_out"

const not_for_newcomers = "/_calls/* except {own_account}"

const not_for_mechanics = "{not_for_newcomers} {for_all_members} {for_the_workshop}"
const for_all_members = "/_calls/board/* /_calls/detail/* /_calls/backing/stop"
const for_the_workshop = "/_calls/repairs/* /_calls/follow_up/* /_calls/marks/*"

const not_for_coordinators = "{not_for_newcomers} {for_all_members} {for_overseeing}"

const for_overseeing = "/_calls/people/* /_calls/follow_up/* /_calls/marks/* /_calls/repairs/put_back /_calls/repairs/withdraw"

// Returns a rider with someone in each other role, and the mechanic among those.
fn everyone_around(name: Str) -> (Customer, TestClient) {
  (user, signed_out, admin) = (rider(name), joined("old-{name}"), signed_in("admin"))
  expect signed_out.post("/_calls/sign_out", "").status() == 204
  (fixer, (leaver, leaver_id)) = (mechanic("fixer-{name}"), invited("left-{name}", :coordinator))
  newcomer = joined("new-{name}")
  customer = Customer {
    people: [user],
    staff: [copy admin, copy fixer],  // They may see every rider's data.
    staff_only: ["/_calls/people/*", "/_calls/repairs/*", "/_calls/follow_up/*", "/_calls/marks/*"],
    refused: [
      (signed_out, "/_calls/account/me"),
      (newcomer, not_for_newcomers),
      (copy fixer, not_for_mechanics),
      (copy admin, not_for_coordinators),
    ],
    leavers: [(leaver, admin.new_call(decision(admin, leaver_id, :disable)))],
  }

  (customer, fixer)
}

// No decision overtakes this, so a press that has it can be replayed at any point.
fn never_outdated(admin: TestClient, name: Str) -> Seen<AccountStamp> {
  Seen.of(AccountStamp {
    id: id_of(admin, name),
    email: "{name}@example.com",
    last_decision: 1_000_000,
  })
}

// The search replays parts of this with new ids but the same counts. So no problem is taken up
// twice, and none is left in the queue to go ahead of a replayed one.
fn set_up_for_the_search(name: Str) -> Customer {
  (customer, fixer) = everyone_around(name)
  (user, friend, admin) = (customer.people[0], joined("friend-{name}"), customer.staff[0])
  _ = admin.send(Server.people.set_role(never_outdated(admin, "friend-{name}"), :rider))
  var mistake = shared_problem([copy user], "{name}'s mistkae")
  correction = Edit.of(mistake.details, Details { ..mistake.details, title: "{name}'s mistake" })
  mistake.details = user.send(Server.posting.reword(mistake.id, correction))
  take_up(fixer, mistake)
  put_back(fixer, mistake)
  user.send(Server.posting.delete(Seen.of(mistake)))
  sand = shared_problem([copy user, copy friend], "Sand in {name}'s wheels")
  stop(friend, sand)
  back(friend, sand)
  offer(fixer, sand)
  user.send(verdict_on(sand, :not_reached))
  asker = rider("asker-{name}")
  ask(asker, sand)
  mark(fixer, sand, "asker-{name}")
  unmark(admin, sand, "asker-{name}")
  reply(asker, sand, :not_reached)
  Customer { ..customer, people: [user, friend, asker] }
}

// This is called for each of two users, on one server. If the test can't make an export work, it
// prints a line to add here, and a release waits for that.
fn set_up_users(name: Str) -> Customer {
  (customer, fixer) = everyone_around(name)
  customer.people[0].send(Server.account.change_password("a-password", "a-password"))
  (user, friend) = (signed_in(name), rider("friend-{name}"))
  (asker, asker_id) = invited("asker-{name}")
  (deputy, _) = invited("deputy-{name}", :coordinator)
  sand = first_in_the_queue(name, friend)
  spare = account_stamp_seen_by(customer.staff[0], invited("spare-{name}", :newcomer).1)
  _ = shared_problem([copy user], "{name}'s brakes slip")
  user.send(Server.posting.delete(Seen.of(shared_problem([copy user], "{name}'s mistake"))))

  // Each of these works only once, so the other roles try it just before it's sent. They can't if a
  // later step involves them, even by a reply that names them. So the deputy marks and gives the
  // roles, the asker has the request, and only the friend is on the remedy's list. Nothing reads
  // the problem's screen, as most steps in helpers/ do, since that names the friend.
  fixer.send(Server.repairs.take_up(Seen.of(sand), Seen.of(0)))
  put_back(fixer, sand)
  fixer.send(Server.repairs.take_up(Seen.of(sand), Seen.of(1)))
  fixer.send(remedy_for(fixer, sand, "Fit sealed bearings"))
  friend.send(verdict_on(sand, :not_reached))
  blank = Stamp { problem_id: sand.id, remedy_number: 1, changes: 0, verdict_at: none }
  asker.send(Server.requests.ask(Seen.of(blank)))
  asker.send(Server.requests.reply(Seen.of(Stamp { ..blank, changes: 1 }), :not_reached, ""))
  deputy.send(Server.marks.make(asker_id, Seen.of(Stamp { ..blank, changes: 2 })))
  deputy.send(Server.marks.undo(asker_id, Seen.of(Stamp { ..blank, changes: 3 })))
  make_every_decision(deputy, spare)
  Customer { ..customer, people: [user, friend] }
}

// The test may leave the first user's problem in the queue, so the second's needs more backers.
// Both have to send the same requests, so for the first, that last backing goes to a twin.
fn first_in_the_queue(name: Str, author: TestClient) -> Subject {
  title: Text = "Sand in {name}'s wheels"
  sand = shared_problem([copy author, rider("pal-{name}")], title)
  twin = shared_problem([copy author], title)
  back(rider("fan-{name}"), if name == access_test.names[0] { twin } else { sand })
  sand
}

// The account's invitation has to be the last decision so far.
fn make_every_decision(admin: TestClient, seen: Seen<AccountStamp>) {
  var stamp = copy seen.value
  for role in [Role.rider, :mechanic, :coordinator, :newcomer] {
    _ = admin.send(Server.people.set_role(Seen.of(stamp), role))
    stamp.last_decision += 1
  }

  for is_disabled in [true, false] {
    _ = admin.send(Server.people.set_disabled(Seen.of(stamp), is_disabled))
    stamp.last_decision += 1
  }
}

const repeatable = "/_calls/board/* /_calls/detail/* /_calls/follow_up/* /_calls/backing/stop"

fn set_up_a_leaver(name: Str) -> Customer {
  (admin, (leaver, leaver_id)) = (signed_in("admin"), invited("left-{name}", :coordinator))
  (author, fixer) = (rider("author-{name}"), mechanic("fixer-{name}"))
  offer(fixer, shared_problem([copy author, rider("pal-{name}")], "Sand in {name}'s wheels"))
  _ = shared_problem([copy author], "{name}'s brakes slip")
  Customer {
    people: [joined(name)],
    staff: [copy admin, fixer, author],
    staff_only: [repeatable],
    leavers: [(leaver, admin.new_call(decision(admin, leaver_id, :disable)))],
  }
}
