// A workshop with a problem at every stage. Page tests read their figures back from it, and it
// suits screenshots too, as in
// `stet eval src/main.stet 'busy_workshop().amal.open_tab("/").screenshot("board")'`.
import server/scenarios { TestClient, wait }
import ../posting
import ../problem { Details }
import ../repairs
import ../summary { Subject }
import ./accounts { give_contact, mechanic, rider, signed_in }
import ./story { back, offer, shared_problem, take_up, verdict_on }

pub data Workshop {
  amal: TestClient,   // She backs `sand`, and hasn't given her verdict.
  zaid: TestClient,   // He backs only the problem with the footrests.
  musa: TestClient,   // He offered the remedy for `sand`, and has `seat` on his bench.
  rania: TestClient,  // She's a mechanic with a free bench.
  admin: TestClient,
  sand: Subject,  // On trial: 3 worked, 1 failed, 1 not reached and 2 missing.
  seat: Subject,
  brakes: Subject,  // First in the queue, after a remedy failed.
  tires: Subject,   // Solved.
}

pub fn busy_workshop() -> Workshop {
  riders =
    ["Amal", "Bilal", "Dana", "Hadi", "Lina", "Omar", "Samira", "Zaid"].map(name => rider(name))
  (musa, rania) = (mechanic("Musa"), mechanic("Rania"))

  tires = shared_problem(riders[..3], "Thorns puncture the tires every week", :rear_wheels)
  offer(rania, tires, "We line each tire with a strip cut from an old one.")
  for backer in riders[..2] { backer.send(verdict_on(tires, :worked)) }

  sand = half_judged_sand(riders[..7], musa)
  seat = shared_problem(riders[1..6], "The seat sags and gives me sores", :seat)
  take_up(musa, seat)

  brakes = shared_problem(riders[..4], "Brakes slip on steep streets", :brakes)
  offer(rania, brakes, "We move the brake shoe closer to the tire.")
  riders[0].send(verdict_on(brakes, :worked))
  riders[1].send(verdict_on(brakes, :failed, note: "It held for two days."))
  riders[2].send(verdict_on(brakes, :failed))

  _ = shared_problem(riders[6..], "مسند القدمين يعلق بحافة الرصيف", :footrests)
  _ = shared_problem(riders[3..6], "It won't fold small enough for a taxi", :frame)
  give_contact(riders[0], "+962 79 555 0101", "Salt")
  give_contact(riders[5], "٠٧٧ ٥٥٥ ٠٢٠٢", "Mafraq")
  wait(50h)
  Workshop {
    amal: riders[0],
    zaid: riders[7],
    musa,
    rania,
    admin: signed_in("admin"),
    sand,
    seat,
    brakes,
    tires,
  }
}

// Puts a later remedy for the brakes on trial, with Zaid as a new backer, and returns its number.
// Amal, Bilal and Dana judged the first. If one is withdrawn in between, Hadi has judged that.
pub fn Workshop.retry_brakes(self, after_a_withdrawal: Bool) -> Int {
  back(@zaid, @brakes)
  offer(@rania, @brakes, "A longer lever")
  if not after_a_withdrawal { return 2 }
  signed_in("Hadi").send(verdict_on(@brakes, :worked, remedy: 2, note: "It grips now."))
  @rania.send(Server.repairs.withdraw(@brakes.id, 2))
  offer(@rania, @brakes, "A hub brake")
  3
}

fn half_judged_sand(riders: [TestClient], musa: TestClient) -> Subject {
  details = Details {
    part: :front_wheels,
    title: "Front wheels jam with sand",
    story: "After a few days on the road to the market they stop turning, and someone has to push me.",
  }

  sand = Subject { id: riders[1].send(Server.posting.post(details)), details }
  for backer in riders { back(backer, sand) }
  offer(
    musa,
    sand,
    "We swap the open bearings for sealed ones, and add a rubber washer.\nCome any morning. It takes half an hour.",
  )
  riders[1].send(verdict_on(sand, :worked, note: "Two trips to the market, and they still spin."))
  for backer in riders[2..4] { backer.send(verdict_on(sand, :worked)) }
  riders[4].send(verdict_on(sand, :failed, note: "The left one jammed again."))
  riders[5].send(verdict_on(sand, :not_reached, note: "I can't get a ride to the workshop."))
  sand
}
