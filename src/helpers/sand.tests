// Where most scenes about one remedy begin. Amal, Bilal and Dana back Sand, and Musa is the
// mechanic.
import server/scenarios { TestClient }
import ../follow_up
import ../summary { Subject }
import ./accounts { mechanic, rider_with_phone }
import ./story { offer, requests_for, shared_problem, verdict_on }

pub data Sand {
  amal: TestClient,
  bilal: TestClient,
  dana: TestClient,
  eid: TestClient,  // He isn't a backer.
  musa: TestClient,
  sand: Subject,
}

pub fn sand_in_the_queue() -> Sand {
  riders = ["amal", "bilal", "dana", "eid"].map(name => rider_with_phone(name))
  (musa, sand) = (mechanic("musa"), shared_problem(riders[..3], "Sand"))
  Sand { amal: riders[0], bilal: riders[1], dana: riders[2], eid: riders[3], musa, sand }
}

pub fn sand_on_trial() -> Sand {
  it = sand_in_the_queue()
  offer(it.musa, it.sand)
  it
}

// Amal and Bilal both give this verdict.
pub fn Sand.decide(self, has_worked: Bool) {
  for backer in [@amal, @bilal] {
    backer.send(verdict_on(@sand, if has_worked { :worked } else { :failed }))
  }
}

pub fn Sand.requests(self) -> List<Text> { requests_for(@musa, @sand) }

// Each row of Follow up, as "name: phone".
pub fn Sand.follow_up(self) -> List<Text> {
  @musa.send(Server.follow_up.list()).map(it => "{it.rider}: {it.phone}")
}

// Each mark in Follow up, as "rider by marker".
pub fn Sand.marks(self) -> List<Text> {
  @musa.send(Server.follow_up.list()).filter_map(it => "{it.rider} by {try it.fitted?.by}")
}
