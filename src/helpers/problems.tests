// Problems as plain values, for the tests that need no server.
import ../problem { Details, Problem }
import ../remedy { Report, Verdict }
import ../roles { Riders }

const now = Moment.epoch()

const sand = Details { part: :front_wheels, title: "Sand jams the front wheels" }

pub fn riders_of(ids: [Str]) -> Riders {
  var riders = Riders()
  for id in ids { riders.put(id, ()) }
  riders
}

pub fn usual_riders() -> Riders { riders_of(["amal", "bilal", "dana", "hadi", "lina"]) }

// A problem that the first of these riders posted, and the rest back.
pub fn backed_by(riders: [Str]) -> Problem {
  var problem = Problem(riders[0], sand, now)
  for id in riders { problem.add_backer(id) }
  problem
}

// The same, with a remedy from Musa.
pub fn on_trial_by(riders: [Str]) -> Problem {
  var problem = backed_by(riders)
  problem.take_up("musa", riders_of(riders), now)
  problem.offer_remedy("Fit sealed bearings", riders_of(riders), now)
  problem
}

pub fn report(verdict: Verdict) -> Report { Report { verdict, note: "", at: now } }
