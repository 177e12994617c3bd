// A remedy that a mechanic has offered, and what the riders have said of it. Verdicts and requests
// are kept inside the remedy that they're about, so they can't be counted for another.
import ../share/tally { Tally }
import ./need { Need }
import ./promises { is_within_reach }
import ./roles { Riders }

pub type Instructions = Text
  where not it.is_blank() and it.char_count() <= 4_000,
    "Describe the remedy, in up to 4,000 characters."

pub type Note = Text where it.char_count() <= 500, "Keep the note to 500 characters."

pub type Verdict = worked | failed | not_reached

pub data Report { verdict: Verdict, note: Note, at: Moment }

// What a mechanic offered, and to whom. None of this changes afterward.
pub data Offer { mechanic_id: Text, instructions: Instructions, at: Moment, backers: Set<Text> }
  where not backers.has(mechanic_id)

pub data Remedy {
  offer: Offer,
  reports: Map<Text, Report> = Map(),  // The latest from each rider, by their id.
  needs: Map<Text, Need> = Map(),      // Likewise, by rider.
}

pub fn Remedy.verdict_of(self, rider_id: Str) -> Verdict? { @reports.get(rider_id)?.verdict }

pub fn Remedy.need_of(self, rider_id: Str) -> Need { @needs.get(rider_id) else Need {} }

// This goes down the fixed list, so a report from anyone else wouldn't be counted.
pub fn Remedy.tally(self) -> Tally {
  claim result.backers() == @offer.backers.size
  claim result.worked == @offer.backers.count(id => @reports.get(id)?.verdict == :worked)
  claim result.failed == @offer.backers.count(id => @reports.get(id)?.verdict == :failed)
  claim result.missing == @offer.backers.count(id => not @reports.has(id))

  var tally = Tally { worked: 0, failed: 0, not_reached: 0, missing: 0 }
  for id in @offer.backers {
    match @verdict_of(id) {
      some(:worked) => tally.worked += 1
      some(:failed) => tally.failed += 1
      some(:not_reached) => tally.not_reached += 1
      none => tally.missing += 1
    }
  }

  tally
}

// Whether its present riders could still solve the problem, with any former ones who said that it
// worked.
pub fn Remedy.can_pass(self, riders: Riders) -> Bool {
  claim result == is_within_reach(self, riders)

  at_best = @offer.backers.count(id => riders.has(id) or @verdict_of(id) == :worked)
  at_best >= @tally().needed()
}
