// The order in which the workshop takes up problems.
import calls
import ./problem { Problem }
import ./promises { support_for }
import ./roles { Riders }

pub data Entry { id: Text, problem: Problem }

// A problem in the queue, and how many riders back it.
pub data Queued { id: Text, problem: Problem, backers: Int }

// The most backed come first. Ids sort by age, so of those that are level, the oldest does.
pub fn in_order(entries: [Entry], riders: Riders) -> List<Queued> {
  claim is_permutation(
    result,
    entries.filter(entry => entry.problem.stage is :queued).map(entry => Queued(entry, riders)),
  )
  claim every queued in result {
    any entry in entries {
      entry.id == queued.id
        and entry.problem.stage is :queued
        and support_for(entry.problem, riders) == queued.backers
    }
  }

  claim every entry in entries {
    if entry.problem.stage is :queued {
      any queued in result {
        queued.id == entry.id and queued.backers == support_for(entry.problem, riders)
      }
    }
  }

  claim every i in 1..result.size { result[i - 1].backers >= result[i].backers }
  claim every i in 1..result.size {
    if result[i - 1].backers == result[i].backers { result[i - 1].id <= result[i].id }
  }

  var queued = List<Queued>()
  for entry in entries {
    if entry.problem.stage is :queued { queued.push(Queued(entry, riders)) }
  }

  queued.sort_by(entry => (-entry.backers, entry.id[..]))
  queued
}

fn Queued.new(entry: Entry, riders: Riders) -> Queued {
  Queued { id: entry.id, problem: entry.problem, backers: entry.problem.backer_count(riders) }
}

// The first problem's place is 1.
pub fn place_of(entries: [Entry], riders: Riders, id: Str) -> Int {
  (in_order(entries, riders).find_where(entry => entry.id == id) else panic("it isn't queued")) + 1
}

// The problem that this mechanic is working on. They have one at a time, or they could work down
// the queue to a favorite and put the others back.
fn on_bench_of(entries: [Entry], mechanic_id: Str) -> Entry? {
  entries.first_where(
    entry => entry.problem.stage is :on_bench(bench) and bench.mechanic_id == mechanic_id
  )
}

// The id of the one problem that this mechanic could take up now, if there is one.
pub fn next_for(entries: [Entry], riders: Riders, mechanic_id: Str) -> Text? {
  if on_bench_of(entries, mechanic_id) is not none { return none }
  in_order(entries, riders).first_where(entry => entry.backers > 0)?.id
}

pub fn check_may_take(entries: [Entry], riders: Riders, id: Str, backers: Int, mechanic_id: Str) {
  proved require any entry in entries {
    entry.id == id
      and entry.problem.stage is :queued
      and support_for(entry.problem, riders) == backers
  }

  proved require every entry in entries {
    if entry.id == id { support_for(entry.problem, riders) == backers }
  }

  claim succeeds == every other in entries {
    match other.problem.stage {
      :queued => support_for(other.problem, riders) < backers
        or (support_for(other.problem, riders) == backers and id <= other.id)
      :on_bench(bench) => bench.mechanic_id != mechanic_id
      :on_trial(_) | :solved(_) => true
    }
  }

  if on_bench_of(entries, mechanic_id) is not none {
    fail calls.invalid(
      "You already have a problem on your bench. Offer its remedy or put it back first."
    )
  }

  queued = in_order(entries, riders)
  if queued.any(entry => entry.backers > backers) {
    fail calls.invalid("Another problem has more backers, so it goes first.")
  }

  if queued.first()?.id != id {
    fail calls.invalid(
      "Another problem has as many backers and has waited longer, so it goes first."
    )
  }
}
