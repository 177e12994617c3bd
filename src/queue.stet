// The order in which the workshop takes up problems.
import calls
import ./problem { Problem }

pub data Entry { id: Text, problem: Problem }

// The most backed come first. Ids sort by age, so of those that are level, the oldest does.
pub fn in_order(entries: [Entry]) -> List<Entry> {
  claim is_permutation(result, entries.filter(entry => entry.problem.stage is :queued))
  claim every i in 1..result.size {
    result[i - 1].problem.backers.size >= result[i].problem.backers.size
  }

  claim every i in 1..result.size {
    if result[i - 1].problem.backers.size == result[i].problem.backers.size {
      result[i - 1].id <= result[i].id
    }
  }

  var queued = entries.filter(entry => entry.problem.stage is :queued)
  queued.sort_by(entry => (-entry.problem.backers.size, entry.id[..]))
  queued
}

// The first problem's place is 1.
pub fn place_of(entries: [Entry], id: Str) -> Int {
  (in_order(entries).find_where(entry => entry.id == id) else panic("it isn't queued")) + 1
}

// The problem that this mechanic is working on. They have one at a time, or they could work down
// the queue to a favorite and put the others back.
fn on_bench_of(entries: [Entry], mechanic_id: Str) -> Entry? {
  entries.first_where(
    entry => entry.problem.stage is :on_bench(bench) and bench.mechanic_id == mechanic_id
  )
}

// The id of the one problem that this mechanic could take up now, if there is one.
pub fn next_for(entries: [Entry], mechanic_id: Str) -> Text? {
  if on_bench_of(entries, mechanic_id) is not none { return none }
  in_order(entries).first_where(entry => not entry.problem.backers.is_empty())?.id
}

pub fn check_may_take(entries: [Entry], id: Str, backers: Int, mechanic_id: Str) {
  proved require any entry in entries {
    entry.id == id and entry.problem.stage is :queued and entry.problem.backers.size == backers
  }

  proved require every entry in entries {
    if entry.id == id { entry.problem.backers.size == backers }
  }

  claim succeeds == every other in entries {
    match other.problem.stage {
      :queued => other.problem.backers.size < backers
        or (other.problem.backers.size == backers and id <= other.id)
      :on_bench(bench) => bench.mechanic_id != mechanic_id
      :on_trial(_) | :solved(_) => true
    }
  }

  if on_bench_of(entries, mechanic_id) is not none {
    fail calls.invalid(
      "You already have a problem on your bench. Offer its remedy or put it back first."
    )
  }

  if entries.any(entry => entry.problem.stage is :queued and entry.problem.backers.size > backers) {
    fail calls.invalid("Another problem has more backers, so it goes first.")
  }

  if in_order(entries).first()?.id != id {
    fail calls.invalid(
      "Another problem has as many backers and has waited longer, so it goes first."
    )
  }
}
