// The order in which the workshop takes up problems.
import ./problem { Problem }

pub data Entry { id: Text, problem: Problem }

// The most backed come first. Ids sort by age, so of those that are level, the oldest does.
pub fn in_order(entries: [Entry]) -> List<Entry> {
  claim is_permutation(result, entries.filter(entry => entry.problem.stage is :queued))
  claim every i in 1..result.size {
    result[i - 1].problem.backers.size >= result[i].problem.backers.size
  }

  var queued = entries.filter(entry => entry.problem.stage is :queued)
  queued.sort_by(entry => (-entry.problem.backers.size, entry.id[..]))
  queued
}
