// What every list shows of a problem.
import ./access { Member }
import ./problem { Details, Problem }
import ./roles { Riders }

// A problem as someone read it. Its author may have reworded it since, so the page sends this back
// in place of an id, and nobody backs words that they haven't seen.
pub data Subject { id: Text, details: Details }

pub data Summary {
  subject: Subject,
  posted_at: Moment,
  backers: Int,
  setbacks: Int,
  is_backed_by_me: Bool,
  may_change_backing: Bool,
  my_backing_changes: Int,
  take_ups: Int,
}

pub fn Subject.new(id: Str, problem: Problem) -> Subject {
  Subject { id, details: problem.details }
}

pub fn Summary.new(viewer: Member, riders: Riders, id: Str, problem: Problem) -> Summary {
  is_backed_by_me = problem.backers.has(viewer.id)
  Summary {
    subject: Subject(id, problem),
    posted_at: problem.posted_at,
    backers: problem.backer_count(riders),
    setbacks: problem.setbacks.size,
    is_backed_by_me,
    may_change_backing: problem.is_open_to_backing() and (is_backed_by_me or viewer.may(:vote)),
    my_backing_changes: problem.backing_changes_by(viewer.id),
    take_ups: problem.take_ups,
  }
}
