// The mail that tells those who asked for a remedy that it has gone, and that they can back the
// problem. Their requests don't become backing by themselves.
import json { Json }
import server/backend { Tx }
import server/jobs
import ./problem { Problem }
import ./remedy { Remedy }
import ./rider_mail
import ./roles { Riders }

// `setbacks` is how many the problem had once this remedy had ended.
data Notice { problem_id: Text, setbacks: Int, rider_id: Text }

Notice is Json { is_saved = true }

Notice is rider_mail.Letter {
  subject = "يمكنك الآن دعم هذه المشكلة. You can back this problem now"

  arabic =
    "الحل الذي طلبته لهذه المشكلة فشل أو سُحب. يمكنك الآن دعم المشكلة، ليكون لك رأي في حلّها التالي."

  english = "The remedy that you asked for has failed or been withdrawn. You can back this problem now, and have a say in its next remedy."

  fn addressed(self) -> (Str, Str) { (@problem_id, @rider_id) }

  // Whether no other remedy has been offered since, and they don't back the problem yet.
  fn is_wanted(self, problem: Problem, _: Riders) -> Bool {
    problem.setbacks.size == @setbacks
      and problem.is_open_to_backing()
      and not problem.backers.has(@rider_id)
  }
}

data Notices {}

Notices is jobs.Queue {
  name = "invitations_to_back"  // Mail that's already queued is saved under this.
  Value = Notice
}

// Call this in the change that ends the remedy, so that a crash can't lose the mail. `ended` is the
// remedy as it was, with its requests, and `problem` is back in the queue.
pub fn tell_requesters(
  edit tx: Tx,
  problem_id: Str,
  problem: Problem,
  ended: Remedy,
  riders: Riders,
) {
  for rider_id, need in ended.needs {
    request = need.request else continue
    still_has_the_fault = request.is_open() or request.answer == :failed
    if still_has_the_fault and riders.has(rider_id) and not problem.backers.has(rider_id) {
      notice = Notice { problem_id, setbacks: problem.setbacks.size, rider_id }
      Notices {}.add(edit tx, problem_id, notice)
    }
  }
}

pub fn send_all() { rider_mail.run(Notices {}) }
