// The mail that tells a problem's backers that a remedy is waiting for their verdict.
import json { Json }
import server/backend { Tx }
import server/jobs
import ./problem { Problem }
import ./rider_mail
import ./roles { Riders }

data Notice { problem_id: Text, remedy_number: Int, rider_id: Text }

Notice is Json { is_saved = true }

Notice is rider_mail.Letter {
  subject = "هل نجح الحل؟ Did the remedy work?"
  arabic = "قدّمت الورشة حلاً لهذه المشكلة التي تدعمها. أخبرنا هل نجح، أم فشل، أم لم يصلك بعد."
  english = "The workshop has offered a remedy for this problem, which you back. Tell us whether it worked, failed or hasn't reached you yet."

  fn addressed(self) -> (Str, Str) { (@problem_id, @rider_id) }

  // Whether that remedy is still on trial, and they've said nothing of it.
  fn is_wanted(self, problem: Problem, _: Riders) -> Bool {
    problem.stage is :on_trial(remedy)
      and problem.remedy_number() == @remedy_number
      and not remedy.reports.has(@rider_id)
  }
}

data Notices {}

Notices is jobs.Queue {
  name = "remedy_notices"
  Value = Notice
}

// Call this in the change that offers the remedy, so that a crash can't lose the mail.
pub fn tell_backers(edit tx: Tx, problem_id: Str, remedy_number: Int, list: Set<Text>) {
  for rider_id in list {
    Notices {}.add(edit tx, problem_id, Notice { problem_id, remedy_number, rider_id })
  }
}

pub fn send_all() { rider_mail.run(Notices {}) }
