// The mail that asks a rider, seven days after they were marked as fitted, how the remedy went.
import json { Json }
import server/jobs
import server/saved_state { Tx }
import ./problem { Problem }
import ./rider_mail
import ./roles { Riders }
import ./state { State, database }

data Reminder { problem_id: Text, rider_id: Text, marked_at: Moment }

Reminder is Json { is_saved = true }

Reminder is rider_mail.Letter {
  subject = "تذكير: هل نجح الحل؟ A reminder: did the remedy work?"
  arabic = "تقول الورشة إنها ركّبت لك حل هذه المشكلة. أخبرنا هل نجح، أم فشل، أم لم يصلك بعد."
  english = "The workshop says that it has fitted this problem's remedy for you. Tell us whether it worked, failed or hasn't reached you yet."

  fn addressed(self) -> (Str, Str) { (@problem_id, @rider_id) }

  // Whether that same mark still stands, on a row that's still in Follow up.
  fn is_wanted(self, problem: Problem, riders: Riders) -> Bool {
    problem.mark_of(@rider_id)?.at == @marked_at and problem.awaits(riders, @rider_id)
  }
}

data Reminders {}

Reminders is jobs.Queue {
  name = "reminders"
  Value = Reminder
}

// Queues each reminder as its time comes, until the server stops.
pub fn queue_all() {
  jobs.when_due(database, db => db.reminders.times(it => it.due), queue)
}

fn queue(edit db: State, edit tx: Tx, key: (Text, Text)) {
  marked_at = db.reminders.get(key) else panic("a row that's due is there")
  db.reminders.remove(key)
  reminder = Reminder { problem_id: key.0, rider_id: key.1, marked_at }
  is_wanted = db.problems.read(key.0, problem => reminder.is_wanted(problem, db.riders)) == true
  if is_wanted { Reminders {}.add(edit tx, reminder.problem_id, reminder) }
}

pub fn send_all() { rider_mail.run(Reminders {}) }
