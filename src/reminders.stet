// The mail that asks a rider, seven days after they were marked as fitted, how the remedy went.
import json { Json }
import server/jobs
import server/saved_state { Tx }
import ./mail_settings { Mailer }
import ./rider_mail
import ./state { State, database }

data Reminder { problem_id: Text, rider_id: Text, marked_at: Moment }

Reminder is Json { is_saved = true }

data Reminders {}

Reminders is jobs.Queue {
  name = "reminders"
  Value = Reminder
}

// Whether that same mark still stands, on a row that's still in Follow up.
fn Reminder.is_wanted(self, db: State) -> Bool {
  db.problems.read(@problem_id, problem => {
    problem.mark_of(@rider_id)?.at == @marked_at and problem.awaits(db.riders, @rider_id)
  }) == true
}

// Queues each reminder as its time comes, until the server stops.
pub fn queue_all() {
  jobs.when_due(database, db => db.reminders.times(it => it.due), queue)
}

fn queue(edit db: State, edit tx: Tx, key: (Text, Text)) {
  marked_at = db.reminders.get(key) else panic("a row that's due is there")
  db.reminders.remove(key)
  reminder = Reminder { problem_id: key.0, rider_id: key.1, marked_at }
  if reminder.is_wanted(db) { Reminders {}.add(edit tx, reminder.problem_id, reminder) }
}

pub fn send_all() { rider_mail.run(Reminders {}, send) }

// If this fails, it's called again later, by when they may have answered.
fn send(mailer: Mailer, site_url: Href, job: jobs.Job<Reminder>) {
  Reminder { problem_id, rider_id, .. } = job.value
  if not job.value.is_wanted(database.state()) { return }
  problem = database.state().problems.get(problem_id) else return

  subject = "تذكير: هل نجح الحل؟ A reminder: did the remedy work?"
  text = letter(problem.details.title, "{site_url}/problems/{problem_id}")
  rider_mail.send(mailer, rider_id, job.idempotency_key, subject, text)
}

fn letter(title: Str, link: Href) -> Text {
  """
    {title}

    تقول الورشة إنها ركّبت لك حل هذه المشكلة. أخبرنا هل نجح، أم فشل، أم لم يصلك بعد.

    The workshop says that it has fitted this problem's remedy for you. Tell us whether it worked, failed or hasn't reached you yet.

    {link}

    """
}
