// The mail that tells a problem's backers that a remedy is waiting for their verdict.
import json { Json }
import server/backend { Tx }
import server/jobs
import ./mail_settings { Mailer }
import ./rider_mail
import ./state { database }

data Notice { problem_id: Text, remedy_number: Int, rider_id: Text }

Notice is Json { is_saved = true }

data Notices {}

Notices is jobs.Queue {
  name = "remedy_notices"
  Value = Notice
}

// Call this in the change that offers the remedy, so that a crash can't lose the mail.
pub fn tell_backers(edit tx: Tx, problem_id: Str, remedy_number: Int, list: Set<Text>) {
  for rider_id in list {
    Notices {}.add(edit tx, problem_id, Notice { problem_id, remedy_number, rider_id })
  }
}

pub fn send_all() { rider_mail.run(Notices {}, send) }

// If this fails, it's called again later, by when the verdict may no longer be needed.
fn send(mailer: Mailer, site_url: Href, job: jobs.Job<Notice>) {
  Notice { problem_id, remedy_number, rider_id } = job.value
  problem = database.state().problems.get(problem_id) else return
  :on_trial(remedy) = problem.stage else return
  if problem.remedy_number() != remedy_number or remedy.reports.has(rider_id) { return }

  text = letter(problem.details.title, "{site_url}/problems/{problem_id}")
  rider_mail.send(mailer, rider_id, job.idempotency_key, "هل نجح الحل؟ Did the remedy work?", text)
}

// The server doesn't know which language someone reads, so this has both.
fn letter(title: Str, link: Href) -> Text {
  """
    {title}

    قدّمت الورشة حلاً لهذه المشكلة التي تدعمها. أخبرنا هل نجح، أم فشل، أم لم يصلك بعد.

    The workshop has offered a remedy for this problem, which you back. Tell us whether it worked, failed or hasn't reached you yet.

    {link}

    """
}
