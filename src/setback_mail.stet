// The mail that tells those who asked for a remedy that it has gone, and that they can back the
// problem. Their requests don't become backing by themselves.
import json { Json }
import server/backend { Tx }
import server/jobs
import ./mail_settings { Mailer }
import ./problem { Problem }
import ./remedy { Remedy }
import ./rider_mail
import ./roles { Riders }
import ./state { database }

// `setbacks` is how many the problem had once this remedy had ended.
data Invitation { problem_id: Text, setbacks: Int, rider_id: Text }

Invitation is Json { is_saved = true }

data Invitations {}

Invitations is jobs.Queue {
  name = "invitations_to_back"
  Value = Invitation
}

// Call this in the change that ends the remedy, so that a crash can't lose the mail. `ended` is the
// remedy as it was, with its requests, and `problem` is back in the queue.
pub fn tell_requesters(
  edit tx: Tx,
  problem_id: Str,
  problem: Problem,
  ended: Remedy,
  riders: Riders,
) {
  for rider_id, need in ended.needs {
    request = need.request else continue
    still_has_the_fault = request.is_open() or request.answer == :failed
    if still_has_the_fault and riders.has(rider_id) and not problem.backers.has(rider_id) {
      invitation = Invitation { problem_id, setbacks: problem.setbacks.size, rider_id }
      Invitations {}.add(edit tx, problem_id, invitation)
    }
  }
}

pub fn send_all() { rider_mail.run(Invitations {}, send) }

// If this fails, it's called again later, by when they may back it, or it may have another remedy.
fn send(mailer: Mailer, site_url: Href, job: jobs.Job<Invitation>) {
  Invitation { problem_id, setbacks, rider_id } = job.value
  problem = database.state().problems.get(problem_id) else return
  if problem.setbacks.size != setbacks or not problem.is_open_to_backing() { return }
  if problem.backers.has(rider_id) { return }

  subject = "يمكنك الآن دعم هذه المشكلة. You can back this problem now"
  text = letter(problem.details.title, "{site_url}/problems/{problem_id}")
  rider_mail.send(mailer, rider_id, job.idempotency_key, subject, text)
}

fn letter(title: Str, link: Href) -> Text {
  """
    {title}

    الحل الذي طلبته لهذه المشكلة فشل أو سُحب. يمكنك الآن دعم المشكلة، ليكون لك رأي في حلّها التالي.

    The remedy that you asked for has failed or been withdrawn. You can back this problem now, and have a say in its next remedy.

    {link}

    """
}
