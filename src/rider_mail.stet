// Lays out and sends each mail about a remedy. offer_mail.stet, reminders.stet and
// setback_mail.stet have what differs: the words, and when the mail is still wanted.
import error
import smtp
import server/jobs
import server/mail
import server/rules
import ./mail_settings
import ./mail_settings { Mailer }
import ./problem { Problem }
import ./roles
import ./roles { Riders }
import ./state { State, database }

// What a queue holds for one mail. The server doesn't know which language someone reads, so each
// has both.
pub trait Letter {
  const subject: Literal
  const arabic: Literal
  const english: Literal

  // The ids of its problem and its rider.
  addressed(self) -> (Str, Str)

  // This is asked at each try, which may be weeks after the mail was queued.
  is_wanted(self, problem: Problem, riders: Riders) -> Bool
}

// No mail is given up, since a relay words a sending limit or a full mailbox just as it does an
// unknown address.
const retrying = jobs.Options {
  waits: jobs.doubling(10s, 1h),
  give_up: :not_ever,
  max_concurrent: 8,
}

// Runs a queue of such mail until the server stops.
pub fn run<Q: jobs.Queue of Letter>(queue: Q) {
  // `account_mail` logs what's wrong with the settings.
  (mailer, site_url) = (mail_settings.mailer(), mail_settings.site_url()) catch _ { return }

  // An earlier release may have given up mail that's still wanted.
  database.change(rules.no_caller(), (_, tx) => queue.retry_all_now(edit tx))

  // With `:one_peer`, some answers to one address would pause the whole queue.
  queue.run_calls(database, :exact, job => send(mailer, site_url, job), options: retrying)
}

// This is none once the mail is no longer wanted.
fn text_of<L: Letter>(letter: L, db: State, site_url: Href) -> Text? {
  (problem_id, _) = letter.addressed()
  (title, is_wanted) = try db.problems.read(problem_id, problem => {
    (Text(problem.details.title), letter.is_wanted(problem, db.riders))
  })

  if not is_wanted { return none }
  link: Href = "{site_url}/problems/{problem_id}"
  """
    {title}

    {L.arabic}

    {L.english}

    {link}

    """
}

// If this fails, it's called again later. A former rider gets no mail.
fn send<L: Letter>(mailer: Mailer, site_url: Href, job: jobs.Job<L>) {
  (_, rider_id) = job.value.addressed()
  text = text_of(job.value, database.state(), site_url) else return
  if not roles.is_rider(database.members(), rider_id) { return }

  email = database.members().get(rider_id)?.name else return
  address =
    smtp.Address.parse_international(email) else fail jobs.give_up(error.other("bad address"))
  message = smtp.Mail {
    sender: smtp.Mailbox { name: "", address: mailer.sender },
    to: [smtp.Mailbox { name: "", address }],
    subject: L.subject,
    text,
  }

  jobs.require_sent(mail.try_send_smtp(mailer.relay, job.idempotency_key, message))
}
