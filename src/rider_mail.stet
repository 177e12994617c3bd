// Sends a rider one mail about a remedy. A former rider gets none.
import error
import smtp
import server/jobs
import server/mail
import server/rules
import ./mail_settings
import ./mail_settings { Mailer }
import ./roles
import ./state { database }

// No mail is given up, since a relay words a sending limit or a full mailbox just as it does an
// unknown address.
const retrying = jobs.Options {
  waits: jobs.doubling(10s, 1h),
  give_up: :not_ever,
  max_concurrent: 8,
}

// Runs a queue of such mail until the server stops. `deliver` is called again until it returns, so
// it has to return without sending once its mail is no longer wanted.
pub fn run<Q: jobs.Queue>(
  queue: Q,
  deliver: concurrent fn(Mailer, Href, jobs.Job<Q.Value>) fails error.Error,
) {
  // `account_mail` logs what's wrong with the settings.
  (mailer, site_url) = (mail_settings.mailer(), mail_settings.site_url()) catch _ { return }

  // An earlier release may have given up mail that's still wanted.
  database.change(rules.no_caller(), (_, tx) => queue.retry_all_now(edit tx))

  // With `:one_peer`, some answers to one address would pause the whole queue.
  queue.run_calls(database, :exact, job => deliver(mailer, site_url, job), options: retrying)
}

// Call this in a job's handler, with the job's idempotency key.
pub fn send(mailer: Mailer, rider_id: Str, key: Str, subject: Str, text: Str) {
  if not roles.is_rider(database.members(), rider_id) { return }

  email = database.members().get(rider_id)?.name else return
  address =
    smtp.Address.parse_international(email) else fail jobs.give_up(error.other("bad address"))
  message = smtp.Mail {
    sender: smtp.Mailbox { name: "", address: mailer.sender },
    to: [smtp.Mailbox { name: "", address }],
    subject,
    text,
  }

  jobs.require_sent(mail.try_send_smtp(mailer.relay, key, message))
}
