// Sends a rider one mail about a remedy. A former rider gets none.
import error
import smtp
import server/jobs
import server/mail
import ./mail_settings { Mailer }
import ./roles
import ./state { database }

// Call this in a job's handler, with the job's idempotency key.
pub fn send(mailer: Mailer, rider_id: Str, key: Str, subject: Str, text: Str) {
  if not roles.is_rider(database.members(), rider_id) { return }

  email = database.members().get(rider_id)?.name else return
  address =
    smtp.Address.parse_international(email) else fail jobs.give_up(error.other("bad address"))
  message = smtp.Mail {
    sender: smtp.Mailbox { name: "", address: mailer.sender },
    to: [smtp.Mailbox { name: "", address }],
    subject,
    text,
  }

  jobs.require_sent(mail.try_send_smtp(mailer.relay, key, message))
}
