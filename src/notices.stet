// The email that tells a donor their report is ready. It has no names or figures, but whoever has
// the address can sign in and read the report, even if staff mistyped it.
import error
import smtp
import server/backend { Tx }
import server/jobs
import server/mail
import ./mail_settings { Mailer }
import ./state { database }

// Each job is an address.
data Notices {}
Notices is jobs.Queue { name = "report_notices" }

// Call this in the change that releases the report, so that both are saved or neither is.
pub fn add(edit tx: Tx, address: Str) { Notices {}.add(edit tx, "donors", Text(address)) }

// Sends the notices until the server stops. `account_mail` logs what's wrong with the settings.
pub fn send_all() {
  (mailer, site_url) = (mail_settings.mailer(), mail_settings.site_url()) catch _ { return }
  Notices {}.run_calls(database, :one_peer, job => send(mailer, site_url, job))
}

fn send(mailer: Mailer, site_url: Href, job: jobs.Job<Text>) {
  address = smtp.Address.parse(job.value) else fail jobs.give_up(error.other("bad address"))
  link: Href = "{site_url}/reports"
  message = smtp.Mail {
    sender: smtp.Mailbox { name: "", address: mailer.sender },
    to: [smtp.Mailbox { name: "", address }],
    subject: "Your new report is ready",
    text: "Thank you for giving. You can read what your money did at\n\n{link}\n\nSign in there with this email address, or create an account with it if you have none.\n",
  }

  with mail.Transport = mailer.relay {
    jobs.require_sent(mail.try_send(job.idempotency_key, message))
  }
}
