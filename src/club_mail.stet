// Sends a reader an email about one of their clubs.
import error
import smtp
import server/jobs
import server/mail
import ./mail_settings

// Call this in a job, which is tried again if it fails.
pub fn send(email: Str, subject: Str, text: Str) {
  address =
    smtp.Address.parse_international(email) else fail jobs.give_up(error.other("bad address"))
  mailer = mail_settings.mailer()
  message = smtp.Mail {
    sender: smtp.Mailbox { name: "The Book Club Line", address: mailer.sender },
    to: [smtp.Mailbox { name: "", address }],
    subject,
    text,
  }

  with mail.Transport = mailer.relay { jobs.require_sent(mail.try_send("", message)) }
}
