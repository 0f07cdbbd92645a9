// Sends a reader an email about one of their clubs.
import error
import smtp
import zone
import server/jobs
import server/mail
import ./mail_settings
import ./state { database }

// Call this in a job, which is tried again if it fails.
pub fn send(email: Str, subject: Str, text: Str) {
  address =
    smtp.Address.parse_international(email) else fail jobs.give_up(error.other("bad address"))
  mailer = mail_settings.mailer()
  message = smtp.Mail {
    sender: smtp.Mailbox { name: "The Book Club Line", address: mailer.sender },
    to: [smtp.Mailbox { name: "", address }],
    subject,
    text,
  }

  with mail.Transport = mailer.relay { jobs.require_sent(mail.try_send("", message)) }
}

// Ends the text with links to the book and to the club's switch. It sends nothing to someone who
// has left the club, has turned its mail off or is disabled.
pub fn send_about_book(club_id: Str, book_id: Str, reader_id: Str, subject: Str, text: Str) {
  membership = database.state().memberships.get((club_id, reader_id)) else return
  account = database.members().get(reader_id) else return
  if not membership.wants_mail or account.disabled { return }

  site_url = mail_settings.site_url()
  book_link: Href = "{site_url}/books/{book_id}"
  club_link: Href = "{site_url}/clubs/{club_id}"
  whole_text: Text = """
    {text}
    {book_link}

    You can turn these emails off on your club's page.
    {club_link}
    """

  send(account.name, subject, whole_text)
}

// The server isn't told a reader's time zone.
pub fn time_text(time: Moment) -> Text { zone.format("%A, %B %-d, %Y at %H:%M UTC", time) }
