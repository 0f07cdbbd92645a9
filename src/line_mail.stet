// The email that tells readers that the line has moved, so that they arrive together. It never
// quotes a comment.
import json { Json }
import server/backend { Tx, User }
import server/jobs
import ../share/direction { isolated }
import ./access
import ./club_mail
import ./state { database, State }

// `line` is where the line moved to. It's none in a notice that an earlier release queued.
data Notice { book_id: Text, reader_id: Text, line: Int? = none }
Notice is Json { is_saved = true }

data Notices {}

Notices is jobs.Queue {
  name = "line_notices"
  Value = Notice
}

export mutation set_wanted(user: User, edit db: State, club_id: Text, is_wanted: Bool) {
  _ = access.club(db, user, club_id)
  _ = db.memberships.update((club_id, user.id), membership => { membership.wants_mail = is_wanted })
}

// Queues a notice for everyone but the host who has just moved the line.
pub fn announce(db: State, edit tx: Tx, book_id: Str, club_id: Str, line: Int) {
  for reader_id in db.reader_ids(club_id) {
    if reader_id != tx.user_id {
      Notices {}.add(edit tx, club_id, Notice { book_id, reader_id, line })
    }
  }
}

// Sends the notices until the server stops. One that fails is tried again later.
pub fn send_notices() {
  Notices {}.run_calls(database, :one_peer, job => send(job.value))
}

// Since the notice was queued, the reader may have left or opted out, or the line may have moved
// again, which has a notice of its own.
fn send(notice: Notice) {
  book = database.state().books.get(notice.book_id) else return
  if notice.line is some(line) and line != book.line { return }

  subject: Text = "The line has moved to chapter {book.line}"
  text: Text = "Everyone's comments on {isolated(book.details.title)} are now open through chapter {book.line}."
  club_mail.send_about_book(book.club_id, notice.book_id, notice.reader_id, subject, text)
}
