// The server's routes.
import server/backend
import server/http
import ./account
import ./account_mail
import ./activity
import ./bookmarks
import ./books
import ./chapters
import ./clubs
import ./comments
import ./invitations
import ./line
import ./line_mail
import ./membership
import ./passes
import ./people
import ./reset
import ./schedule_mail
import ./schedules
import ./state { database }
import ./takeover_mail
import ./takeovers
import ./unread

// To keep one user from filling the server, add `calls_per_tenant` (`stet doc OVERLOAD`).
pub fn config() -> http.Config {
  http.Config {
    logged_params: ["id"],  // The log shows each mutation's id, so it mustn't be a secret.
  }
}

// A file's add_routes serves its queries and mutations.
pub fn add(edit router: backend.Router) {
  account.add_routes(edit router)
  activity.add_routes(edit router)
  bookmarks.add_routes(edit router)
  books.add_routes(edit router)
  chapters.add_routes(edit router)
  clubs.add_routes(edit router)
  comments.add_routes(edit router)
  invitations.add_routes(edit router)
  line.add_routes(edit router)
  line_mail.add_routes(edit router)
  membership.add_routes(edit router)
  passes.add_routes(edit router)
  people.add_routes(edit router)
  reset.add_routes(edit router)
  schedules.add_routes(edit router)
  takeovers.add_routes(edit router)
  unread.add_routes(edit router)
  backend.add_sign_out(edit router, database)
  router.background(() => account_mail.send_codes(database))
  router.background(() => account_mail.send_links(database))
  router.background(() => line_mail.send_notices())
  router.background(() => schedule_mail.ring_alarms())
  router.background(() => schedule_mail.send_reminders())
  router.background(() => schedule_mail.send_due_notices())
  router.background(() => takeover_mail.send_notices())
}

// Says who sent each request.
pub fn identify(request: backend.Credentials) -> backend.Identity {
  backend.identify(request, database.members())
}
