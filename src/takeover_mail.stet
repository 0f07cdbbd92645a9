// The email that tells a host that a reader has asked to take over. It can't be turned off, and
// goes to a disabled account too, since its owner could ask staff to let them back in.
import json { Json }
import server/backend { Tx }
import server/jobs
import ../share/direction { isolated }
import ./club_mail
import ./mail_settings
import ./shown_names
import ./state { database }
import ./takeovers

data Notice { club_id: Text, reader_id: Text, asked_at: Moment }
Notice is Json { is_saved = true }

data Notices {}

Notices is jobs.Queue {
  name = "takeover_notices"
  Value = Notice
}

// Call this in the change that saves the request.
pub fn announce(edit tx: Tx, club_id: Str, reader_id: Str) {
  Notices {}.add(edit tx, club_id, Notice { club_id, reader_id, asked_at: tx.now })
}

// Sends the notices until the server stops. One that fails is tried again all through the wait.
pub fn send_notices() {
  options = jobs.Options { give_up: :after(takeovers.wait_length) }
  Notices {}.run_calls(database, :one_peer, job => send(job.value), options: options)
}

// Since the notice was queued, its request may have ended. Any later one has a notice of its own.
fn send(notice: Notice) {
  Notice { club_id, reader_id, asked_at } = notice
  db = database.state()
  request = db.takeover_requests.get((club_id, reader_id)) else return
  if request.asked_at != asked_at { return }
  club = db.clubs.get(club_id) else return
  host = database.members().get(club.host_id) else return

  due = club_mail.time_text(takeovers.due_at(request))
  club_link: Href = "{mail_settings.site_url()}/clubs/{club_id}"
  text: Text = """
    {isolated(shown_names.of(db, club_id, reader_id))} has asked to take over as host of {isolated(club.name)}.
    They can do that from {due}, and you would stay as a reader.

    Until they do, you can decline on your club's page.
    {club_link}
    """

  club_mail.send(host.name, "A reader has asked to take over your club", text)
}
