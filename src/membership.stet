// Leaving a club, being removed from it, and becoming its host. Whoever goes loses any request to
// take over, but leaves their other rows, so that conversations stay whole and a pass stays used.
import calls
import server/backend { Tx, User }
import ./access
import ./records { Club }
import ./shown_names
import ./state { State }

export mutation leave(user: User, edit db: State, club_id: Text) {
  take_out(edit db, club_id, access.club(db, user, club_id), user.id)
}

// This replaces the invitation link too, even if the reader has just left, or they could come
// straight back in.
export mutation remove(user: User, edit db: State, edit tx: Tx, club_id: Text, reader_id: Text) {
  // Nothing that the reader does can stop the host from shutting them out.
  claim succeeds
    == ((old db).clubs.get(club_id)?.host_id == user.id
      and (old db).memberships.has((club_id, user.id))
      and reader_id != user.id)
  claim if succeeds { not db.memberships.has((club_id, reader_id)) }

  club = access.hosted_club(db, user, club_id)
  take_out(edit db, club_id, club, reader_id)
  db.clubs.put(club_id, Club { ..club, invitation_code: tx.new_id() })
}

export mutation make_host(user: User, edit db: State, edit tx: Tx, club_id: Text, reader_id: Text) {
  install_host(edit db, tx, club_id, access.hosted_club(db, user, club_id), reader_id)
}

// A handover and a takeover both end here.
pub fn install_host(edit db: State, tx: Tx, club_id: Str, club: Club, reader_id: Str) {
  if not db.memberships.has((club_id, reader_id)) {
    fail calls.not_found("They aren't in the club.")
  }

  if tx.members.get(reader_id)?.disabled == true {
    fail calls.invalid("Their account is disabled, so they couldn't run the club.")
  }

  if reader_id != club.host_id { _ = db.takeover_requests.remove_range(:under(club_id)) }
  db.clubs.put(club_id, Club { ..club, host_id: reader_id })
}

fn take_out(edit db: State, club_id: Str, club: Club, reader_id: Str) {
  if reader_id == club.host_id {
    fail calls.invalid("A club needs a host. Make someone else the host before you leave.")
  }

  if db.memberships.has((club_id, reader_id)) {
    shown_names.save_parting_name(edit db, club_id, reader_id)
  }

  db.memberships.remove((club_id, reader_id))
  db.takeover_requests.remove((club_id, reader_id))
}
