// How a reader takes over from a host who has gone: they ask, wait 14 days, and then take over.
import calls
import server/backend { Now, Tx, User }
import ./access
import ./membership
import ./quota
import ./records { Club, TakeoverRequest }
import ./shown_names
import ./state { State }
import ./takeover_mail

pub const wait_length = 336h

pub fn due_at(request: TakeoverRequest) -> Moment { request.asked_at + wait_length }

pub data Request { key reader_id: Text, name: Text, is_yours: Bool, due_at: Moment, is_due: Bool }

// Returns them in the order that they fall due.
export query for_club(user: User, now: Now, db: State, club_id: Text) -> List<Request> {
  _ = access.club(db, user, club_id)
  requests = db.takeover_requests.all().under(club_id).map(row => {
    ((_, reader_id), due) = (row.key(), due_at(row.value()))
    Request {
      reader_id,
      name: shown_names.of(db, club_id, reader_id),
      is_yours: reader_id == user.id,
      due_at: due,
      is_due: now >= due,
    }
  })

  requests.sorted_by(request => request.due_at)
}

export mutation ask(user: User, edit db: State, edit tx: Tx, club_id: Text) {
  spec has_asked = (old db).takeover_requests.has((club_id, user.id))

  // Any reader but the host can ask. Asking again changes nothing, so even the limit allows it.
  claim succeeds
    == (is_other_reader(old db, club_id, user.id)
      and (has_asked or not quota.is_spent(old db, user.id, old tx.now)))
  claim if succeeds { db.takeover_requests.has((club_id, user.id)) }
  claim if has_asked {
    identical(db, old db) and takeover_mail.announce never called
  }

  claim if succeeds and not has_asked { takeover_mail.announce(_, club_id, user.id) returned _ }

  _ = access.unhosted_club(db, user, club_id)
  if db.takeover_requests.has((club_id, user.id)) { return }
  quota.spend(edit db, user, tx.now)
  db.takeover_requests.insert((club_id, user.id), TakeoverRequest { asked_at: tx.now })
  takeover_mail.announce(edit tx, club_id, user.id)
}

export mutation decline(user: User, edit db: State, club_id: Text, reader_id: Text) {
  // The host can always end a request, however long it has stood, and ends no other.
  claim succeeds
    == ((old db).clubs.get(club_id)?.host_id == user.id
      and (old db).memberships.has((club_id, user.id)))
  claim if succeeds { not db.takeover_requests.has((club_id, reader_id)) }
  claim db.takeover_requests.differs_only_at((old db).takeover_requests, (club_id, reader_id))

  _ = access.hosted_club(db, user, club_id)
  db.takeover_requests.remove((club_id, reader_id))
}

export mutation take_over(user: User, edit db: State, edit tx: Tx, club_id: Text) {
  // `State.rules` would hold if every takeover were refused.
  claim succeeds
    == (is_other_reader(old db, club_id, user.id)
      and (old db).takeover_requests.get((club_id, user.id)) is some(asked)
      and old tx.now >= asked.asked_at + 336h
      and (old tx).members.get(user.id)?.disabled != true)

  // It changes who is host, and ends the requests. Everything else stays as it was.
  claim if succeeds and (old db).clubs.get(club_id) is some(was) {
    db.clubs.get(club_id) == Club { ..was, host_id: user.id }
  }

  claim db.clubs.differs_only_at((old db).clubs, club_id)
  claim identical(db, State { ..old db, clubs: db.clubs, takeover_requests: db.takeover_requests })

  club = access.unhosted_club(db, user, club_id)
  request = db.takeover_requests.get((club_id, user.id))
    else fail calls.forbidden("You have no request to take over. If you made one, it has ended.")
  if tx.now < due_at(request) {
    fail calls.forbidden("You can take over 14 days after you asked.")
  }

  membership.install_host(edit db, tx, club_id, club, user.id)
}

spec fn is_other_reader(db: State, club_id: Str, user_id: Str) -> Bool {
  db.clubs.get(club_id) is some(club)
    and club.host_id != user_id
    and db.memberships.has((club_id, user_id))
}
