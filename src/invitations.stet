// Joining a club by the link that its host hands out.
import server/backend { Tx, User }
import ./access
import ./records { Club, Membership }
import ./shown_names
import ./state { State }

// All that someone who holds the link may see before they join.
pub data Invitation { club_name: Text, host_name: Text, reader_count: Int }

export query preview(_user: User, db: State, code: Text) -> Invitation {
  (id, club) = access.inviting_club(db, code)
  Invitation {
    club_name: club.name,
    host_name: shown_names.of(db, id, club.host_id),
    reader_count: db.memberships.count_under(id),
  }
}

// Returns the club's id.
export mutation accept(user: User, edit db: State, edit tx: Tx, code: Text) -> Text {
  // It takes the club's current link, which `State.rules` can't see.
  claim every club_id: Text {
    if db.memberships.has((club_id, user.id)) and not (old db).memberships.has((club_id, user.id)) {
      db.clubs.get(club_id)?.invitation_code == code
    }
  }

  claim if succeeds { db.memberships.has((result, user.id)) }

  (id, _) = access.inviting_club(db, code)
  if not db.memberships.has((id, user.id)) {
    db.memberships.insert((id, user.id), Membership { joined_at: tx.now })
    shown_names.name_on_joining(edit db, id, user.id)
  }

  id
}

export mutation replace_link(user: User, edit db: State, edit tx: Tx, id: Text) {
  club = access.hosted_club(db, user, id)
  db.clubs.put(id, Club { ..club, invitation_code: tx.new_id() })
}
