// Starting a club, and what its readers see of it.
import calls { Edit }
import server/backend { Tx, User }
import ./access
import ./books { BookView }
import ./quota
import ./records { Club, Membership }
import ./shown_names
import ./state { State }

pub type ClubName = records.ClubName

pub data Member { key id: Text, name: Text, is_host: Bool, is_you: Bool, joined_at: Moment }

// `books` has the newest first, and `invitation_code` is none for all but the host.
pub data ClubView {
  key id: Text,
  name: ClubName,
  members: List<Member>,
  books: List<BookView>,
  is_host: Bool,
  wants_mail: Bool,
  invitation_code: Text?,
}

export query mine(user: User, db: State) -> List<ClubView> {
  access.own_club_ids(db, user).map(id => view_of(db, user, id))
}

export query one(user: User, db: State, id: Text) -> ClubView { view_of(db, user, id) }

fn view_of(db: State, user: User, id: Str) -> ClubView {
  // Only its readers are shown a club, and only its host is shown the link.
  claim if succeeds { db.memberships.has((id, user.id)) }
  claim if succeeds and result.invitation_code is not none { db.clubs.get(id)?.host_id == user.id }

  club = access.club(db, user, id)
  is_host = access.is_host(db, user, id)
  members = db.memberships.all().under(id).map(row => {
    (_, reader_id) = row.key()
    Member {
      id: reader_id,
      name: shown_names.of(db, id, reader_id),
      is_host: reader_id == club.host_id,
      is_you: reader_id == user.id,
      joined_at: row.value().joined_at,
    }
  })

  ClubView {
    id,
    name: club.name,
    members: members.sorted_by(member => member.joined_at),
    books: access.books_of(db, user, id)
      .map(((book_id, book)) => books.view_of(db, user, book_id, book)),
    is_host,
    wants_mail: db.memberships.get((id, user.id))?.wants_mail == true,
    invitation_code: if is_host { club.invitation_code } else { none },
  }
}

export mutation start(user: User, edit db: State, edit tx: Tx, name: ClubName) -> Text {
  quota.spend(edit db, user, tx.now)
  id = tx.new_id()
  db.clubs.insert(id, Club { name, host_id: user.id, invitation_code: tx.new_id() })
  db.memberships.insert((id, user.id), Membership { joined_at: tx.now })
  shown_names.name_on_joining(edit db, id, user.id)
  id
}

export mutation rename(user: User, edit db: State, id: Text, name: Edit<ClubName>) -> ClubName {
  var club = access.hosted_club(db, user, id)
  club.name = name.over(club.name)
  db.clubs.put(id, club)
  club.name
}

// This is for a club that was started by mistake. Once it has a book, it holds other people's
// words.
export mutation delete(user: User, edit db: State, id: Text) {
  _ = access.hosted_club(db, user, id)
  if db.books.count_by(it => it.club, id) > 0 {
    fail calls.invalid("A club that has books can't be deleted.")
  }

  db.clubs.remove(id)
  _ = db.memberships.remove_range(:under(id))
  _ = db.takeover_requests.remove_range(:under(id))
  _ = db.shown_names.remove_range(:under(id))
  _ = db.parting_names.remove_range(:under(id))
}
