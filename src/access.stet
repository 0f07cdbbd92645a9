// Who may see and do what. Queries and mutations get their rows from these functions, and don't
// test the user themselves.
import calls
import server/backend { User }
import ./records { Book, Club }
import ./state { State }

// ## Clubs

pub fn own_club_ids(db: State, user: User) -> List<Text> {
  db.memberships.all_with_key(it => it.reader, user.id).keys().map(((club_id, _)) => club_id)
}

// A stranger gets the same answer whether or not the club exists.
pub fn club(db: State, user: User, id: Str) -> Club {
  claim succeeds == (db.clubs.has(id) and db.memberships.has((id, user.id)))

  if db.clubs.get(id) is some(found) and db.memberships.has((id, user.id)) { return found }
  fail calls.not_found("That isn't one of your clubs.")
}

pub fn is_host(db: State, user: User, club_id: Str) -> Bool {
  db.clubs.get(club_id)?.host_id == user.id
}

pub fn hosted_club(db: State, user: User, id: Str) -> Club {
  found = club(db, user, id)
  if not is_host(db, user, id) { fail calls.forbidden("Only the club's host can do that.") }
  found
}

// Returns the club that an invitation is for, with its id.
pub fn inviting_club(db: State, code: Str) -> (Text, Club) {
  db.clubs.find(it => it.invitation_code, code)
    else fail calls.not_found("That invitation doesn't work. Ask the host for a new link.")
}

// ## Books

// Returns a club's books with their ids, the newest first.
pub fn books_of(db: State, user: User, club_id: Str) -> List<(Text, Book)> {
  _ = club(db, user, club_id)
  db.books.all_with_key(it => it.club, club_id).reversed().to_list()
}

pub fn book(db: State, user: User, id: Str) -> Book {
  claim succeeds
    == (db.books.get(id) is some(saved) and db.memberships.has((saved.club_id, user.id)))

  if db.books.get(id) is some(found) and db.memberships.has((found.club_id, user.id)) {
    return found
  }

  fail calls.not_found("That book isn't in any of your clubs.")
}

pub fn hosted_book(db: State, user: User, id: Str) -> Book {
  found = book(db, user, id)
  _ = hosted_club(db, user, found.club_id)
  found
}
