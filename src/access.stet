// Who may see and do what. Queries and mutations get their rows from these functions, and don't
// test the user themselves.
import calls
import server/backend { User }
import server/private_rows
import ./records { Book, Club, Comment }
import ./state { State }

// ## Clubs

pub fn own_club_ids(db: State, user: User) -> List<Text> {
  db.memberships.all_with_key(it => it.reader, user.id).keys().map(((club_id, _)) => club_id)
}

// A stranger gets the same answer whether or not the club exists.
pub fn club(db: State, user: User, id: Str) -> Club {
  claim succeeds == (db.clubs.has(id) and db.memberships.has((id, user.id)))

  if db.clubs.get(id) is some(found) and db.memberships.has((id, user.id)) { return found }
  fail calls.not_found("That isn't one of your clubs.")
}

pub fn is_host(db: State, user: User, club_id: Str) -> Bool {
  db.clubs.get(club_id)?.host_id == user.id
}

pub fn hosted_club(db: State, user: User, id: Str) -> Club {
  found = club(db, user, id)
  if not is_host(db, user, id) { fail calls.forbidden("Only the club's host can do that.") }
  found
}

// For what any reader but the host may do.
pub fn unhosted_club(db: State, user: User, id: Str) -> Club {
  found = club(db, user, id)
  if is_host(db, user, id) { fail calls.invalid("You're already the host.") }
  found
}

// Returns the club that an invitation is for, with its id.
pub fn inviting_club(db: State, code: Str) -> (Text, Club) {
  db.clubs.find(it => it.invitation_code, code)
    else fail calls.not_found("That invitation doesn't work. Ask the host for a new link.")
}

// ## Books

// Returns a club's books with their ids, the newest first.
pub fn books_of(db: State, user: User, club_id: Str) -> List<(Text, Book)> {
  _ = club(db, user, club_id)
  db.books.all_with_key(it => it.club, club_id).reversed().to_list()
}

pub fn book(db: State, user: User, id: Str) -> Book {
  claim succeeds
    == (db.books.get(id) is some(saved) and db.memberships.has((saved.club_id, user.id)))

  if db.books.get(id) is some(found) and db.memberships.has((found.club_id, user.id)) {
    return found
  }

  fail calls.not_found("That book isn't in any of your clubs.")
}

pub fn hosted_book(db: State, user: User, id: Str) -> Book {
  found = book(db, user, id)
  _ = hosted_club(db, user, found.club_id)
  found
}

// ## Comments

pub data VisibleComment { id: Text, writer_id: Text, comment: Comment }

// Returns none for someone else's sealed comment, just as for one that doesn't exist.
pub fn visible_comment(db: State, user: User, book_id: Str, id: Str) -> VisibleComment? {
  claim (result is not none)
    == (db.comments.get((book_id, id)) is some(row)
      and row.read(private_rows.read_as(row.owner)) is some(saved)
      and db.books.get(book_id) is some(its_book)
      and db.memberships.has((its_book.club_id, user.id))
      and (row.owner == user.id or saved.chapter <= its_book.line))

  // What's handed out is the comment that's saved under this id, with its real writer.
  claim if result is some(shown) {
    db.comments.get((book_id, id)) is some(row)
      and row.read(private_rows.read_as(row.owner)) is some(saved)
      and identical(shown, VisibleComment { id, writer_id: row.owner, comment: saved })
  }

  // Nothing that someone else wrote about a chapter beyond the line is ever handed out.
  claim if result is some(shown) and shown.writer_id != user.id {
    db.books.get(book_id) is some(its_book) and shown.comment.chapter <= its_book.line
  }

  claim identical(result, seen_by(db, user.id, book_id, id))

  line = book(db, user, book_id).line catch _ { return none }
  stored = try db.comments.get((book_id, id))
  comment = try stored.read(private_rows.read_as(stored.owner))
  if comment.chapter > line and stored.owner != user.id { return none }
  VisibleComment { id, writer_id: stored.owner, comment }
}

// What `visible_comment` returns, in a form that secrecy.stet can compare between two states.
pub spec fn seen_by(db: State, user_id: Str, book_id: Str, id: Str) -> VisibleComment? {
  row = try db.comments.get((book_id, id))
  saved = try row.read(private_rows.read_as(row.owner))
  its_book = try db.books.get(book_id)
  if not db.memberships.has((its_book.club_id, user_id)) { return none }
  if row.owner == user_id or saved.chapter <= its_book.line {
    VisibleComment { id, writer_id: row.owner, comment: saved }
  } else {
    none
  }
}

// Returns the oldest first.
pub fn visible_comments(db: State, user: User, book_id: Str) -> List<VisibleComment> {
  // It has all that the user may see, and nothing else.
  claim every id: Text {
    if visible_comment(db, user, book_id, id) is some(shown) { result.has(shown) }
  }

  claim every shown in result { visible_comment(db, user, book_id, shown.id) == shown }
  claim identical(
    result,
    db.comments.keys_in(:under(book_id)).filter_map(key => seen_by(db, user.id, book_id, key.1)),
  )

  db.comments.keys_in(:under(book_id))
    .filter_map(((_, id)) => visible_comment(db, user, book_id, id))
}

// Returns the comments that the whole club can see, for work that no user has asked for.
pub fn open_comments(db: State, book_id: Str) -> List<VisibleComment> {
  claim every shown in result {
    db.books.get(book_id) is some(its_book) and shown.comment.chapter <= its_book.line
  }

  db.comments.keys_in(:under(book_id)).filter_map(((_, id)) => {
    stored = try db.comments.get((book_id, id))
    comment = try stored.read(private_rows.read_as(stored.owner))
    if comment.chapter > (try db.books.get(book_id)).line { return none }
    VisibleComment { id, writer_id: stored.owner, comment }
  })
}

pub type CommentAction = see | rewrite | delete

// Returns why someone may not do this to a comment that they can see, or none if they may.
table comment_refusal(action: CommentAction, is_writer: Bool, is_host: Bool) -> Str? {
  :see     | _     | _     => none
  _        | true  | _     => none
  :rewrite | false | _     => "Only its writer can edit a comment."
  :delete  | false | true  => none
  :delete  | false | false => "Only its writer or the host can delete a comment."
}

pub fn comment(db: State, user: User, book_id: Str, id: Str, action: CommentAction) -> Comment {
  hosts = is_host(db, user, book(db, user, book_id).club_id)
  visible = visible_comment(db, user, book_id, id)
    else fail calls.not_found("That comment isn't there any more.")
  if comment_refusal(action, visible.writer_id == user.id, hosts) is some(reason) {
    fail calls.forbidden(reason)
  }

  visible.comment
}
