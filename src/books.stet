// The books that a club reads.
import calls { Edit }
import server/backend { Tx, User }
import ./access
import ./due_times
import ./quota
import ./records { Allowance, Book }
import ./schedule_rules { due_time }
import ./state { State }
import ./unread

pub type BookDetails = records.BookDetails
pub type Cloth = records.Cloth

// `finished` is the last chapter that the user has finished.
pub data BookView {
  key id: Text,
  club_id: Text,
  club_name: Text,
  details: BookDetails,
  line: Int,
  line_moved_at: Moment?,
  stragglers_allowed: Allowance,
  finished: Int,
  new_comment_count: Int,
  is_host: Bool,
}

export query one(user: User, db: State, id: Text) -> BookView {
  view_of(db, user, id, access.book(db, user, id))
}

pub fn view_of(db: State, user: User, id: Str, book: Book) -> BookView {
  BookView {
    id,
    club_id: book.club_id,
    club_name: access.club(db, user, book.club_id).name,
    details: book.details,
    line: book.line,
    line_moved_at: book.line_moved_at,
    stragglers_allowed: book.stragglers_allowed,
    finished: db.finished(id, user.id),
    new_comment_count: unread.count(db, user, id),
    is_host: access.is_host(db, user, book.club_id),
  }
}

export mutation add(
  user: User,
  edit db: State,
  edit tx: Tx,
  club_id: Text,
  details: BookDetails,
) -> Text {
  claim if succeeds { db.books.get(result)?.stragglers_allowed == 0 }

  _ = access.hosted_club(db, user, club_id)
  quota.spend(edit db, user, tx.now)
  id = tx.new_id()
  db.books.insert(id, Book { club_id, details })
  id
}

export mutation correct(
  user: User,
  edit db: State,
  id: Text,
  details: Edit<BookDetails>,
) -> BookDetails {
  // Only the line and the readers' bookmarks stop a host from shortening a book.
  claim if (old db).books.get(id) is some(was) and details.over(was.details) returns wanted {
    succeeds
      == ((old db).clubs.get(was.club_id)?.host_id == user.id
        and (old db).memberships.has((was.club_id, user.id))
        and was.line <= wanted.chapter_count
        and (old db).reader_ids(was.club_id)
          .all(reader_id => (old db).finished(id, reader_id) <= wanted.chapter_count))
  }

  // No comment is lost, moved or opened, whichever chapters go.
  claim identical(db.comments, (old db).comments)
  claim every reader_id: Text, book_id: Text, comment_id: Text {
    identical(
      access.seen_by(db, reader_id, book_id, comment_id),
      access.seen_by(old db, reader_id, book_id, comment_id),
    )
  }

  // A correction leaves the line and the allowance alone.
  claim if succeeds and (old db).books.get(id) is some(was) {
    db.books.get(id) is some(saved)
      and saved.line == was.line
      and saved.stragglers_allowed == was.stragglers_allowed
  }

  // The sealed chapters that remain keep their due times, and any new ones have none.
  claim if succeeds and (old db).books.get(id) is some(was) and db.books.get(id) is some(saved) {
    every chapter in saved.line + 1..=saved.details.chapter_count {
      due_time(saved.schedule, chapter) == due_time(was.schedule, chapter)
    }
  }

  book = access.hosted_book(db, user, id)
  corrected = details.over(book.details)
  var schedule = copy book.schedule
  if corrected.chapter_count < book.details.chapter_count {
    check_can_shorten(db, id, book, corrected.chapter_count)
    schedule = due_times.beyond(due_times.up_to(schedule, corrected.chapter_count), book.line)
  }

  db.books.put(id, Book { ..book, details: corrected, schedule })
  corrected
}

fn check_can_shorten(db: State, id: Str, book: Book, chapter_count: Int) {
  if chapter_count < book.line {
    fail calls.invalid("The line is already past chapter {chapter_count}.")
  }

  if db.reader_ids(book.club_id).any(reader_id => db.finished(id, reader_id) > chapter_count) {
    fail calls.invalid("Someone has already read further than chapter {chapter_count}.")
  }
}

pub fn check_has_chapter(book: Book, chapter: Int) {
  if chapter < 0 or chapter > book.details.chapter_count {
    fail calls.not_found("The book has no such chapter.")
  }
}
