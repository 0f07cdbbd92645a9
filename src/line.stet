// Where a book's line stands, and how its host moves it.
import calls { Edit, Seen }
import server/backend { Now, Tx, User }
import ./access
import ./due_times
import ./earlier_clubs
import ./line_mail
import ./pace { Obstacle, Pace }
import ./records { Book, Chapter }
import ./shown_names
import ./state { State }

pub type Allowance = records.Allowance

// A move that the line could make, with the names of those it would leave behind. The host sends
// back the one that they agreed to, so nobody else is left behind unawares.
pub data Move { key through: Chapter, left_behind: List<Text> }

// `moves` has the shortest first. `readers_missing` is how many more the allowance needs to finish
// the next chapter. `waiting_until` is when the chapter after the moves is due, if it's waiting for
// that.
pub data Outlook { moves: List<Move>, readers_missing: Int, waiting_until: Moment? }

export query outlook(user: User, now: Now, db: State, book_id: Text) -> Outlook {
  book = access.book(db, user, book_id)
  pace = pace_of(db, book_id, book)
  var moves = List<Move>()
  for chapter in book.line + 1..=book.details.chapter_count {
    if pace.obstacle(chapter, now) is not none { break }
    moves.push(move_through(db, book_id, book, chapter))
  }

  waiting_until = pace.waiting_until(book.line + moves.size + 1, now)
  Outlook { moves, readers_missing: pace.readers_missing(book.line + 1), waiting_until }
}

export mutation advance(user: User, edit db: State, edit tx: Tx, book_id: Text, seen: Seen<Move>) {
  // `State.rules` would hold if every move were refused, or if it stopped short of what was asked.
  claim if is_fair_move(old db, user.id, book_id, seen.value.through, old tx.now)
      and (old db).books.get(book_id) is some(was)
      and move_through(old db, book_id, was, seen.value.through) returns current
      and identical(seen, Seen.of(current)) {
    succeeds
  }

  claim if succeeds { db.books.get(book_id)?.line == seen.value.through }
  claim db.books.get(book_id)?.stragglers_allowed == (old db).books.get(book_id)?.stragglers_allowed

  // The host was shown the name of everyone whom the move leaves behind.
  claim if succeeds and (old db).books.get(book_id) is some(was) {
    every id in (old db).reader_ids(was.club_id) {
      (old db).finished(book_id, id) >= seen.value.through
        or seen.value.left_behind.has(shown_names.of(old db, was.club_id, id))
    }
  }

  // Only the checkpoints that the line has reached leave the schedule.
  claim if succeeds and (old db).books.get(book_id) is some(was) {
    db.books.get(book_id) is some(saved)
      and saved.schedule == was.schedule.filter(it => it.chapter > seen.value.through)
  }

  book = access.hosted_book(db, user, book_id)
  chapter = seen.value.through
  if pace_of(db, book_id, book).obstacle(chapter, tx.now) is some(obstacle) {
    fail calls.invalid(explain(obstacle))
  }

  seen.check_unchanged(
    move_through(db, book_id, book, chapter),
    message: "Who would be left behind has just changed. Take another look.",
  )
  schedule = due_times.beyond(book.schedule, chapter)
  db.books.put(book_id, Book { ..book, line: chapter, line_moved_at: tx.now, schedule })

  // In a club that an earlier release saved, this can open a comment whose writer has no name yet.
  earlier_clubs.name_revealed_writers(edit db, user, book_id)
  line_mail.announce(db, edit tx, book_id, book.club_id, chapter)
}

spec fn is_fair_move(db: State, user_id: Str, book_id: Str, chapter: Int, now: Moment) -> Bool {
  book = db.books.get(book_id) else return false
  readers = db.reader_ids(book.club_id)
  db.clubs.get(book.club_id)?.host_id == user_id
    and db.memberships.has((book.club_id, user_id))
    and book.line < chapter <= book.details.chapter_count
    and db.passes.all().under(book_id).values().all(pass => now >= pass.used_at + 72h)
    and readers.count(id => db.finished(book_id, id) < chapter) <= book.stragglers_allowed
    and readers.any(id => db.finished(book_id, id) >= chapter)
    and every opened in book.line + 1..=chapter {
      not due_times.is_early(book.schedule, opened, now)
        or readers.all(id => db.finished(book_id, id) >= opened)
    }
}

export mutation allow_stragglers(
  user: User,
  edit db: State,
  book_id: Text,
  count: Edit<Allowance>,
) -> Allowance {
  // `State.rules` goes by the saved allowance, so that has to be the number that the host chose.
  claim if succeeds and (old db).books.get(book_id) is some(was) {
    count.over(was.stragglers_allowed) returns chosen
      and db.books.get(book_id)?.stragglers_allowed == chosen
  }

  book = access.hosted_book(db, user, book_id)
  stragglers_allowed = count.over(book.stragglers_allowed)
  db.books.put(book_id, Book { ..book, stragglers_allowed })
  stragglers_allowed
}

pub fn pace_of(db: State, book_id: Str, book: Book) -> Pace {
  Pace {
    line: book.line,
    chapter_count: book.details.chapter_count,
    stragglers_allowed: book.stragglers_allowed,
    finished: db.reader_ids(book.club_id).map(reader_id => db.finished(book_id, reader_id)),
    passes: db.passes.all().under(book_id).values(),
    schedule: book.schedule,
  }
}

fn move_through(db: State, book_id: Str, book: Book, chapter: Chapter) -> Move {
  behind = db.reader_ids(book.club_id).filter(id => db.finished(book_id, id) < chapter)
  Move {
    through: chapter,
    left_behind: behind.map(id => shown_names.of(db, book.club_id, id)).sorted(),
  }
}

table explain(obstacle: Obstacle) -> Str {
  :already_open    => "That chapter is already open."
  :no_such_chapter => "The book has no such chapter."
  :held_by_pass    => "A reader's pass is holding the line, so it can't move yet."
  :too_few_ready   => "Not enough readers have finished that chapter."
  :not_due         => "A chapter can't open before it's due, unless everyone has finished it."
}
