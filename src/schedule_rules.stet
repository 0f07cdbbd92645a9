// What `State.rules` asks about a change to a book's schedule. These don't call due_times.stet,
// which the mutations go by, so that a slip there can't loosen a rule as well.
import ./records { Checkpoint }
import ./state { State }

// A chapter is due at the first checkpoint at or after it.
pub fn due_time(schedule: [Checkpoint], chapter: Int) -> Moment? {
  schedule.first_where(checkpoint => checkpoint.chapter >= chapter)?.due_at
}

// Whether a reader who counted on a chapter's due time is treated fairly by the change.
pub fn keeps_faith(was: [Checkpoint], schedule: [Checkpoint], chapter: Int, now: Moment) -> Bool {
  promised = due_time(was, chapter) else return true
  due_at = due_time(schedule, chapter) else return now >= promised
  due_at >= promised or due_at >= now + 72h
}

pub fn due_times_are_kept(before: State, after: State, now: Moment) -> Bool {
  after.books.all_changes(before.books, (_, old_book, new_book) => {
    (some(was), some(book)) = (old_book, new_book) else return true
    for chapter in book.line + 1..=book.details.chapter_count {
      if not keeps_faith(was.schedule, book.schedule, chapter, now) { return false }
    }

    true
  })
}

pub fn new_times_are_ahead(before: State, after: State, now: Moment) -> Bool {
  after.books.all_changes(before.books, (_, old_book, new_book) => {
    book = new_book else return true
    book.schedule.all(checkpoint => {
      checkpoint.due_at > now
        or (old_book is some(was) and was.schedule.any(it => it.due_at == checkpoint.due_at))
    })
  })
}
