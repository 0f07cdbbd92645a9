// What `State.rules` asks about a change to a book's schedule. These don't call due_times.stet,
// which the mutations go by, so that a slip there can't loosen a rule as well.
import ./records { Book }

// A chapter is due at the first checkpoint at or after it.
pub fn due_time(book: Book, chapter: Int) -> Moment? {
  book.schedule.first_where(checkpoint => checkpoint.chapter >= chapter)?.due_at
}
