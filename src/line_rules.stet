// What `State.rules` asks about a change to a book's line. These don't call pace.stet, which the
// mutations go by, so that a slip there can't loosen a rule as well.
import ./due_times
import ./records { Book }
import ./schedule_rules
import ./state { State }

// Removing a book would let it be added again with its line at the start.
pub fn never_moves_backward(before: State, after: State) -> Bool {
  after.books.all_changes(before.books, (_, old_book, new_book) => {
    was = old_book else return true
    new_book is some(book) and book.line >= was.line
  })
}

// This counts the passes of people who have since left the club.
pub fn never_moves_during_a_pass(before: State, after: State, now: Moment) -> Bool {
  after.books.all_changes(before.books, (id, old_book, new_book) => {
    was = old_book else return true
    new_book?.line == was.line
      or after.passes.all().under(id).values().all(pass => now >= pass.used_at + 72h)
  })
}

// This goes by how things stood before the change, so one change can't raise the allowance, or
// remove a reader, and move the line too.
pub fn passes_few_enough(before: State, after: State) -> Bool {
  after.books.all_changes(before.books, (id, old_book, new_book) => {
    book = new_book else return true
    was = old_book else return book.line == 0
    book.line <= was.line
      or before.reader_ids(was.club_id).count(reader => before.finished(id, reader) < book.line)
        <= was.stragglers_allowed
  })
}

pub fn follows_a_reader(before: State, after: State) -> Bool {
  after.books.all_changes(before.books, (id, old_book, new_book) => {
    book = new_book else return true
    book.line <= (old_book?.line else 0)
      or before.reader_ids(book.club_id).any(reader => before.finished(id, reader) >= book.line)
  })
}

// This goes by the schedule before the change, so one change can't drop a date and move the line.
pub fn waits_until_due(before: State, after: State, now: Moment) -> Bool {
  after.books.all_changes(before.books, (id, old_book, new_book) => {
    (some(was), some(book)) = (old_book, new_book) else return true
    finished = before.reader_ids(was.club_id).map(reader => before.finished(id, reader))
    opens_none_early(was, book.line, finished, now)
  })
}

fn opens_none_early(was: Book, line: Int, finished: [Int], now: Moment) -> Bool {
  claim result == every chapter in was.line + 1..=line {
    not due_times.is_early(was.schedule, chapter, now) or finished.all(last => last >= chapter)
  }

  for chapter in was.line + 1..=line {
    due_at = schedule_rules.due_time(was.schedule, chapter) else continue
    if now < due_at and finished.any(last => last < chapter) { return false }
  }

  true
}
