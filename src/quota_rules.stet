// What `State.rules` asks about how much one account writes. `user_id` is whoever made the change.
import ./records { Book }
import ./state { State }

// A reader has at most one row in each other table for each of these, so those need no count.
pub fn writing_is_counted(before: State, after: State, user_id: Str) -> Bool {
  is_counted = after.tallies.get(user_id) != before.tallies.get(user_id)
  after.clubs.all_changes(before.clubs, (_, old_club, _) => old_club is not none or is_counted)
    and after.books.all_changes(
      before.books,
      (_, old_book, new_book) => (old_book is some(was) and not is_rescheduled(was, new_book))
        or is_counted,
    )
    and after.comments.all_changes(
      before.comments,
      (_, _, new_row) => new_row is none or is_counted,
    )
    and after.takeover_requests.all_changes(
      before.takeover_requests,
      (_, _, request) => request is none or is_counted,
    )
}

// A move of the line or a shorter book trims the schedule, and that doesn't count.
fn is_rescheduled(was: Book, new_book: Book?) -> Bool {
  new_book is some(book)
    and book.schedule != was.schedule
    and book.line == was.line
    and book.details.chapter_count == was.details.chapter_count
}

// The type of a tally's count keeps it within the limit.
pub fn tally_lasts_a_day(before: State, after: State, user_id: Str, now: Moment) -> Bool {
  after.tallies.all_changes(before.tallies, (id, old_tally, new_tally) => {
    tally = new_tally else return false
    if id != user_id { return false }
    if old_tally is some(was) and now < was.since + 24h {
      tally.since == was.since and tally.count == was.count + 1
    } else {
      tally.since == now and tally.count == 1
    }
  })
}
