// What `State.rules` asks about a change to comments. `user_id` is whoever made the change.
import server/private_rows { Private }
import ./records { Comment }
import ./state { State }

pub fn only_writer_writes(before: State, after: State, user_id: Str) -> Bool {
  after.comments.all_changes(before.comments, (_, old_row, new_row) => {
    row = new_row else return true
    row.owner == user_id and (old_row is not some(was) or was.owner == user_id)
  })
}

// Otherwise a sealed comment could come out while the line stood still.
pub fn stays_on_its_chapter(before: State, after: State) -> Bool {
  after.comments.all_changes(before.comments, (_, old_row, new_row) => {
    (some(was), some(row)) = (old_row, new_row) else return true
    chapter_of(row) == chapter_of(was)
  })
}

pub fn only_writer_or_host_removes(before: State, after: State, user_id: Str) -> Bool {
  after.comments.all_changes(before.comments, (key, old_row, new_row) => {
    was = old_row else return true
    if new_row is not none or was.owner == user_id { return true }
    (book_id, _) = key
    before.books.get(book_id) is some(book)
      and chapter_of(was) <= book.line
      and before.clubs.get(book.club_id)?.host_id == user_id
  })
}

// This is no invariant, since a comment keeps its chapter when the book is shortened.
pub fn starts_within_its_book(before: State, after: State) -> Bool {
  after.comments.all_changes(before.comments, (key, old_row, new_row) => {
    (none, some(row)) = (old_row, new_row) else return true
    (book_id, _) = key
    after.books.get(book_id) is some(book) and chapter_of(row) <= book.details.chapter_count
  })
}

fn chapter_of(row: Private<Comment>) -> Int {
  row.read(private_rows.read_as(row.owner))?.chapter else panic("its owner can read a row")
}
