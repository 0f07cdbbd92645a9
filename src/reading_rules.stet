// What `State.rules` asks about a change to what someone has read. `user_id` is whoever made the
// change.
import ./state { State }

pub fn only_reader_moves_bookmark(before: State, after: State, user_id: Str) -> Bool {
  after.bookmarks.all_changes(before.bookmarks, (key, _, _) => key.1 == user_id)
}

pub fn only_reader_marks_as_read(before: State, after: State, user_id: Str) -> Bool {
  after.read_marks.all_changes(before.read_marks, (key, _, _) => key.1 == user_id)
}
