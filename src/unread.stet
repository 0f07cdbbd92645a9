// Which comments are new to a reader.
import server/backend { User }
import ./access { VisibleComment }
import ./state { State }

// Later comments have greater ids.
pub fn is_new(db: State, user: User, book_id: Str, visible: VisibleComment) -> Bool {
  newest_read = db.read_marks.get((book_id, user.id, visible.comment.chapter)) else ""
  visible.writer_id != user.id and visible.id > newest_read
}

pub fn count(db: State, user: User, book_id: Str) -> Int {
  access.visible_comments(db, user, book_id).count(visible => is_new(db, user, book_id, visible))
}

// Records that the user has been shown this comment, and those before it on its chapter. Their own
// is never new, so one that's sealed can't mark other people's that they haven't seen.
export mutation mark_read(user: User, edit db: State, book_id: Text, id: Text) {
  _ = access.book(db, user, book_id)
  visible = access.visible_comment(db, user, book_id, id) else return
  if is_new(db, user, book_id, visible) {
    db.read_marks.put((book_id, user.id, visible.comment.chapter), id)
  }
}
