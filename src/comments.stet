// Writing, answering, editing and deleting comments, and giving them hearts.
import calls { Edit, Seen }
import server/backend { Tx, User }
import server/private_rows { Private }
import ./access
import ./books
import ./quota
import ./records { Chapter, Comment }
import ./state { State }

pub type CommentText = records.CommentText

// Returns the new comment's id.
export mutation write(
  user: User,
  edit db: State,
  edit tx: Tx,
  book_id: Text,
  chapter: Chapter,
  text: CommentText,
) -> Text {
  // A reader can write about any chapter, and it's saved on that one. On an earlier one, it would
  // open too soon.
  claim succeeds
    == ((old db).books.get(book_id) is some(book)
      and (old db).memberships.has((book.club_id, user.id))
      and chapter <= book.details.chapter_count
      and not quota.is_spent(old db, user.id, old tx.now))
  claim if succeeds {
    db.comments.get((book_id, result))
      == Private(user.id, Comment { chapter, text, written_at: tx.now })
  }

  books.check_has_chapter(access.book(db, user, book_id), chapter)
  quota.spend(edit db, user, tx.now)
  id = tx.new_id()
  db.comments.insert((book_id, id), Private(user.id, Comment { chapter, text, written_at: tx.now }))
  id
}

export mutation reply(
  user: User,
  edit db: State,
  edit tx: Tx,
  book_id: Text,
  id: Text,
  text: CommentText,
) {
  // A reply may quote its comment, so it mustn't open any sooner.
  claim every new_id: Text {
    if not (old db).comments.has((book_id, new_id))
        and access.seen_by(db, user.id, book_id, new_id) is some(added) {
      access.seen_by(old db, user.id, book_id, id)?.comment.chapter == added.comment.chapter
    }
  }

  claim if succeeds {
    any new_id: Text {
      not (old db).comments.has((book_id, new_id))
        and access.seen_by(db, user.id, book_id, new_id)?.comment.text == text
    }
  }

  answered = access.comment(db, user, book_id, id, :see)
  books.check_has_chapter(access.book(db, user, book_id), answered.chapter)
  quota.spend(edit db, user, tx.now)
  answer = Comment {
    chapter: answered.chapter,
    text,
    written_at: tx.now,
    thread_id: answered.thread_id else id,
  }

  db.comments.insert((book_id, tx.new_id()), Private(user.id, answer))
}

export mutation rewrite(
  user: User,
  edit db: State,
  edit tx: Tx,
  book_id: Text,
  id: Text,
  change: Edit<CommentText>,
) -> CommentText {
  claim if succeeds and access.seen_by(old db, user.id, book_id, id) is some(was) {
    change.over(was.comment.text) returns typed
      and access.seen_by(db, user.id, book_id, id)?.comment.text == typed
  }

  saved = access.comment(db, user, book_id, id, :rewrite)
  quota.spend(edit db, user, tx.now)
  text = change.over(saved.text)
  if text != saved.text {
    // Nobody has read a sealed comment, so there's no need to say that it has changed.
    is_edited = saved.chapter <= access.book(db, user, book_id).line
    db.comments.put((book_id, id), Private(user.id, Comment { ..saved, text, is_edited }))
  }

  text
}

export mutation delete(
  user: User,
  edit db: State,
  book_id: Text,
  id: Text,
  seen: Seen<CommentText>,
) {
  seen.check_unchanged(access.comment(db, user, book_id, id, :delete).text)
  db.comments.remove((book_id, id))
  _ = db.hearts.remove_range(:under(id))
}

export mutation set_heart(
  user: User,
  edit db: State,
  edit tx: Tx,
  book_id: Text,
  id: Text,
  is_given: Bool,
) {
  // `State.rules` would let this take the user's heart off any other comment too.
  claim db.hearts.differs_only_at((old db).hearts, (id, user.id))
  claim if succeeds { db.hearts.has((id, user.id)) == is_given }

  _ = access.comment(db, user, book_id, id, :see)
  if is_given { db.hearts.put((id, user.id), tx.now) } else { db.hearts.remove((id, user.id)) }
}
