// How far each reader has got in a book.
import server/backend { Tx, User }
import ./access
import ./books
import ./records { Book, Bookmark, Chapter }
import ./shown_names
import ./state { State }

// `moved_at` is none if they've never moved their bookmark.
pub data Reader { key id: Text, name: Text, is_you: Bool, finished: Int, moved_at: Moment? }

export query everyone(user: User, db: State, book_id: Text) -> List<Reader> {
  readers_of(db, user, book_id, access.book(db, user, book_id))
}

// Returns everyone in the book's club, the furthest first.
pub fn readers_of(db: State, user: User, book_id: Str, book: Book) -> List<Reader> {
  readers = db.reader_ids(book.club_id).map(id => Reader {
    id,
    name: shown_names.of(db, book.club_id, id),
    is_you: id == user.id,
    finished: db.finished(book_id, id),
    moved_at: db.bookmarks.get((book_id, id))?.moved_at,
  })

  readers.sorted_by(reader => (-reader.finished, reader.name[..]))
}

// This never moves a bookmark back, so it's harmless from a screen that's out of date.
export mutation finish(user: User, edit db: State, edit tx: Tx, book_id: Text, chapter: Chapter) {
  claim succeeds == may_mark(old db, user.id, book_id, chapter)
  claim if succeeds {
    db.finished(book_id, user.id) == max(chapter, (old db).finished(book_id, user.id))
  }

  books.check_has_chapter(access.book(db, user, book_id), chapter)
  if chapter > db.finished(book_id, user.id) {
    db.bookmarks.put((book_id, user.id), Bookmark { chapter, moved_at: tx.now })
  }
}

// This moves it either way, so that a slip can be corrected.
export mutation place(user: User, edit db: State, edit tx: Tx, book_id: Text, chapter: Chapter) {
  claim succeeds == may_mark(old db, user.id, book_id, chapter)
  claim if succeeds { db.finished(book_id, user.id) == chapter }

  books.check_has_chapter(access.book(db, user, book_id), chapter)
  db.bookmarks.put((book_id, user.id), Bookmark { chapter, moved_at: tx.now })
}

spec fn may_mark(db: State, user_id: Str, book_id: Str, chapter: Int) -> Bool {
  db.books.get(book_id) is some(book)
    and db.memberships.has((book.club_id, user_id))
    and chapter <= book.details.chapter_count
}
