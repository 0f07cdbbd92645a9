import ./records { Bookmark }
import ./state { broken_rule }

test "only you can move your bookmark" {
  bookmark = Bookmark { chapter: 9, moved_at: Moment.epoch() }
  expect broken_rule("bo", db => db.bookmarks.put(("book", "bo"), bookmark)) is none
  expect broken_rule("ann", db => db.bookmarks.put(("book", "bo"), bookmark))
    == "only you can move your bookmark"
  expect broken_rule("ann", db => db.bookmarks.remove(("book", "bo")))
    == "only you can move your bookmark"
}

test "only you can say which comments you've read" {
  expect broken_rule("bo", db => db.read_marks.put(("book", "bo", 2), "open")) is none
  expect broken_rule("ann", db => db.read_marks.put(("book", "bo", 2), "open"))
    == "only you can say which comments you've read"
}
