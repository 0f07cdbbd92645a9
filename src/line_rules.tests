import server/saved_state
import ./records { Book, Bookmark, Chapter, Checkpoint, Pass }
import ./state { broken_rule, broken_rule_in, sample_book, sample_state }

fn move_line(edit db: State, line: Chapter) {
  db.books.put("book", Book { ..(db.books.get("book") else panic("it's in the sample")), line })
}

test "the line never moves backward" {
  rule = "the line never moves backward"
  expect broken_rule("ann", db => move_line(edit db, 1)) == rule
  expect broken_rule("ann", db => db.books.remove("book")) == rule
}

// Ann tries a move that's otherwise allowed, at the start of the epoch. Each pass is given as its
// book, its reader and how long ago it was used.
fn broken_by_moving(passes: [(Str, Str, Duration)]) -> Text? {
  var before = sample_state()
  for (book_id, reader_id, age) in passes {
    before.passes.insert((book_id, reader_id), Pass { used_at: Moment.epoch() - age })
  }

  broken_rule_in(before, saved_state.fake_tx("ann", Moment.epoch()), db => move_line(edit db, 3))
}

test "the line never moves during a pass" {
  rule = "the line never moves during a pass"
  expect broken_by_moving([("book", "cy", each(0s, 72h - 1ms))]) == rule
  expect broken_by_moving([("book", "cy", 72h)]) is none
  expect broken_by_moving([("other", "cy", 1h)]) is none

  // One pass is enough, whichever comes first in the table.
  expect broken_by_moving([("book", "bo", 1h), ("book", "cy", 99h)]) == rule
  expect broken_by_moving([("book", "bo", 99h), ("book", "cy", 1h)]) == rule

  // It holds if its reader has left the club, or if the clock has been set back.
  expect broken_by_moving([("book", "ed", 1h)]) == rule
  expect broken_by_moving([("book", "cy", -1h)]) == rule

  // It holds in the very change that uses it.
  expect broken_rule("ann", db => {
    db.passes.put(("book", "ann"), Pass { used_at: Moment.epoch() })
    move_line(edit db, 3)
  }) == rule
}

test "a pass holds only the line, and not the rest of its book" {
  var before = sample_state()
  before.passes.insert(("book", "cy"), Pass { used_at: Moment.epoch() })
  loosened = Book { ..sample_book(), stragglers_allowed: 2 }
  tx = saved_state.fake_tx("ann", Moment.epoch())
  expect broken_rule_in(before, tx, db => db.books.put("book", loosened)) is none
}

test "the line never passes more unfinished readers than the host allowed" {
  rule = "the line never passes more unfinished readers than the host allowed"
  expect broken_rule("ann", db => move_line(edit db, 5)) is none
  expect broken_rule("ann", db => move_line(edit db, 6)) == rule
  expect broken_rule("ann", db => db.books.put("new", sample_book())) == rule

  loosened = Book { ..sample_book(), line: 6, stragglers_allowed: 2 }
  expect broken_rule("ann", db => db.books.put("book", loosened)) == rule

  // Nor can the change that moves it remove a straggler, or finish the chapter for one.
  expect broken_rule("ann", db => {
    db.memberships.remove(("club", "cy"))
    move_line(edit db, 6)
  }) == rule

  var before = sample_state()
  before.bookmarks.remove(("book", "ann"))
  expect broken_rule_in(before, saved_state.fake_tx("ann", Moment.epoch()), db => {
    db.bookmarks.put(("book", "ann"), Bookmark { chapter: 5, moved_at: Moment.epoch() })
    move_line(edit db, 5)
  }) == rule
}

test "the line never opens a chapter that nobody has finished" {
  var before = sample_state()
  before.books.put("book", Book { ..sample_book(), stragglers_allowed: 3 })
  line = each(8, 9)
  broken = broken_rule_in(
    before,
    saved_state.fake_tx("ann", Moment.epoch()),
    db => move_line(edit db, line),
  )
  if line == 8 {
    expect broken is none
  } else {
    expect broken == "the line never opens a chapter that nobody has finished"
  }
}

// Chapter 4 is due at the epoch, and the rest are undated. Ann has finished 8, and Bo 5.
fn broken_by_opening(line: Chapter, cy_finished: Chapter, now: Moment) -> Text? {
  var before = sample_state()
  checkpoint = Checkpoint { chapter: 4, due_at: Moment.epoch() }
  before.books.put("book", Book { ..sample_book(), schedule: [checkpoint] })
  before.bookmarks.put(("book", "cy"), Bookmark { chapter: cy_finished, moved_at: now })
  moved = Book { ..sample_book(), line, schedule: if line < 4 { [checkpoint] } else { [] } }
  broken_rule_in(before, saved_state.fake_tx("ann", now), db => db.books.put("book", moved))
}

test "the line never opens a chapter before it's due, unless everyone has finished it" {
  rule = "the line never opens a chapter before it's due, unless everyone has finished it"
  early = Moment.epoch() - 1ms
  expect broken_by_opening(3, 2, early) == rule
  expect broken_by_opening(each(4, 5), 3, early) == rule
  expect broken_by_opening(3, 3, early) is none
  expect broken_by_opening(5, 4, early) is none
  expect broken_by_opening(5, 2, Moment.epoch()) is none
}
