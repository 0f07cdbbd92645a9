import server/saved_state
import ./records { Book, Chapter }
import ./state { broken_rule, broken_rule_in, sample_book, sample_state }

fn move_line(edit db: State, line: Chapter) {
  db.books.put("book", Book { ..(db.books.get("book") else panic("it's in the sample")), line })
}

test "the line never moves backward" {
  rule = "the line never moves backward"
  expect broken_rule("ann", db => move_line(edit db, 1)) == rule
  expect broken_rule("ann", db => db.books.remove("book")) == rule
}

test "the line never passes more unfinished readers than the host allowed" {
  rule = "the line never passes more unfinished readers than the host allowed"
  expect broken_rule("ann", db => move_line(edit db, 5)) is none
  expect broken_rule("ann", db => move_line(edit db, 6)) == rule
  expect broken_rule("ann", db => db.books.put("new", sample_book())) == rule

  loosened = Book { ..sample_book(), line: 6, stragglers_allowed: 2 }
  expect broken_rule("ann", db => db.books.put("book", loosened)) == rule
}

test "the line never opens a chapter that nobody has finished" {
  var before = sample_state()
  before.books.put("book", Book { ..sample_book(), stragglers_allowed: 3 })
  line = each(8, 9)
  broken = broken_rule_in(
    before,
    saved_state.fake_tx("ann", Moment.epoch()),
    db => move_line(edit db, line),
  )
  if line == 8 {
    expect broken is none
  } else {
    expect broken == "the line never opens a chapter that nobody has finished"
  }
}
