// The tests of the rules break each one on purpose. The mutations never do, so nothing else would
// notice if a rule were weakened or removed.

// Ann hosts a club, which Bo and Cy are in too. Their line is after chapter 2, and may leave one of
// them behind.
pub fn sample_state() -> State {
  var db = State {}
  db.clubs.insert("club", Club { name: "Tuesdays", host_id: "ann", invitation_code: "code" })
  for (reader_id, chapter) in [("ann", 8), ("bo", 5), ("cy", 2)] {
    db.bookmarks.insert(("book", reader_id), Bookmark { chapter, moved_at: Moment.epoch() })
    db.memberships.insert(("club", reader_id), Membership { joined_at: Moment.epoch() })
  }

  db.books.insert("book", sample_book())
  db.comments.insert(("book", "open"), sample_comment("bo", 2))
  db.comments.insert(("book", "sealed"), sample_comment("bo", 3))
  db
}

pub fn sample_comment(writer_id: Str, chapter: Int, text: Str = "Hello") -> Private<Comment> {
  Private(writer_id, Comment { chapter, text, written_at: Moment.epoch() })
}

pub fn sample_book() -> Book {
  Book {
    club_id: "club",
    line: 2,
    stragglers_allowed: 1,
    details: records.BookDetails { title: "Emma", author: "", chapter_count: 12 },
  }
}

// Returns the name of the rule that stops `user_id` from making this edit to the sample, if any.
// The edit is counted toward their daily limit.
pub fn broken_rule(user_id: Str, role: Int = 0, make_edit: fn(edit State)) -> Text? {
  broken_rule_in(sample_state(), saved_state.fake_tx(user_id, Moment.epoch(), role), db => {
    make_edit(edit db)
    db.tallies.put(user_id, Tally { since: Moment.epoch(), count: 1 })
  })
}

pub fn broken_rule_in(before: State, take tx: saved_state.Tx, make_edit: fn(edit State)) -> Text? {
  var after = copy before
  make_edit(edit after)
  saved_state.run_rules(before, after, edit tx)
  tx.broken_rule.map(rule => "{rule.text()}")
}

test "only staff can set someone else's name" {
  expect broken_rule("ann", db => db.names.put("ann", "Ann")) is none
  expect broken_rule("bo", Role.staff.rank(), db => db.names.put("ann", "Ann")) is none
  expect broken_rule("bo", db => db.names.put("ann", "Ann"))
    == "only staff can set someone else's name"
}

test "only you can move your bookmark" {
  bookmark = Bookmark { chapter: 9, moved_at: Moment.epoch() }
  expect broken_rule("bo", db => db.bookmarks.put(("book", "bo"), bookmark)) is none
  expect broken_rule("ann", db => db.bookmarks.put(("book", "bo"), bookmark))
    == "only you can move your bookmark"
  expect broken_rule("ann", db => db.bookmarks.remove(("book", "bo")))
    == "only you can move your bookmark"
}

test "only you can say which comments you've read" {
  expect broken_rule("bo", db => db.read_marks.put(("book", "bo", 2), "open")) is none
  expect broken_rule("ann", db => db.read_marks.put(("book", "bo", 2), "open"))
    == "only you can say which comments you've read"
}

test "nobody can give a heart in your name" {
  expect broken_rule("cy", db => db.hearts.put(("open", "cy"), Moment.epoch())) is none
  expect broken_rule("bo", db => db.hearts.put(("open", "cy"), Moment.epoch()))
    == "nobody can give a heart in your name"
}
