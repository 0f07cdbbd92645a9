// What the tests of the rules share. Those break each rule on purpose. The mutations never do, so
// nothing else would notice if a rule were weakened or removed.

// Ann hosts a club, which Bo and Cy are in too. Their line is after chapter 2, and may leave one of
// them behind.
pub fn sample_state() -> State {
  var db = State {}
  db.clubs.insert("club", Club { name: "Tuesdays", host_id: "ann", invitation_code: "code" })
  for (reader_id, chapter) in [("ann", 8), ("bo", 5), ("cy", 2)] {
    db.bookmarks.insert(("book", reader_id), Bookmark { chapter, moved_at: Moment.epoch() })
    db.memberships.insert(("club", reader_id), Membership { joined_at: Moment.epoch() })
  }

  db.books.insert("book", sample_book())
  db.comments.insert(("book", "open"), sample_comment("bo", 2))
  db.comments.insert(("book", "sealed"), sample_comment("bo", 3))
  db
}

pub fn sample_comment(writer_id: Str, chapter: Int, text: Str = "Hello") -> Private<Comment> {
  Private(writer_id, Comment { chapter, text, written_at: Moment.epoch() })
}

pub fn sample_book() -> Book {
  Book {
    club_id: "club",
    line: 2,
    stragglers_allowed: 1,
    details: records.BookDetails { title: "Emma", author: "", chapter_count: 12 },
  }
}

// Returns the name of the rule that stops `user_id` from making this edit to the sample, if any.
// The edit is counted toward their daily limit.
pub fn broken_rule(user_id: Str, role: Int = 0, make_edit: fn(edit State)) -> Text? {
  broken_rule_in(sample_state(), saved_state.fake_tx(user_id, Moment.epoch(), role), db => {
    make_edit(edit db)
    db.tallies.put(user_id, Tally { since: Moment.epoch(), count: 1 })
  })
}

pub fn broken_rule_in(before: State, take tx: saved_state.Tx, make_edit: fn(edit State)) -> Text? {
  var after = copy before
  make_edit(edit after)
  saved_state.run_rules(before, after, edit tx)
  tx.broken_rule.map(rule => "{rule.text()}")
}
