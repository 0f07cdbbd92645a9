import ./state { broken_rule, sample_book, sample_comment }

test "nobody can write in your name or change your words" {
  rule = "nobody can write in your name or change your words"
  (bos, anns) = (sample_comment("bo", 2, "New"), sample_comment("ann", 2, "New"))
  id = each("new", "open")
  expect broken_rule("bo", db => db.comments.put(("book", id), bos)) is none
  expect broken_rule("ann", db => db.comments.put(("book", id), bos)) == rule
  expect broken_rule("ann", db => db.comments.put(("book", "open"), anns)) == rule
}

test "a comment stays on its chapter" {
  moved = sample_comment("bo", each(2, 4))
  expect broken_rule("bo", db => db.comments.put(("book", "sealed"), moved))
    == "a comment stays on its chapter"
}

test "only its writer can remove a comment, or the host once it's open" {
  rule = "only its writer can remove a comment, or the host once it's open"
  expect broken_rule("bo", db => db.comments.remove(("book", "sealed"))) is none
  expect broken_rule("ann", db => db.comments.remove(("book", "open"))) is none
  expect broken_rule("ann", db => db.comments.remove(("book", "sealed"))) == rule
  expect broken_rule("cy", db => db.comments.remove(("book", "open"))) == rule
}

test "nothing new is written past a book's end" {
  rule = "nothing new is written past a book's end"
  expect broken_rule("bo", db => db.comments.put(("book", "new"), sample_comment("bo", 12))) is none
  expect broken_rule("bo", db => db.comments.put(("book", "new"), sample_comment("bo", 13))) == rule

  // The sample's sealed comment is on chapter 3.
  var shortened = sample_book()
  shortened.details.chapter_count = each(2, 3)
  expect broken_rule("ann", db => db.books.put("book", shortened)) is none
}
