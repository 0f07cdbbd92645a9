import server/saved_state
import ./state { broken_rule, broken_rule_in, sample_comment, sample_state }

test "nobody can give a heart in your name" {
  expect broken_rule("cy", db => db.hearts.put(("open", "cy"), Moment.epoch())) is none
  expect broken_rule("bo", db => db.hearts.put(("open", "cy"), Moment.epoch()))
    == "nobody can give a heart in your name"
}

// Returns the rule that's broken if Cy's heart goes from Bo's open comment along with this edit.
fn without_cys_heart(user_id: Str, make_edit: fn(edit State)) -> Text? {
  var before = sample_state()
  before.hearts.put(("open", "cy"), Moment.epoch())
  broken_rule_in(before, saved_state.fake_tx(user_id, Moment.epoch()), db => {
    db.hearts.remove(("open", "cy"))
    make_edit(edit db)
  })
}

test "only you can take your heart away, unless its comment is deleted" {
  rule = "only you can take your heart away, unless its comment is deleted"
  expect without_cys_heart("cy", _ => {}) is none
  expect without_cys_heart(each("ann", "bo"), db => db.comments.remove(("book", "open"))) is none
  expect without_cys_heart(each("ann", "bo"), _ => {}) == rule
  expect without_cys_heart("bo", db => db.comments.remove(("book", "sealed"))) == rule

  edited = sample_comment("bo", 2, "New")
  expect without_cys_heart("bo", db => db.comments.put(("book", "open"), edited)) == rule
}
