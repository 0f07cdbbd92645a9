import server/saved_state
import ./records { Book, Bookmark, Club, Membership, Pass }
import ./state { broken_rule, broken_rule_in, sample_book, sample_comment, sample_state, State }

test "only its host can change a club" {
  rule = "only its host can change a club, apart from a takeover that's due"
  bos = Club { name: "Bo's", host_id: "bo", invitation_code: "other" }
  expect broken_rule("bo", db => {
    db.clubs.put("new", bos)
    db.memberships.put(("new", "bo"), Membership { joined_at: Moment.epoch() })
  }) is none

  expect broken_rule("ann", db => db.clubs.put("club", bos)) is none
  expect broken_rule("ann", db => db.clubs.put("new", bos)) == rule
  expect broken_rule("bo", db => db.clubs.put("club", bos)) == rule
  expect broken_rule("bo", db => db.clubs.remove("club")) == rule
}

test "a club is never handed to a disabled account" {
  var after = sample_state()
  _ = after.clubs.update("club", club => { club.host_id = "bo" })
  disabled = each("ann", "bo", "cy")
  expect new_host_can_sign_in(sample_state(), after, id => id == disabled) == (disabled != "bo")
}

test "you join a club yourself, and only you or its host can take you out" {
  rule = "you join a club yourself, and only you or its host can take you out"
  membership = Membership { joined_at: Moment.epoch() }
  expect broken_rule("ed", db => db.memberships.put(("club", "ed"), membership)) is none
  expect broken_rule("ann", db => db.memberships.put(("club", "ed"), membership)) == rule
  expect broken_rule(each("ann", "bo"), db => db.memberships.remove(("club", "bo"))) is none
  expect broken_rule("cy", db => db.memberships.remove(("club", "bo"))) == rule
}

test "a club's host is one of its readers" {
  rule = "a club's host is one of its readers"
  strangers = Club { name: "Tuesdays", host_id: "ed", invitation_code: "code" }
  expect broken_rule("ann", db => db.clubs.put("club", strangers)) == rule
  expect broken_rule("ann", db => db.memberships.remove(("club", "ann"))) == rule
}

test "only its club's host can add or change a book" {
  rule = "only its club's host can add or change a book"
  unopened = Book { ..sample_book(), line: 0 }
  expect broken_rule("ann", db => db.books.put("new", unopened)) is none
  expect broken_rule("bo", db => db.books.put("new", unopened)) == rule
  expect broken_rule("bo", db => _ =
      db.books.update("book", book => { book.details.title = "Mine" }))
    == rule
  expect broken_rule("bo", db => db.books.remove("book")) == rule
}

test "a book stays in its club, even if its host has another" {
  var before = sample_state()
  before.clubs.insert("other", Club { name: "Fridays", host_id: "ann", invitation_code: "other" })
  before.memberships.insert(("other", "ann"), Membership { joined_at: Moment.epoch() })
  moved = Book { ..sample_book(), club_id: "other" }
  tx = saved_state.fake_tx("ann", Moment.epoch())
  expect broken_rule_in(before, tx, db => db.books.put("book", moved)) == "a book stays in its club"
}

test "a club that has a book can't be deleted" {
  expect broken_rule("ann", db => db.clubs.remove("club"))
    == "a club that has a book can't be deleted"
}

type Activity = pass | comment | bookmark

fn take_part(edit db: State, activity: Activity, book_id: Str, user_id: Str) {
  now = Moment.epoch()
  match activity {
    :pass => db.passes.put((book_id, user_id), Pass { used_at: now })
    :comment => db.comments.put((book_id, "new"), sample_comment(user_id, 1))
    :bookmark => db.bookmarks.put((book_id, user_id), Bookmark { chapter: 1, moved_at: now })
  }
}

test "only its club's readers can use a pass, comment or move a bookmark in a book" {
  rule = "only its club's readers can use a pass, comment or move a bookmark in a book"
  activity = each(Activity.pass, :comment, :bookmark)
  expect broken_rule("cy", db => take_part(edit db, activity, "book", "cy")) is none
  expect broken_rule("ed", db => take_part(edit db, activity, "book", "ed")) == rule
  expect broken_rule("cy", db => take_part(edit db, activity, "no-book", "cy")) == rule

  // Bo has left for another club, and his comments have stayed.
  var before = sample_state()
  before.memberships.remove(("club", "bo"))
  before.memberships.insert(("other", "bo"), Membership { joined_at: Moment.epoch() })
  as_bo = saved_state.fake_tx("bo", Moment.epoch())
  expect broken_rule_in(before, as_bo, db => take_part(edit db, activity, "book", "bo")) == rule
}
