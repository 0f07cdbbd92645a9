import server/saved_state
import ./records { Book, Checkpoint, Club, Membership, TakeoverRequest, Tally }
import ./state { broken_rule_in, sample_book, sample_comment, sample_state }

type Writing = club | book | comment | rewrite | request | schedule

fn write_as_ann(edit db: State, writing: Writing) {
  match writing {
    :club => {
      db.clubs.put("new", Club { name: "Fridays", host_id: "ann", invitation_code: "other" })
      db.memberships.put(("new", "ann"), Membership { joined_at: Moment.epoch() })
    }
    :book => db.books.put("new", Book { ..sample_book(), line: 0 })
    :comment => db.comments.put(("book", "new"), sample_comment("ann", 1))
    :rewrite => db.comments.put(("book", "anns"), sample_comment("ann", 1, "Longer"))
    :request =>
      db.takeover_requests.put(("bos", "ann"), TakeoverRequest { asked_at: Moment.epoch() })
    :schedule => {
      checkpoint = Checkpoint { chapter: 4, due_at: Moment.epoch() + 1h }
      db.books.put("book", Book { ..sample_book(), schedule: [checkpoint] })
    }
  }
}

test "what you write counts toward your daily limit" {
  writing = each(Writing.club, :book, :comment, :rewrite, :request, :schedule)
  var before = sample_state()
  before.comments.put(("book", "anns"), sample_comment("ann", 1))
  expect broken_rule_in(
    before,
    saved_state.fake_tx("ann", Moment.epoch()),
    db => write_as_ann(edit db, writing),
  ) == "what you write counts toward your daily limit"
}

// Bo's day began at the epoch, and he has written seven times.
fn may_save_tally(user_id: Str, after: Duration, tally: Tally?) -> Bool {
  var before = sample_state()
  before.tallies.put("bo", Tally { since: Moment.epoch(), count: 7 })
  broken = broken_rule_in(before, saved_state.fake_tx(user_id, Moment.epoch() + after), db => {
    if tally is some(saved) { db.tallies.put("bo", saved) } else { db.tallies.remove("bo") }
  })

  broken is none
}

test "only you add to your tally, and it only starts over after a day" {
  start = Moment.epoch()
  expect may_save_tally("bo", 23h, Tally { since: start, count: 8 })
  expect may_save_tally("bo", 24h, Tally { since: start + 24h, count: 1 })
  expect not may_save_tally("bo", 23h, Tally { since: start + 23h, count: 1 })
  expect not may_save_tally("bo", 23h, Tally { since: start, count: 6 })
  expect not may_save_tally("bo", 23h, none)
  expect not may_save_tally("ann", 23h, Tally { since: start, count: 8 })
}
