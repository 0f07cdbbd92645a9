import server/saved_state
import ./records { Club, TakeoverRequest }
import ./state { broken_rule, broken_rule_in, sample_state }

// Bo and Cy asked to take over at the epoch, and the edit is made this long after.
fn broken_after(wait: Duration, user_id: Str, make_edit: fn(edit State)) -> Text? {
  var before = sample_state()
  for reader_id in ["bo", "cy"] { ask(edit before, reader_id, 0s) }
  broken_rule_in(before, saved_state.fake_tx(user_id, Moment.epoch() + wait), make_edit)
}

fn ask(edit db: State, reader_id: Str, at: Duration) {
  db.takeover_requests.put(("club", reader_id), TakeoverRequest { asked_at: Moment.epoch() + at })
}

fn install(edit db: State, host_id: Str, name: Str = "Tuesdays") {
  db.clubs.put("club", Club { name, host_id, invitation_code: "code" })
  _ = db.takeover_requests.remove_range(:under("club"))
}

test "a reader can make themselves host after 14 days, and change nothing else" {
  rule = "only its host can change a club, apart from a takeover that's due"
  expect broken_after(336h, "bo", db => install(edit db, "bo")) is none
  expect broken_after(336h - 1ms, "bo", db => install(edit db, "bo")) == rule
  expect broken_after(336h, "bo", db => install(edit db, "bo", name: "Bo's")) == rule
  expect broken_after(336h, each("cy", ""), db => install(edit db, "bo")) == rule
  expect broken_after(336h, "ed", db => install(edit db, "ed")) == rule
}

test "only you can ask to take over, and your wait starts when you do" {
  rule = "only you can ask to take over, and your wait starts when you do"
  expect broken_rule("bo", db => ask(edit db, "bo", 0s)) is none
  expect broken_rule("cy", db => ask(edit db, "bo", 0s)) == rule
  expect broken_rule("bo", db => ask(edit db, "bo", 0s - 1h)) == rule
  expect broken_after(24h, "bo", db => ask(edit db, "bo", 24h)) == rule
}

test "a request to take over stands until it's declined, its reader goes or the host changes" {
  expect broken_after(1h, "ann", db => db.takeover_requests.remove(("club", "bo"))) is none
  expect broken_after(1h, each("bo", "cy"), db => db.takeover_requests.remove(("club", "bo")))
    == "a request to take over stands until it's declined, its reader goes or the host changes"
}

test "every request to take over ends when the club gets a new host" {
  expect broken_after(336h, each("ann", "bo"), db => {
    install(edit db, "bo")
    ask(edit db, "cy", 0s)
  }) == "every request to take over ends when the club gets a new host"
}

test "a request to take over is from one of the club's readers" {
  rule = "a request to take over is from one of the club's readers"
  expect broken_rule("ed", db => ask(edit db, "ed", 0s)) == rule
  expect broken_after(1h, each("ann", "bo"), db => db.memberships.remove(("club", "bo"))) == rule
}
