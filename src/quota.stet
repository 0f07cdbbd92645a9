// How much one account may write in a day. All the clubs share the server's memory, so without a
// limit anyone could fill it.
import calls
import server/backend { User }
import ./records { daily_limit, Tally }
import ./state { State }

// Call this in each mutation that adds a club, a book, a comment or a request to take over,
// rewrites a comment, or saves a change to a schedule.
pub fn spend(edit db: State, user: User, now: Moment) {
  if db.tallies.get(user.id) is some(tally) and now < tally.since + 24h {
    if tally.count == daily_limit {
      fail calls.invalid("That's as much as one person can write in a day. Try again tomorrow.")
    }

    db.tallies.put(user.id, Tally { ..tally, count: tally.count + 1 })
  } else {
    db.tallies.put(user.id, Tally { since: now, count: 1 })
  }
}

pub spec fn is_spent(db: State, user_id: Str, now: Moment) -> Bool {
  db.tallies.get(user_id) is some(tally) and now < tally.since + 24h and tally.count >= 500
}
