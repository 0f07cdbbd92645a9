// What `State.rules` asks about a change to passes. `user_id` is whoever made the change.
import ./state { State }

pub fn stays_as_it_was_used(before: State, after: State) -> Bool {
  after.passes.all_old_rows(before.passes, _ => false)
}

pub fn is_own_and_starts_now(before: State, after: State, user_id: Str, now: Moment) -> Bool {
  after.passes.all_changes(before.passes, (key, _, pass) => {
    (_, reader_id) = key
    reader_id == user_id and pass?.used_at == now
  })
}
