// What `State.rules` asks about a change to hearts. `user_id` is whoever made the change.
import ./state { State }

pub fn only_giver_gives(before: State, after: State, user_id: Str) -> Bool {
  after.hearts.all_changes(before.hearts, (key, _, heart) => heart is none or key.1 == user_id)
}

pub fn only_giver_takes_back(before: State, after: State, user_id: Str) -> Bool {
  after.hearts.all_changes(before.hearts, (key, _, heart) => {
    (comment_id, giver_id) = key
    heart is not none or giver_id == user_id or is_deleted(before, after, comment_id)
  })
}

// A heart's key doesn't name its book, so this looks for the comment among those that changed.
fn is_deleted(before: State, after: State, comment_id: Str) -> Bool {
  not after.comments.all_changes(
    before.comments,
    (key, _, row) => key.1 != comment_id or row is not none,
  )
}
