// What `State.rules` asks about requests to take over. `user_id` is whoever made the change.
import ./state { State }

pub fn is_own_and_starts_now(before: State, after: State, user_id: Str, now: Moment) -> Bool {
  after.takeover_requests.all_changes(before.takeover_requests, (key, old_request, new_request) => {
    request = new_request else return true
    old_request is none and key.1 == user_id and request.asked_at == now
  })
}

pub fn stands_until_it_is_ended(before: State, after: State, user_id: Str) -> Bool {
  after.takeover_requests.all_changes(before.takeover_requests, (key, _, request) => {
    host_id = before.clubs.get(key.0)?.host_id
    request is not none
      or host_id == user_id
      or not after.memberships.has(key)
      or after.clubs.get(key.0)?.host_id != host_id
  })
}

// Otherwise a new host could be replaced before they'd had 14 days to decline.
pub fn none_outlasts_the_host(before: State, after: State) -> Bool {
  after.clubs.all_changes(before.clubs, (id, old_club, new_club) => {
    was = old_club else return true
    new_club?.host_id == was.host_id or after.takeover_requests.count_under(id) == 0
  })
}

// Otherwise someone could wait out of the host's sight, and then rejoin to take over.
pub fn is_from_a_reader(before: State, after: State) -> Bool {
  askers_are_readers = after.takeover_requests.all_changes(
    before.takeover_requests,
    (key, _, request) => request is none or after.memberships.has(key),
  )

  no_asker_has_left = after.memberships.all_changes(
    before.memberships,
    (key, _, membership) => membership is not none or not after.takeover_requests.has(key),
  )

  askers_are_readers and no_asker_has_left
}
