// What `State.rules` asks about a change to names. `user_id` is whoever made the change.
import ./name_matching { likeness }
import ./roles { Role }
import ./state { State }

// A change that the server makes by itself has this in place of a user's id.
const server_id = ""

pub fn only_staff_name_others(before: State, after: State, user_id: Str, role: Int) -> Bool {
  after.names.all_changes(before.names, (member_id, _, _) => member_id == user_id)
    or role >= Role.staff.rank()
}

// A name is only removed with its club, since its person's comments stay after they've left.
pub fn changes_only_by_renaming_or_numbering(before: State, after: State, user_id: Str) -> Bool {
  after.shown_names.all_changes(before.shown_names, (key, old_name, new_name) => {
    (club_id, person_id) = key
    if new_name is none { return not after.clubs.has(club_id) }
    was = old_name else return true

    // For someone who rejoins, it's a change if their name isn't the one that they went with.
    name = after.names.get(user_id)
    has_renamed = name != before.names.get(user_id)
      or (before.parting_names.get(key) is some(parting_name) and name != parting_name)
    (person_id == user_id and has_renamed) or is_server_numbering(before, club_id, was, user_id)
  })
}

pub fn stays_while_they_are_out(before: State, after: State, user_id: Str) -> Bool {
  shown_names_stay = after.shown_names.all_changes(
    before.shown_names,
    (key, old_name, new_name) => {
      (some(was), some(_)) = (old_name, new_name) else return true
      after.memberships.has(key) or is_server_numbering(before, key.0, was, user_id)
    },
  )

  parting_names_stay = after.parting_names.all_changes(before.parting_names, (key, old_name, _) => {
    old_name is none or after.memberships.has(key) or not after.clubs.has(key.0)
  })

  shown_names_stay and parting_names_stay
}

// As it starts, the server numbers any matching names that an earlier release saved.
fn is_server_numbering(before: State, club_id: Str, old_name: Str, user_id: Str) -> Bool {
  user_id == server_id and has_a_match(before, club_id, old_name)
}

// This is no invariant, or the server couldn't start on such names in order to number them.
pub fn no_two_match(before: State, after: State) -> Bool {
  after.shown_names.all_changes(before.shown_names, (key, _, new_name) => {
    name = new_name else return true
    not has_a_match(after, key.0, name)
  })
}

fn has_a_match(db: State, club_id: Str, shown_name: Str) -> Bool {
  db.shown_names.count_by(it => it.likeness, (club_id, likeness(shown_name))) > 1
}
