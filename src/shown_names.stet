// How each club shows each person. That's saved when they join or change their name, so that
// nothing that someone else does can change it.
import ./account
import ./name_matching { likeness, without_nonprinting }
import ./state { State }

pub fn of(db: State, club_id: Str, person_id: Str) -> Text {
  db.shown_names.get((club_id, person_id)) else panic("everyone whom a club shows has a name there")
}

// ## Joining, leaving and renaming

// Call this once someone has joined. If they're back with the name that they went with, they're
// shown as they were.
pub fn name_on_joining(edit db: State, club_id: Str, person_id: Str) {
  name = account.name_of(db, person_id)
  has_renamed = db.parting_names.get((club_id, person_id)) is some(went_as) and went_as != name
  db.parting_names.remove((club_id, person_id))
  if has_renamed or not db.shown_names.has((club_id, person_id)) {
    save_distinct(edit db, club_id, person_id, name)
  }
}

// Call this as someone goes. The club goes by the name that they have now, until they rejoin.
pub fn save_parting_name(edit db: State, club_id: Str, person_id: Str) {
  if not db.parting_names.has((club_id, person_id)) {
    db.parting_names.insert((club_id, person_id), account.name_of(db, person_id))
  }
}

// Call this once someone has changed their name. The clubs that they've left don't follow.
pub fn rename_in_own_clubs(edit db: State, person_id: Str, name: Str) {
  for (club_id, _) in db.shown_names.all_with_key(it => it.person, person_id).keys() {
    invariant new_names_match_nobody(old db, db)
    invariant every key: (Text, Text) {
      db.shown_names.get(key) == (old db).shown_names.get(key)
        or (key.1 == person_id and db.memberships.has(key) and db.shown_names.has(key))
    }

    if db.memberships.has((club_id, person_id)) { save_distinct(edit db, club_id, person_id, name) }
  }
}

// ## Telling namesakes apart

// Shows them under this name, with a number if it matches someone else's.
pub fn save_distinct(edit db: State, club_id: Str, person_id: Str, name: Str) {
  // Nobody else's name changes, and no two come to match.
  claim db.shown_names.differs_only_at((old db).shown_names, (club_id, person_id))
  claim db.shown_names.get((club_id, person_id)) is some(chosen)
    and holders(db, club_id, likeness(chosen)) <= 1
  claim every club: Text, other: Text {
    holders(db, club, other) <= max(1, holders(old db, club, other))
  }

  db.shown_names.remove((club_id, person_id))  // Their own old name isn't in the way.
  prove every club: Text, other: Text { holders(db, club, other) <= holders(old db, club, other) }

  shown: Text = if is_taken(db, club_id, name) { with_free_number(db, club_id, name) } else { name }

  spec without = db
  spec like = likeness(shown)
  prove holders(without, club_id, like) == 0
  db.shown_names.insert((club_id, person_id), shown)
  prove holders(db, club_id, like) <= 1
  prove every club: Text, other: Text {
    (club == club_id and other == like) or holders(db, club, other) == holders(without, club, other)
  }
}

// Adds the lowest number from 2 with which the name matches nobody's in the club.
pub fn with_free_number(db: State, club_id: Str, name: Str) -> Text {
  stem = without_nonprinting(name)
  var number = 2
  loop {
    numbered: Text = "{stem} ({number})"
    if not is_taken(db, club_id, numbered) { return numbered }
    number += 1
  }
}

fn is_taken(db: State, club_id: Str, name: Str) -> Bool {
  db.shown_names.count_by(it => it.likeness, (club_id, likeness(name))) > 0
}

// ## For the claims

pub spec fn new_names_match_nobody(before: State, after: State) -> Bool {
  every key: (Text, Text) {
    if after.shown_names.get(key) is some(name)
        and before.shown_names.get(key) != name
        and likeness(name) returns like {
      holders(after, key.0, like) <= 1
    }
  }
}

// How many people the club shows under a name with this likeness.
spec fn holders(db: State, club_id: Str, like: Str) -> Int {
  db.shown_names.rows_with(it => it.likeness, (club_id, like)).size()
}
