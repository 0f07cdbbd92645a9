// How each club shows each person. That's saved when they join or change their name, so that
// nothing that someone else does can change it.
import ./account
import ./name_matching { likeness, without_nonprinting }
import ./state { State }

pub fn of(db: State, club_id: Str, person_id: Str) -> Text {
  db.shown_names.get((club_id, person_id)) else panic("everyone whom a club shows has a name there")
}

// Call this once someone has joined. If they're back with the name that they went with, they're
// shown as they were.
pub fn give(edit db: State, club_id: Str, person_id: Str) {
  has_renamed = db.parting_names.get((club_id, person_id)) is some(name)
    and name != account.name_of(db, person_id)
  db.parting_names.remove((club_id, person_id))
  if has_renamed or not db.shown_names.has((club_id, person_id)) {
    choose(edit db, club_id, person_id)
  }
}

// Call this as someone goes. The club goes by the name that they have now, until they rejoin.
pub fn hold(edit db: State, club_id: Str, person_id: Str) {
  if not db.parting_names.has((club_id, person_id)) {
    db.parting_names.insert((club_id, person_id), account.name_of(db, person_id))
  }
}

// Each key is a club and a person, who needn't be in it. Anyone who has a name there keeps it.
pub fn give_in_order(edit db: State, keys: [(Text, Text)]) {
  for (club_id, person_id) in keys {
    invariant new_names_match_nobody(old db, db)
    invariant every key: (Text, Text) {
      if (old db).shown_names.get(key) is some(name) { db.shown_names.get(key) == name }
    }

    if not db.shown_names.has((club_id, person_id)) { choose(edit db, club_id, person_id) }
  }
}

// Call this once someone has changed their name.
pub fn renew(edit db: State, person_id: Str) {
  for (club_id, _) in db.shown_names.all_with_key(it => it.person, person_id).keys() {
    invariant new_names_match_nobody(old db, db)
    invariant every key: (Text, Text) {
      db.shown_names.get(key) == (old db).shown_names.get(key)
        or (key.1 == person_id and db.memberships.has(key) and db.shown_names.has(key))
    }

    if db.memberships.has((club_id, person_id)) { choose(edit db, club_id, person_id) }
  }
}

// Only a name that an earlier release saved can match someone else's.
pub fn number_if_matching(edit db: State, club_id: Str, person_id: Str) {
  shown = of(db, club_id, person_id)
  if db.shown_names.count_by(it => it.likeness, (club_id, likeness(shown))) > 1 {
    choose(edit db, club_id, person_id, lowest: 2)
  }
}

// Saves their own name, or the one that they went with, with the lowest number that it needs to
// match nobody else's. Number 1 is the name by itself.
pub fn choose(edit db: State, club_id: Str, person_id: Str, lowest: Int = 1) {
  // Nobody else's name changes, and no two come to match.
  claim db.shown_names.differs_only_at((old db).shown_names, (club_id, person_id))
  claim db.shown_names.get((club_id, person_id)) is some(chosen)
    and holders(db, club_id, likeness(chosen)) <= 1
  claim every club: Text, other: Text {
    holders(db, club, other) <= max(1, holders(old db, club, other))
  }

  db.shown_names.remove((club_id, person_id))  // Their own old name isn't in the way.
  prove every club: Text, other: Text { holders(db, club, other) <= holders(old db, club, other) }

  name = db.parting_names.get((club_id, person_id)) else account.name_of(db, person_id)
  var number = lowest, shown = numbered(name, lowest)
  while db.shown_names.count_by(it => it.likeness, (club_id, likeness(shown))) > 0 {
    number += 1
    shown = numbered(name, number)
  }

  spec without = db
  spec like = likeness(shown)
  prove holders(without, club_id, like) == 0
  db.shown_names.insert((club_id, person_id), shown)
  prove holders(db, club_id, like) <= 1
  prove every club: Text, other: Text {
    (club == club_id and other == like) or holders(db, club, other) == holders(without, club, other)
  }
}

fn numbered(name: Str, number: Int) -> Text {
  if number == 1 { name } else { "{without_nonprinting(name)} ({number})" }
}

spec fn new_names_match_nobody(before: State, after: State) -> Bool {
  every key: (Text, Text) {
    if after.shown_names.get(key) is some(name)
        and before.shown_names.get(key) != name
        and likeness(name) returns like {
      holders(after, key.0, like) <= 1
    }
  }
}

// How many people the club shows under a name with this likeness.
spec fn holders(db: State, club_id: Str, like: Str) -> Int {
  db.shown_names.rows_with(it => it.likeness, (club_id, like)).size()
}
