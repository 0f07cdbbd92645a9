// Brings the names in clubs that an earlier release saved up to date. None of this changes a club
// that has only been saved by this one.
import server/backend { User }
import server/rules
import ./access
import ./account
import ./activity { Deed }
import ./name_matching { likeness, without_nonprinting }
import ./shown_names
import ./state { database, State }

// Call this before serving. If the server is stopped partway, its next start does the rest.
pub fn bring_up_to_date() {
  // These two have to go in this order, since the second finds people by the names that the first
  // saves.
  name_unnamed_clubs()
  save_missing_parting_names()

  // This one could go anywhere. The first makes no names that match, and the second changes
  // nobody's last known name.
  number_matching_names()
}

// ## Clubs from before names were numbered

fn name_unnamed_clubs() {
  db = database.state()
  unnamed = db.clubs.keys_in(:all).filter(id => db.shown_names.count_under(id) == 0)
  for club_ids in unnamed.chunks(50) {
    database.change(rules.no_caller(), (state, _) => name_everyone(edit state, club_ids))
  }
}

fn name_everyone(edit db: State, club_ids: [Text]) {
  keys =
    club_ids.flat_map(id => sightings(db, id).sorted().map(((_, person_id)) => (id, person_id)))
  name_in_order(edit db, keys)
}

// Returns the times at which people are known to have been in the club. Leaving erases when someone
// joined, so their other rows stand in for that. A sealed comment doesn't, or a namesake's number
// would give away that it's there, and who wrote it.
fn sightings(db: State, club_id: Str) -> List<Deed> {
  var seen = activity.joinings(db, club_id)
  for book_id in db.books.all_with_key(it => it.club, club_id).keys() {
    seen += activity.deeds_in(db, book_id, access.open_comments(db, book_id))
  }

  seen
}

// Call this when a line has moved. Someone who had left nothing but sealed comments isn't among the
// `sightings`, so they need a name as soon as one of those opens.
pub fn name_revealed_writers(edit db: State, user: User, book_id: Str) {
  club_id = access.book(db, user, book_id).club_id
  var keys = List<(Text, Text)>()
  for row in db.comments.all().under(book_id) {
    if db.shown_names.has((club_id, row.value().owner)) { continue }
    visible = access.visible_comment(db, user, book_id, row.key().1) else continue
    keys.push((club_id, visible.writer_id))
  }

  name_in_order(edit db, keys)
}

// Each key is a club and a person, who needn't be in it. Anyone who has a name there keeps it.
fn name_in_order(edit db: State, keys: [(Text, Text)]) {
  for (club_id, person_id) in keys {
    invariant shown_names.new_names_match_nobody(old db, db)
    invariant every key: (Text, Text) {
      if (old db).shown_names.get(key) is some(name) { db.shown_names.get(key) == name }
    }

    if not db.shown_names.has((club_id, person_id)) {
      own_name = last_known_name(db, club_id, person_id)
      shown_names.save_distinct(edit db, club_id, person_id, own_name)
    }
  }
}

// This is the name that they went with, if they're out of the club.
fn last_known_name(db: State, club_id: Str, person_id: Str) -> Text {
  db.parting_names.get((club_id, person_id)) else account.name_of(db, person_id)
}

// ## People who left before parting names were saved

fn save_missing_parting_names() {
  for keys in unrecorded_leavers(database.state()).chunks(500) {
    database.change(rules.no_caller(), (state, _) => {
      for (club_id, person_id) in keys {
        shown_names.save_parting_name(edit state, club_id, person_id)
      }
    })
  }
}

// Each key is a club and a person. That includes those whom `name_revealed_writers` has yet to
// name.
fn unrecorded_leavers(db: State) -> List<(Text, Text)> {
  var known = Set.of(db.shown_names.keys_in(:all))
  for (book_id, book) in db.books.all().to_list() {
    for row in db.comments.all().under(book_id) { known.add((book.club_id, row.value().owner)) }
  }

  known.keys().filter(key => not db.memberships.has(key) and not db.parting_names.has(key))
}

// ## Names that only a nonprinting character told apart

fn number_matching_names() {
  db = database.state()
  for club_id in db.clubs.keys_in(:all) {
    for person_id in namesakes(db, club_id) {
      database.change(
        rules.no_caller(),
        (state, _) => number_if_matching(edit state, club_id, person_id),
      )
    }
  }
}

// They get a number even if their bare name has come free, since they haven't asked for it.
fn number_if_matching(edit db: State, club_id: Str, person_id: Str) {
  shown = shown_names.of(db, club_id, person_id)
  if db.shown_names.count_by(it => it.likeness, (club_id, likeness(shown))) > 1 {
    numbered = shown_names.with_free_number(db, club_id, last_known_name(db, club_id, person_id))
    shown_names.save_distinct(edit db, club_id, person_id, numbered)
  }
}

// Returns everyone whose name matches that of someone with a better right to it. A name with no
// nonprinting character comes first, then someone who has left, and then the readers in the order
// of joining.
fn namesakes(db: State, club_id: Str) -> List<Text> {
  people = db.shown_names.all().under(club_id).to_list().sorted_by(((key, name)) => {
    (without_nonprinting(name) != name, db.memberships.get(key)?.joined_at else Moment.epoch())
  })

  var taken = Set<Text>(), later = List<Text>()
  for ((_, person_id), name) in people {
    if not taken.add(likeness(name)) { later.push(person_id) }
  }

  later
}
