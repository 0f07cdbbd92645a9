// When each reader was last active in a club. That's worked out from the rows that they've left, so
// a row that's removed stops counting.
import server/backend { User }
import ./access { VisibleComment }
import ./state { State }

pub data Activity { key reader_id: Text, last_active_at: Moment }

// This goes through all of a club's comments and hearts. So it leaves the page to say who is quiet,
// since an open screen runs a query that takes the time every two seconds.
export query for_club(user: User, db: State, club_id: Text) -> List<Activity> {
  // Only the club's readers are told, and they're told about just those who are in it.
  claim succeeds == (db.clubs.has(club_id) and db.memberships.has((club_id, user.id)))
  claim if succeeds { result.map(it => it.reader_id) == db.reader_ids(club_id) }

  // Each time is when that reader did something that counts, and they did nothing later.
  claim if succeeds {
    every shown in result {
      was_active(db, user.id, club_id, (shown.last_active_at, shown.reader_id))
    }
  }

  claim if succeeds {
    every shown in result {
      every at: Moment {
        if was_active(db, user.id, club_id, (at, shown.reader_id)) { at <= shown.last_active_at }
      }
    }
  }

  _ = access.club(db, user, club_id)
  latest = latest_of(deeds_in_club(db, user, club_id))
  db.reader_ids(club_id).map(reader_id => Activity {
    reader_id,
    last_active_at: latest.get(reader_id) else panic("every reader has joined"),
  })
}

// When someone did something, and their id.
pub type Deed = (Moment, Text)

fn deeds_in_club(db: State, user: User, club_id: Str) -> List<Deed> {
  claim every deed: Deed { result.has(deed) == was_active(db, user.id, club_id, deed) }

  book_ids = db.books.all_with_key(it => it.club, club_id).keys()
  joinings(db, club_id) + deeds_in_books(db, user, book_ids)
}

fn deeds_in_books(db: State, user: User, book_ids: [Text]) -> List<Deed> {
  claim every deed: Deed {
    result.has(deed) == any id in book_ids { took_part(db, user.id, id, deed) }
  }

  book_ids.flat_map(id => visible_deeds(db, user, id))
}

pub fn joinings(db: State, club_id: Str) -> List<Deed> {
  claim every deed: Deed {
    result.has(deed) == (db.memberships.get((club_id, deed.1))?.joined_at == deed.0)
  }

  db.memberships.all().under(club_id).to_list().map(((key, row)) => (row.joined_at, key.1))
}

// Someone else's sealed comment mustn't count, or its time would give away who wrote it.
fn visible_deeds(db: State, user: User, book_id: Str) -> List<Deed> {
  claim every deed: Deed { result.has(deed) == took_part(db, user.id, book_id, deed) }

  deeds_in(db, book_id, access.visible_comments(db, user, book_id))
}

// Returns a book's bookmarks and passes, and these of its comments with their hearts.
pub fn deeds_in(db: State, book_id: Str, comments: [VisibleComment]) -> List<Deed> {
  claim every deed: Deed {
    result.has(deed)
      == (moved_or_passed(db, book_id, deed) or comments.any(it => wrote_or_hearted(db, it, deed)))
  }

  db.bookmarks.all().under(book_id).to_list().map(((key, bookmark)) => (bookmark.moved_at, key.1))
    + db.passes.all().under(book_id).to_list().map(((key, pass)) => (pass.used_at, key.1))
    + comments.flat_map(it => deeds_on(db, it))
}

fn deeds_on(db: State, visible: VisibleComment) -> List<Deed> {
  claim every deed: Deed { result.has(deed) == wrote_or_hearted(db, visible, deed) }

  var deeds =
    db.hearts.all().under(visible.id).to_list().map(((key, given_at)) => (given_at, key.1))
  deeds.push((visible.comment.written_at, visible.writer_id))
  deeds
}

// Returns the time of each person's latest deed, by their id.
fn latest_of(deeds: [Deed]) -> Map<Text, Moment> {
  claim every (at, person_id) in deeds { result.get(person_id) is some(last) and at <= last }
  claim every person_id, last in result { deeds.has((last, person_id)) }

  var latest = Map<Text, Moment>()
  for (at, person_id) in deeds {
    if latest.get(person_id) is not some(known) or known < at { latest[person_id] = at }
  }

  latest
}

// ## What counts, for the claims

// Whether this is something that counts, as far as the viewer may know.
pub spec fn was_active(db: State, viewer_id: Str, club_id: Str, deed: Deed) -> Bool {
  db.memberships.get((club_id, deed.1))?.joined_at == deed.0 or any book_id: Text {
    db.books.get(book_id)?.club_id == club_id and took_part(db, viewer_id, book_id, deed)
  }
}

spec fn took_part(db: State, viewer_id: Str, book_id: Str, deed: Deed) -> Bool {
  moved_or_passed(db, book_id, deed) or any id: Text {
    access.seen_by(db, viewer_id, book_id, id) is some(seen) and wrote_or_hearted(db, seen, deed)
  }
}

spec fn moved_or_passed(db: State, book_id: Str, deed: Deed) -> Bool {
  db.bookmarks.get((book_id, deed.1))?.moved_at == deed.0
    or db.passes.get((book_id, deed.1))?.used_at == deed.0
}

spec fn wrote_or_hearted(db: State, seen: VisibleComment, deed: Deed) -> Bool {
  deed == (seen.comment.written_at, seen.writer_id) or db.hearts.get((seen.id, deed.1)) == deed.0
}
