// When each reader was last active in a club. That's worked out from the rows that they've left, so
// a row that's removed stops counting.
import server/backend { User }
import ./access { VisibleComment }
import ./state { State }

pub data Activity { key reader_id: Text, last_active_at: Moment }

// This goes through all of a club's comments and hearts. So it leaves the page to say who is quiet,
// since an open screen runs a query that takes the time every two seconds.
export query for_club(user: User, db: State, club_id: Text) -> List<Activity> {
  // Someone else's sealed comment mustn't count, or its time would give away who wrote it.
  deeds = access.books_of(db, user, club_id)
    .flat_map(((book_id, _)) => deeds_in(db, book_id, access.visible_comments(db, user, book_id)))
  latest = latest_of(deeds)
  db.memberships.all().under(club_id).to_list().map((((_, reader_id), membership)) => Activity {
    reader_id,
    last_active_at: max(membership.joined_at, latest.get(reader_id) else membership.joined_at),
  })
}

// When someone did something, and their id.
pub type Deed = (Moment, Text)

// Returns a book's bookmarks and passes, and these of its comments with their hearts.
pub fn deeds_in(db: State, book_id: Str, comments: [VisibleComment]) -> List<Deed> {
  db.bookmarks.all().under(book_id).to_list().map(((key, bookmark)) => (bookmark.moved_at, key.1))
    + db.passes.all().under(book_id).to_list().map(((key, pass)) => (pass.used_at, key.1))
    + comments.map(it => (it.comment.written_at, it.writer_id))
    + comments.flat_map(it => hearts_on(db, it.id))
}

fn hearts_on(db: State, comment_id: Str) -> List<Deed> {
  db.hearts.all().under(comment_id).to_list().map(((key, given_at)) => (given_at, key.1))
}

// Returns the time of each person's latest deed, by their id.
fn latest_of(deeds: [Deed]) -> Map<Text, Moment> {
  var latest = Map<Text, Moment>()
  for (at, person_id) in deeds {
    if latest.get(person_id) is not some(known) or known < at { latest[person_id] = at }
  }

  latest
}
