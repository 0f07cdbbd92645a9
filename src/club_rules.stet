// What `State.rules` asks about a change to clubs. `user_id` is whoever made the change.
import ./records { Club }
import ./state { State }

pub fn only_host_changes_club(before: State, after: State, user_id: Str, now: Moment) -> Bool {
  after.clubs.all_changes(before.clubs, (id, old_club, new_club) => match old_club {
    some(club) => club.host_id == user_id
      or (new_club == Club { ..club, host_id: user_id } and has_waited(before, id, user_id, now))
    none => new_club?.host_id == user_id
  })
}

// This doesn't call takeovers.stet, so that a slip there can't shorten the wait here as well.
fn has_waited(db: State, club_id: Str, user_id: Str, now: Moment) -> Bool {
  db.takeover_requests.get((club_id, user_id)) is some(request) and now >= request.asked_at + 336h
}

// A host who can't sign in would hold the club up until someone took over.
pub fn new_host_can_sign_in(before: State, after: State, is_disabled: fn(Str) -> Bool) -> Bool {
  after.clubs.all_changes(before.clubs, (_, old_club, new_club) => {
    (some(was), some(club)) = (old_club, new_club) else return true
    club.host_id == was.host_id or not is_disabled(club.host_id)
  })
}

pub fn only_reader_or_host_changes_membership(before: State, after: State, user_id: Str) -> Bool {
  after.memberships.all_changes(before.memberships, (key, _, membership) => {
    (club_id, reader_id) = key
    reader_id == user_id or (membership is none and before.clubs.get(club_id)?.host_id == user_id)
  })
}

pub fn only_host_changes_book(before: State, after: State, user_id: Str) -> Bool {
  after.books.all_changes(before.books, (_, old_book, new_book) => {
    (old_book is not some(was) or before.clubs.get(was.club_id)?.host_id == user_id)
      and (new_book is not some(book) or before.clubs.get(book.club_id)?.host_id == user_id)
  })
}

// Otherwise someone who hosts two clubs could show one's comments to the other, or move a line by
// the other's bookmarks.
pub fn book_stays_in_its_club(before: State, after: State) -> Bool {
  after.books.all_changes(before.books, (_, old_book, new_book) => {
    (some(was), some(book)) = (old_book, new_book) else return true
    book.club_id == was.club_id
  })
}

pub fn club_with_books_stays(before: State, after: State) -> Bool {
  after.clubs.all_changes(before.clubs, (id, _, club) => {
    club is not none or after.books.count_by(it => it.club, id) == 0
  })
}

// Other rules say that each of these rows is the user's own. This one goes by how things stood
// before the change, and is no invariant, since the rows outlast their reader's membership.
pub fn only_readers_take_part(before: State, after: State, user_id: Str) -> Bool {
  after.passes.all_changes(before.passes, (key, _, _) => is_reader_of(before, key.0, user_id))
    and after.comments.all_changes(
      before.comments,
      (key, _, _) => is_reader_of(before, key.0, user_id),
    )
    and after.bookmarks.all_changes(
      before.bookmarks,
      (key, _, _) => is_reader_of(before, key.0, user_id),
    )
}

fn is_reader_of(db: State, book_id: Str, user_id: Str) -> Bool {
  db.books.get(book_id) is some(book) and db.memberships.has((book.club_id, user_id))
}

pub fn host_is_a_reader(before: State, after: State) -> Bool {
  new_hosts_are_readers = after.clubs.all_changes(before.clubs, (id, old_club, new_club) => {
    club = new_club else return true
    old_club?.host_id == club.host_id or after.memberships.has((id, club.host_id))
  })

  no_host_has_left = after.memberships.all_changes(before.memberships, (key, _, membership) => {
    (club_id, reader_id) = key
    membership is not none or after.clubs.get(club_id)?.host_id != reader_id
  })

  new_hosts_are_readers and no_host_has_left
}
