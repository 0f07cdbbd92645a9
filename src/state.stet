// What the server saves, and the rules that it follows. Rows are held in memory, and each change is
// synced to a log on disk before the reply is sent.
import server/members
import server/private_rows { Private }
import server/saved_state
import server/store
import ./club_rules
import ./comment_rules
import ./heart_rules
import ./line_rules
import ./name_rules
import ./pass_rules
import ./quota_rules
import ./reading_rules
import ./records {
  Alarm, AlarmIndexes, Book, BookIndexes, Bookmark, Club, ClubIndexes, Comment, Membership,
  MembershipIndexes, Pass, ShownNameIndexes, TakeoverRequest, Tally,
}
import ./roles { Role }
import ./schedule_rules
import ./takeover_rules

// A form shows the message that follows each `where`.
pub type UserName = Text
  where not it.is_blank() and it.char_count() <= 100, "Enter a name of up to 100 characters."

pub type State {
  // By user id. A club shows `shown_names` instead, and never an email address.
  pub names: store.Table<Text, UserName> = store.Table(),

  // By id.
  pub clubs: store.Table<Text, Club, store.InMemory, ClubIndexes> = store.Table(),

  // By club and reader.
  pub memberships: store.Table<(Text, Text), Membership, store.InMemory, MembershipIndexes> =
    store.Table(),
  pub takeover_requests: store.Table<(Text, Text), TakeoverRequest> = store.Table(),

  // By club and person, for those who have left too.
  pub shown_names: store.Table<(Text, Text), Text, store.InMemory, ShownNameIndexes> =
    store.Table(),

  // By club and person, for those who have left: their own name when they went. No query shows
  // these, since one can be of someone who left nothing but a sealed comment.
  pub parting_names: store.Table<(Text, Text), Text> = store.Table(),

  // By id, which puts them in the order that they were added.
  pub books: store.Table<Text, Book, store.InMemory, BookIndexes> = store.Table(),

  // By book and a checkpoint's time, until that comes. One can outlast its checkpoint.
  pub alarms: store.Table<(Text, Moment), Alarm, store.InMemory, AlarmIndexes> = store.Table(),

  // By book and reader.
  pub bookmarks: store.Table<(Text, Text), Bookmark> = store.Table(),
  pub passes: store.Table<(Text, Text), Pass> = store.Table(),

  // By book and id. Only access.stet and the rules can look inside one.
  pub comments: store.Table<(Text, Text), Private<Comment>> = store.Table(),

  // By comment and reader: when they gave it.
  pub hearts: store.Table<(Text, Text), Moment> = store.Table(),

  // By book, reader and chapter: the id of the newest comment that they've been shown there.
  pub read_marks: store.Table<(Text, Text, Int), Text> = store.Table(),

  // By user id. No query shows these, since they count sealed comments too.
  pub tallies: store.Table<Text, Tally> = store.Table(),
}

pub State is store.Tables

// The rules and the mutations both call this and `finished`, so only their claims would notice a
// mistake in them.
pub fn State.reader_ids(self, club_id: Str) -> List<Text> {
  claim every id: Text { result.has(id) == @memberships.has((club_id, id)) }

  @memberships.keys_in(:under(club_id)).map(key => key.1)
}

// Returns the last chapter of a book that a reader has finished. Their saved bookmark can be past
// its end, if it was shortened while they were out of the club.
pub fn State.finished(self, book_id: Str, reader_id: Str) -> Int {
  claim if @bookmarks.get((book_id, reader_id)) is some(bookmark) {
    result == bookmark.chapter
      or (result < bookmark.chapter and @books.get(book_id)?.details.chapter_count == result)
  } else {
    result == 0
  }

  // Nobody is ever at a chapter that the book doesn't have.
  claim if @books.get(book_id) is some(book) { result <= book.details.chapter_count }

  chapter = @bookmarks.get((book_id, reader_id))?.chapter else 0
  book = @books.get(book_id) else return chapter
  min(chapter, book.details.chapter_count)
}

pub const database = saved_state.Database<State>.new()

// Users sign in with an email address that they've shown is theirs. Their session is in a cookie.
pub const store_options: saved_state.Options = saved_state.Options {
  members: members.Options {
    token_transport: :cookie,
    names: :confirmed_emails,
    // So that an admin who leaves can be removed by another. Any admin can then demote or disable
    // the rest, so say that in your README.
    top_role: Role.admin.rank(),
  },
}

pub State is saved_state.Stored {
  keeps_members = true
  keeps_jobs = true
  staff_role = Role.staff.rank()  // The lowest rank for an export that takes `Staff`.

  // This runs after every change, whichever mutation, job or sign-up made it. If a rule is broken,
  // nothing is saved. `stet prove` shows that no mutation can break one that has a
  // `proved require`.
  //
  // Their order matters. If a change breaks several, only the first is reported, and that's the one
  // that the rules' tests expect.
  fn rules(before: State, after: State, edit tx: saved_state.Tx) {
    // A new table won't compile until it's listed here, as a reminder to give it a rule.
    State {
      names: _,
      clubs: _,
      memberships: _,
      takeover_requests: _,
      shown_names: _,
      parting_names: _,
      books: _,
      alarms: _,
      bookmarks: _,
      passes: _,
      comments: _,
      hearts: _,
      read_marks: _,
      tallies: _,
    } = after

    // ## Accounts

    tx.guard_rule(
      "only staff can set someone else's name",
      name_rules.only_staff_name_others(before, after, tx.user_id, tx.role),
    )

    // ## Clubs, their hosts and their readers

    only_host_changes_club = tx.keeps_rule(
      "only its host can change a club, apart from a takeover that's due",
      club_rules.only_host_changes_club(before, after, tx.user_id, tx.now),
    )
    proved require only_host_changes_club

    wait_starts_on_asking = tx.keeps_rule(
      "only you can ask to take over, and your wait starts when you do",
      takeover_rules.is_own_and_starts_now(before, after, tx.user_id, tx.now),
    )
    proved require wait_starts_on_asking

    request_stands = tx.keeps_rule(
      "a request to take over stands until it's declined, its reader goes or the host changes",
      takeover_rules.stands_until_it_is_ended(before, after, tx.user_id),
    )
    proved require request_stands

    new_host_ends_requests = tx.keeps_rule(
      "every request to take over ends when the club gets a new host",
      takeover_rules.none_outlasts_the_host(before, after),
    )
    proved require new_host_ends_requests

    new_host_can_sign_in = tx.keeps_rule(
      "a club is never handed to a disabled account",
      club_rules.new_host_can_sign_in(before, after, id => tx.members.get(id)?.disabled == true),
    )
    proved require new_host_can_sign_in

    only_reader_or_host_changes_membership = tx.keeps_rule(
      "you join a club yourself, and only you or its host can take you out",
      club_rules.only_reader_or_host_changes_membership(before, after, tx.user_id),
    )
    proved require only_reader_or_host_changes_membership

    // ## Shown names

    name_changes_for_a_reason = tx.keeps_rule(
      "a shown name only changes if you rename or rejoin renamed, or the server numbers a match",
      name_rules.changes_only_by_renaming_or_numbering(before, after, tx.user_id),
    )
    proved require name_changes_for_a_reason

    leavers_name_stays = tx.keeps_rule(
      "nobody can change how a club names them while they're out of it",
      name_rules.stays_while_they_are_out(before, after, tx.user_id),
    )
    proved require leavers_name_stays

    no_two_names_match = tx.keeps_rule(
      "no two people in a club are shown under matching names",
      name_rules.no_two_match(before, after),
    )
    proved require no_two_names_match

    // ## Books

    only_host_changes_book = tx.keeps_rule(
      "only its club's host can add or change a book",
      club_rules.only_host_changes_book(before, after, tx.user_id),
    )
    proved require only_host_changes_book

    book_stays_in_its_club =
      tx.keeps_rule("a book stays in its club", club_rules.book_stays_in_its_club(before, after))
    proved require book_stays_in_its_club

    club_with_books_stays = tx.keeps_rule(
      "a club that has a book can't be deleted",
      club_rules.club_with_books_stays(before, after),
    )
    proved require club_with_books_stays

    // ## Bookmarks and passes

    only_reader_moves_bookmark = tx.keeps_rule(
      "only you can move your bookmark",
      reading_rules.only_reader_moves_bookmark(before, after, tx.user_id),
    )
    proved require only_reader_moves_bookmark

    used_pass_stays = tx.keeps_rule(
      "a pass can't be used again or cut short",
      pass_rules.stays_as_it_was_used(before, after),
    )
    proved require used_pass_stays

    only_reader_uses_pass = tx.keeps_rule(
      "only you can use your pass, and it starts when you do",
      pass_rules.is_own_and_starts_now(before, after, tx.user_id, tx.now),
    )
    proved require only_reader_uses_pass

    // ## The line

    waits_for_passes = tx.keeps_rule(
      "the line never moves during a pass",
      line_rules.never_moves_during_a_pass(before, after, tx.now),
    )
    proved require waits_for_passes

    never_moves_backward =
      tx.keeps_rule("the line never moves backward", line_rules.never_moves_backward(before, after))
    proved require never_moves_backward

    passes_few_enough = tx.keeps_rule(
      "the line never passes more unfinished readers than the host allowed",
      line_rules.passes_few_enough(before, after),
    )
    proved require passes_few_enough

    someone_has_finished = tx.keeps_rule(
      "the line never opens a chapter that nobody has finished",
      line_rules.follows_a_reader(before, after),
    )
    proved require someone_has_finished

    waits_until_due = tx.keeps_rule(
      "the line never opens a chapter before it's due, unless everyone has finished it",
      line_rules.waits_until_due(before, after, tx.now),
    )
    proved require waits_until_due

    // ## Schedules

    due_times_are_kept = tx.keeps_rule(
      "a due time isn't brought forward to less than 72 hours away, or taken away before it comes",
      schedule_rules.due_times_are_kept(before, after, tx.now),
    )
    proved require due_times_are_kept

    new_times_are_ahead = tx.keeps_rule(
      "a checkpoint's new time is in the future",
      schedule_rules.new_times_are_ahead(before, after, tx.now),
    )
    proved require new_times_are_ahead

    // ## Comments, and who may take part

    only_writer_writes = tx.keeps_rule(
      "nobody can write in your name or change your words",
      comment_rules.only_writer_writes(before, after, tx.user_id),
    )
    proved require only_writer_writes

    stays_on_its_chapter = tx.keeps_rule(
      "a comment stays on its chapter",
      comment_rules.stays_on_its_chapter(before, after),
    )
    proved require stays_on_its_chapter

    only_writer_or_host_removes = tx.keeps_rule(
      "only its writer can remove a comment, or the host once it's open",
      comment_rules.only_writer_or_host_removes(before, after, tx.user_id),
    )
    proved require only_writer_or_host_removes

    only_readers_take_part = tx.keeps_rule(
      "only its club's readers can use a pass, comment or move a bookmark in a book",
      club_rules.only_readers_take_part(before, after, tx.user_id),
    )
    proved require only_readers_take_part

    starts_within_its_book = tx.keeps_rule(
      "nothing new is written past a book's end",
      comment_rules.starts_within_its_book(before, after),
    )
    proved require starts_within_its_book

    // ## Hearts and read marks

    only_giver_gives_heart = tx.keeps_rule(
      "nobody can give a heart in your name",
      heart_rules.only_giver_gives(before, after, tx.user_id),
    )
    proved require only_giver_gives_heart

    only_giver_takes_heart_back = tx.keeps_rule(
      "only you can take your heart away, unless its comment is deleted",
      heart_rules.only_giver_takes_back(before, after, tx.user_id),
    )
    proved require only_giver_takes_heart_back

    only_reader_marks_as_read = tx.keeps_rule(
      "only you can say which comments you've read",
      reading_rules.only_reader_marks_as_read(before, after, tx.user_id),
    )
    proved require only_reader_marks_as_read

    // ## The daily limit

    writing_is_counted = tx.keeps_rule(
      "what you write counts toward your daily limit",
      quota_rules.writing_is_counted(before, after, tx.user_id),
    )
    proved require writing_is_counted

    tally_lasts_a_day = tx.keeps_rule(
      "only you add to your tally, and it only starts over after a day",
      quota_rules.tally_lasts_a_day(before, after, tx.user_id, tx.now),
    )
    proved require tally_lasts_a_day
  }

  // These are proved too, and a new release tests them on the rows that it starts with.
  fn invariants(before: State, after: State, edit checks: saved_state.Checks) {
    host_is_a_reader = checks.keeps_rule(
      "a club's host is one of its readers",
      club_rules.host_is_a_reader(before, after),
    )
    proved require host_is_a_reader

    asker_is_a_reader = checks.keeps_rule(
      "a request to take over is from one of the club's readers",
      takeover_rules.is_from_a_reader(before, after),
    )
    proved require asker_is_a_reader
  }
}
