// A book's reading schedule, and how its host changes it.
import calls { Edit }
import server/backend { Now, Tx, User }
import ./access
import ./due_times
import ./quota
import ./records { Book, Checkpoint, max_checkpoints, Schedule }
import ./schedule_mail
import ./schedule_rules
import ./state { State }

// A row of the host's form. Only the form uses `id`, to tell its rows apart.
pub data Entry { key id: Int, chapter: Int, due_at: Moment }

pub data CheckpointView { entry: Entry, is_due: Bool }

// Returns the next checkpoint first.
export query for_book(user: User, now: Now, db: State, book_id: Text) -> List<CheckpointView> {
  access.book(db, user, book_id).schedule.map(checkpoint => view_of(checkpoint, now))
}

pub data NextCheckpoint { key book_id: Text, checkpoint: CheckpointView }

// This is apart from `clubs.one`, since an open screen keeps rerunning a query that takes the time.
export query next_in_club(user: User, now: Now, db: State, club_id: Text) -> List<NextCheckpoint> {
  access.books_of(db, user, club_id).filter_map(((book_id, book)) => {
    NextCheckpoint { book_id, checkpoint: view_of(try book.schedule.first(), now) }
  })
}

fn view_of(checkpoint: Checkpoint, now: Moment) -> CheckpointView {
  CheckpointView { entry: entry_of(checkpoint), is_due: now >= checkpoint.due_at }
}

fn entry_of(checkpoint: Checkpoint) -> Entry {
  Entry { id: checkpoint.chapter, chapter: checkpoint.chapter, due_at: checkpoint.due_at }
}

// This takes the whole schedule, so that a host can put every checkpoint later in one change.
export mutation save(
  user: User,
  edit db: State,
  edit tx: Tx,
  book_id: Text,
  entries: Edit<List<Entry>>,
) -> List<Entry> {
  // `State.rules` would hold if every change were refused.
  claim if (old db).books.get(book_id) is some(was)
      and (old db).clubs.get(was.club_id)?.host_id == user.id
      and (old db).memberships.has((was.club_id, user.id))
      and not quota.is_spent(old db, user.id, old tx.now)
      and entries.over(was.schedule.map(entry_of)) returns entered
      and schedule_from(was, entered) returns wanted
      and is_fair(was, wanted, old tx.now) {
    succeeds
  }

  // What's saved is what was entered, and the line and the allowance stay as they were.
  claim if succeeds and (old db).books.get(book_id) is some(was) {
    entries.over(was.schedule.map(entry_of)) returns entered
      and schedule_from(was, entered) returns wanted
      and db.books.get(book_id) == Book { ..was, schedule: wanted }
  }

  claim if fails { identical(db, old db) }

  book = access.hosted_book(db, user, book_id)
  schedule = schedule_from(book, entries.over(book.schedule.map(entry_of)))
  if schedule != book.schedule {
    check_change(book, schedule, tx.now)
    quota.spend(edit db, user, tx.now)
    schedule_mail.set_alarms(edit db.alarms, book_id, book.schedule, schedule, tx.now)
    db.books.put(book_id, Book { ..book, schedule })
  }

  schedule.map(entry_of)
}

spec fn is_fair(was: Book, wanted: Schedule, now: Moment) -> Bool {
  wanted.all(it => it.due_at > now or was.schedule.any(saved => saved.due_at == it.due_at))
    and every chapter in was.line + 1..=was.details.chapter_count {
      schedule_rules.keeps_faith(was.schedule, wanted, chapter, now)
    }
}

// The entries can be in any order, since the form adds each new one at its end.
fn schedule_from(book: Book, entries: [Entry]) -> Schedule {
  claim if entries.size <= 60
      and entries.all(entry => book.line < entry.chapter <= book.details.chapter_count)
      and entries.strictly_sorted((a, b) => a.chapter < b.chapter and a.due_at < b.due_at) {
    succeeds
  }

  claim if succeeds {
    result.size == entries.size
      and entries.all(
        entry => result.any(it => it.chapter == entry.chapter and it.due_at == entry.due_at)
      )
      and result.all(it => book.line < it.chapter <= book.details.chapter_count)
  }

  if entries.size > max_checkpoints {
    fail calls.invalid("A book can have up to {max_checkpoints} checkpoints.")
  }

  var checkpoints = List<Checkpoint>()
  for Entry { chapter, due_at, .. } in entries.sorted_by(entry => entry.chapter) {
    if chapter < 1 or chapter > book.details.chapter_count {
      fail calls.invalid("The book has no chapter {chapter}.")
    }

    if chapter <= book.line { fail calls.invalid("Chapter {chapter} is already open.") }
    if checkpoints.last() is some(previous) {
      if chapter == previous.chapter {
        fail calls.invalid("Chapter {chapter} can only have one checkpoint.")
      }

      if due_at <= previous.due_at {
        fail calls.invalid("Chapter {chapter} has to be due later than chapter {previous.chapter}.")
      }
    }

    checkpoints.push(Checkpoint { chapter, due_at })
  }

  checkpoints
}

fn check_change(book: Book, wanted: Schedule, now: Moment) {
  claim succeeds == is_fair(book, wanted, now)

  for checkpoint in wanted {
    if checkpoint.due_at <= now and not book.schedule.any(it => it.due_at == checkpoint.due_at) {
      fail calls.invalid("The time for chapter {checkpoint.chapter} has to be in the future.")
    }
  }

  for chapter in book.line + 1..=book.details.chapter_count {
    (was, time) = (due_times.of(book.schedule, chapter), due_times.of(wanted, chapter))
    match due_times.unfairness(was, time, now) {
      none => continue
      some(:too_soon) => fail calls.invalid(
        "Chapter {chapter} can only be brought forward to a time at least 72 hours away."
      )
      some(:undated_early) => fail calls.invalid(
        "Chapter {chapter} can't be left without a date before it's due. You can put it later."
      )
    }
  }
}
