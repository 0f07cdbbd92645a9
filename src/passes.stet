// Each reader has one pass for each book, which holds its line for three days.
import calls { Seen }
import server/backend { Now, Tx, User }
import ./access
import ./pace
import ./records { Book, Checkpoint, Pass }
import ./shown_names
import ./state { State }

pub data UsedPass {
  key reader_id: Text,
  name: Text,
  is_yours: Bool,
  ends_at: Moment,
  is_holding: Bool,
}

// What a pass would do if it were used now. `ends_before` is the checkpoint that its reader is
// aiming at, if the pass wouldn't last until that's due.
pub data Prospect { ends_at: Moment, ends_before: Checkpoint? }

// `used` is in the order that they end.
pub data Passes { used: List<UsedPass>, may_use: Bool, prospect: Prospect }

export query for_book(user: User, now: Now, db: State, book_id: Text) -> Passes {
  // The warning is given exactly when the pass would end before the reader's checkpoint is due.
  claim if succeeds and db.books.get(book_id) is some(saved) {
    if saved.schedule.is_empty() {
      result.prospect.ends_before is none
    } else {
      every it in saved.schedule {
        if is_aimed_at(saved.schedule, db.finished(book_id, user.id), it) {
          if now + 72h < it.due_at {
            result.prospect.ends_before == it
          } else {
            result.prospect.ends_before is none
          }
        }
      }
    }
  }

  // Nobody who has dated chapters to read goes unwarned, unless their pass would last until one is
  // due.
  claim if succeeds
      and db.books.get(book_id) is some(saved)
      and result.prospect.ends_before is none {
    saved.schedule.all(it => it.chapter <= db.finished(book_id, user.id))
      or saved.schedule.any(
        it => it.chapter > db.finished(book_id, user.id) and it.due_at <= now + 72h
      )
  }

  book = access.book(db, user, book_id)
  used = db.passes.all().under(book_id).map(row => {
    ((_, reader_id), pass) = (row.key(), row.value())
    UsedPass {
      reader_id,
      name: shown_names.of(db, book.club_id, reader_id),
      is_yours: reader_id == user.id,
      ends_at: pass.used_at + pace.pass_length,
      is_holding: pace.is_holding(pass, now),
    }
  })

  Passes {
    used: used.sorted_by(pass => pass.ends_at),
    may_use: reason_not_to(db, user, book_id, book) is none,
    prospect: prospect_of(book, db.finished(book_id, user.id), now),
  }
}

// Whether this is the first checkpoint that a reader hasn't finished, or the last if there's none.
spec fn is_aimed_at(schedule: [Checkpoint], finished: Int, checkpoint: Checkpoint) -> Bool {
  schedule.all(it => it.chapter >= checkpoint.chapter or it.chapter <= finished)
    and (checkpoint.chapter > finished or schedule.all(it => it.chapter <= checkpoint.chapter))
}

fn prospect_of(book: Book, finished: Int, now: Moment) -> Prospect {
  ends_at = now + pace.pass_length
  aim = book.schedule.first_where(it => it.chapter > finished) else book.schedule.last()
  Prospect {
    // An exact time would change at every save, and so tell an open screen when anyone writes.
    ends_at: ends_at.round_down(1m),
    ends_before: if aim is some(checkpoint) and ends_at < checkpoint.due_at {
      checkpoint
    } else {
      none
    },
  }
}

// `seen_line` keeps a reader from spending their only pass on a line that has just got away.
export mutation use(user: User, edit db: State, edit tx: Tx, book_id: Text, seen_line: Seen<Int>) {
  // A reader who has something left to read can always use their pass, and it's then saved.
  claim if (old db).books.get(book_id) is some(was)
      and (old db).memberships.has((was.club_id, user.id))
      and not (old db).passes.has((book_id, user.id))
      and max(was.line, (old db).finished(book_id, user.id)) < was.details.chapter_count
      and identical(seen_line, Seen.of(Int(was.line))) {
    succeeds
  }

  claim if succeeds { db.passes.get((book_id, user.id))?.used_at == tx.now }

  book = access.book(db, user, book_id)
  if reason_not_to(db, user, book_id, book) is some(reason) { fail calls.invalid(reason) }
  seen_line.check_unchanged(
    book.line,
    message: "The line has just moved, so your pass hasn't been used.",
  )
  db.passes.insert((book_id, user.id), Pass { used_at: tx.now })
}

fn reason_not_to(db: State, user: User, book_id: Str, book: Book) -> Text? {
  last_chapter = book.details.chapter_count
  if db.passes.has((book_id, user.id)) { return "You've already used your pass for this book." }
  if book.line == last_chapter { return "Every chapter is open, so there's no line to hold." }
  if db.finished(book_id, user.id) >= last_chapter {
    return "You've finished the book, so you have nothing to catch up on."
  }

  none
}
