// The emails about a checkpoint: a reminder to each reader who is behind, and a notice to the host
// when it falls due. Each names its checkpoint by its time, and is decided and written as it's
// sent.
import json { Json }
import server/jobs
import server/saved_state { Tx }
import server/store
import ../share/direction { isolated }
import ./club_mail
import ./line
import ./pace { Pace }
import ./records { Alarm, AlarmIndexes, Book, Checkpoint, reminder_lead }
import ./state { database, State }

// ## Alarms

// Call this in the change that saves a schedule. A time that stays keeps its alarm as it is, so its
// emails don't go twice.
pub fn set_alarms(
  edit alarms: store.Table<(Text, Moment), Alarm, store.InMemory, AlarmIndexes>,
  book_id: Str,
  was: [Checkpoint],
  schedule: [Checkpoint],
  now: Moment,
) {
  for key in alarms.keys_in(:under(book_id)) {
    if not schedule.any(it => it.due_at == key.1) { alarms.remove(key) }
  }

  for Checkpoint { due_at, .. } in schedule {
    if was.any(it => it.due_at == due_at) { continue }
    is_in_time = now + reminder_lead <= due_at
    alarms.put((book_id, due_at), if is_in_time { :reminders_waiting } else { :no_reminders })
  }
}

// Runs until the server stops. An alarm that was missed while it was down rings when it starts.
pub fn ring_alarms() {
  jobs.when_due(database, db => db.alarms.times(it => it.rings), ring)
}

fn ring(edit db: State, edit tx: Tx, key: (Text, Moment)) {
  (book_id, due_at) = key
  book = db.books.get(book_id) else panic("a book is never deleted")
  if db.alarms.get(key) is some(:reminders_waiting) {
    db.alarms.put(key, :reminders_queued)
    for reader_id in db.reader_ids(book.club_id) {
      Reminders {}.add(edit tx, book.club_id, Reminder { book_id, due_at, reader_id })
    }
  } else {
    db.alarms.remove(key)
    DueNotices {}.add(edit tx, book.club_id, DueNotice { book_id, due_at })
  }
}

// ## Reminders

data Reminder { book_id: Text, due_at: Moment, reader_id: Text }
Reminder is Json { is_saved = true }

data Reminders {}

Reminders is jobs.Queue {
  name = "checkpoint_reminders"
  Value = Reminder
}

// Sends the reminders until the server stops. One that fails is tried again later.
pub fn send_reminders() {
  Reminders {}.run_calls(database, :one_peer, job => remind(job.value))
}

fn remind(reminder: Reminder) {
  Reminder { book_id, due_at, reader_id } = reminder
  (db, now) = (database.state(), Clock.now())
  book = db.books.get(book_id) else return
  chapter = chapter_to_remind_of(db, book, reminder, now) else return

  hours_left = (due_at - now).ms().ceil_div(1h.ms()).with_noun("hour", "hours")
  bookmark: Text = match db.finished(book_id, reader_id) {
    0 => "Your bookmark is before chapter 1."
    finished => "Your bookmark says that you've finished chapter {finished}."
  }

  pass = if db.passes.has((book_id, reader_id)) {
    "You've already used your pass for this book."
  } else {
    "You still have your pass, which holds the line for three days."
  }

  text: Text = """
    Chapter {chapter} of {isolated(book.details.title)} is due within {hours_left}, on {club_mail.time_text(due_at)}.
    {bookmark}
    {pass}
    """

  club_mail.send_about_book(book.club_id, book_id, reader_id, "Chapter {chapter} is due soon", text)
}

// Returns none if the reminder is no longer called for.
fn chapter_to_remind_of(db: State, book: Book, reminder: Reminder, now: Moment) -> Int? {
  // Nobody is told to hurry for a time that has gone or been replaced, or a chapter they've read.
  claim if result is some(chapter) {
    now < reminder.due_at
      and book.schedule.any(it => it.chapter == chapter and it.due_at == reminder.due_at)
      and db.finished(reminder.book_id, reminder.reader_id) < chapter
  }

  // A checkpoint that has left the schedule can have had its time given to a newer one.
  if db.alarms.get((reminder.book_id, reminder.due_at)) is not some(:reminders_queued) {
    return none
  }

  chapter = try chapter_due_at(book, reminder.due_at)
  is_behind = db.finished(reminder.book_id, reminder.reader_id) < chapter
  if is_behind and now < reminder.due_at { chapter } else { none }
}

fn chapter_due_at(book: Book, due_at: Moment) -> Int? {
  book.schedule.first_where(checkpoint => checkpoint.due_at == due_at)?.chapter
}

// ## The host's notice

data DueNotice { book_id: Text, due_at: Moment }
DueNotice is Json { is_saved = true }

data DueNotices {}

DueNotices is jobs.Queue {
  name = "checkpoint_notices"
  Value = DueNotice
}

// Sends the notices until the server stops. One that fails is tried again later.
pub fn send_due_notices() {
  DueNotices {}.run_calls(database, :one_peer, job => tell_host(job.value))
}

fn tell_host(notice: DueNotice) {
  DueNotice { book_id, due_at } = notice
  db = database.state()
  book = db.books.get(book_id) else return
  chapter = chapter_due_at(book, due_at) else return
  club = db.clubs.get(book.club_id) else return

  text: Text = """
    Chapter {chapter} of {isolated(book.details.title)} fell due on {club_mail.time_text(due_at)}.
    {verdict(line.pace_of(db, book_id, book), chapter, Clock.now())}
    """

  club_mail.send_about_book(book.club_id, book_id, club.host_id, "Chapter {chapter} is due", text)
}

// This gives every reason, so that the host doesn't wait out a pass only to find another.
fn verdict(facts: Pace, chapter: Int, now: Moment) -> Text {
  if facts.obstacle(chapter, now) is none { return "The line can move to it. It's your move." }

  var text: Text = "The line can't move to it yet."
  if facts.passes.max_by(pass => pass.used_at) is some(last) and pace.is_holding(last, now) {
    text.add(
      "\nA pass holds the line until {club_mail.time_text(last.used_at + pace.pass_length)}."
    )
  }

  missing = facts.readers_missing(chapter)
  if missing > 0 {
    text.add("\nToo few readers have finished chapter {chapter}. It needs {missing} more.")
  }

  text
}
