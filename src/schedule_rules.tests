import server/saved_state
import ./records { Book, BookDetails, Chapter, Schedule, Tally }
import ./state { broken_rule_in, sample_book, sample_state }

const kept =
  "a due time isn't brought forward to less than 72 hours away, or taken away before it comes"

// Each checkpoint is given as its chapter, and how long after the epoch it's due.
fn scheduled(times: [(Chapter, Duration)]) -> Book {
  schedule = times.map(((chapter, after)) => Checkpoint { chapter, due_at: Moment.epoch() + after })
  Book { ..sample_book(), schedule }
}

// The book is saved at the epoch, over one that has these times.
fn broken_by_saving(times: [(Chapter, Duration)], book: Book, user_id: Str = "ann") -> Text? {
  var before = sample_state()
  before.books.put("book", scheduled(times))
  broken_rule_in(before, saved_state.fake_tx(user_id, Moment.epoch()), db => {
    db.books.put("book", book)
    db.tallies.put(user_id, Tally { since: Moment.epoch(), count: 1 })
  })
}

test "a due time isn't brought forward to less than 72 hours away" {
  expect broken_by_saving([(4, 99h)], scheduled([(4, 72h)])) is none
  expect broken_by_saving([(4, 99h)], scheduled([(4, 72h - 1ms)])) == kept
  expect broken_by_saving([(4, 1h)], scheduled([(4, 2h)])) is none
  expect broken_by_saving([(4, 1h), (8, 99h)], scheduled([(5, 1h), (8, 99h)])) == kept
  expect broken_by_saving([(4, 99h)], scheduled([(3, 1h), (4, 99h)])) == kept
}

test "a due time isn't taken away before it comes" {
  expect broken_by_saving([(4, 1ms)], scheduled([])) == kept
  expect broken_by_saving([(4, 99h)], scheduled([(3, 99h)])) == kept
  expect broken_by_saving([(4, 0s)], scheduled([])) is none

  // Nor does a shorter book lose the times of the chapters that remain.
  details = BookDetails { ..sample_book().details, chapter_count: 3 }
  expect broken_by_saving([(4, 99h)], Book { ..sample_book(), details }) == kept
  expect broken_by_saving([(4, 99h)], Book { ..scheduled([(3, 99h)]), details }) is none
}

test "a checkpoint's new time is in the future" {
  expect broken_by_saving([], scheduled([(4, 0s)])) == "a checkpoint's new time is in the future"
  expect broken_by_saving([(4, -1h)], scheduled([(4, -1h), (8, 1ms)])) is none
}

test "only the host changes the schedule" {
  expect broken_by_saving([], scheduled([(4, 99h)]), user_id: each("bo", ""))
    == "only its club's host can add or change a book"
}
