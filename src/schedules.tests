import tasks
import server/scenarios { kill, start }
import ./account { joined, signed_in }
import ./books
import ./helpers {
  advance, Cast, emma, id_of, new_club, on_day, refusal, rescheduling, scheduled_club, wait_until,
}
import ./main { play }
import ./membership

with scenarios

const as_first_saved: List<(Int, Int)> = [(4, 7), (8, 14)]

fn too_soon(chapter: Int) -> Text {
  "Chapter {chapter} can only be brought forward to a time at least 72 hours away."
}

fn undated(chapter: Int) -> Text {
  "Chapter {chapter} can't be left without a date before it's due. You can put it later."
}

test "case 4: a chapter can be put later, but only brought forward with 72 hours' notice" {
  (time, wanted, expected): (Moment, List<(Int, Int)>, Text?) = each(
    (on_day(1), [(4, 3), (8, 14)], too_soon(1)),
    (on_day(1), [(4, 5), (8, 14)], none),
    (on_day(5), [(6, 7), (8, 14)], too_soon(5)),
    (on_day(5), [(4, 7)], undated(5)),
    (on_day(5), [(8, 14)], none),
    (on_day(7) - 1h, [(4, 8), (8, 14)], none),
    (on_day(15), [], none),
  )

  play(() => {
    cast = scheduled_club()
    wait_until(time)
    expect cast.reschedule(wanted) == expected
    expect cast.schedule() == if expected is none { wanted } else { as_first_saved }
  })
}

test "case 7: a schedule that makes no sense is refused, and the saved one stays" {
  play(() => {
    cast = scheduled_club()
    for (added, reason) in [
      ((0, 5), "The book has no chapter 0."),
      ((13, 20), "The book has no chapter 13."),
      ((4, 8), "Chapter 4 can only have one checkpoint."),
      ((10, 14), "Chapter 10 has to be due later than chapter 8."),
      ((2, -1), "The time for chapter 2 has to be in the future."),
    ] {
      expect cast.reschedule(as_first_saved + [added]) == reason
      expect cast.schedule() == as_first_saved
    }
  })
}

test "case 7: only the club sees the schedule, and only whoever is host changes it" {
  play(() => {
    cast = scheduled_club()
    Cast { club_id, book_id, ann, bo, .. } = cast
    only_host = "Only the club's host can do that."
    change = rescheduling(bo, book_id, [(8, on_day(15))])
    expect refusal(bo, change) == only_host
    for stranger in [joined("Mal"), signed_in("admin")] {
      expect refusal(stranger, Server.schedules.for_book(book_id))
        == "That book isn't in any of your clubs."
    }

    wait_until(on_day(2))
    ann.send(Server.membership.make_host(club_id, id_of(bo)))
    kill()
    start([])
    expect cast.schedule() == as_first_saved
    expect refusal(ann, change) == only_host
    expect refusal(bo, change) is none
    expect cast.schedule() == [(8, 15)]
  })
}

fn Cast.set_length(self, from: Int, to: Int) {
  _ = @ann.send(Server.books.correct(@book_id, Edit.of(emma(from), emma(to))))
}

test "case 8: shortening a book keeps its chapters' times, and lengthening it adds none" {
  play(() => {
    cast = scheduled_club()
    cast.set_length(12, 6)
    expect cast.schedule() == [(4, 7), (6, 14)]
    cast.set_length(6, 3)
    expect cast.schedule() == [(3, 7)]
    cast.set_length(3, 12)
    expect cast.schedule() == [(3, 7)]
  })
}

test "a checkpoint goes when the line reaches it, or the book is shortened to the line" {
  play(() => {
    cast = scheduled_club()
    cast.read_to(ann: 5, bo: 5, cy: 5)
    cast.ann.send(advance(cast.book_id, 3))
    expect cast.schedule() == as_first_saved
    cast.ann.send(advance(cast.book_id, 5))
    expect cast.schedule() == [(8, 14)]
    expect cast.reschedule([(5, 7), (8, 14)]) == "Chapter 5 is already open."
    cast.set_length(12, 5)
    expect cast.schedule() == []
  })
}

test "a time that has passed can stay, but no chapter can be brought forward to it" {
  play(() => {
    cast = scheduled_club()
    wait_until(on_day(9))
    expect cast.reschedule([(4, 8), (8, 14)]) == "The time for chapter 4 has to be in the future."
    expect cast.reschedule([(5, 7), (8, 14)]) == too_soon(5)
    expect cast.reschedule([(12, 20), (3, 7), (8, 15)]) is none
    expect cast.schedule() == [(3, 7), (8, 15), (12, 20)]
  })
}

test "a book can have 60 checkpoints, and the first can be only minutes away" {
  play(() => {
    Cast { club_id, ann, .. } = new_club()
    book_id = ann.send(Server.books.add(club_id, emma(500)))
    times = List.filled_by(61, i => (8 * (i + 1), on_day(0) + 1m * i))
    expect refusal(ann, rescheduling(ann, book_id, times))
      == "A book can have up to 60 checkpoints."
    expect ann.send(rescheduling(ann, book_id, times[..60])).size == 60
  })
}

test "of two changes to the same schedule that arrive at once, one is saved" {
  play(() => {
    cast = scheduled_club()
    changes = [15, 16].map(number => rescheduling(cast.ann, cast.book_id, [(8, on_day(number))]))
    simulate(only: [], () => {
      replies = tasks.map_index(2, i => cast.ann.post_call(changes[i]).status())
      expect replies.count(status => status == 200) == 1
      expect cast.schedule() == [(8, if replies[0] == 200 { 15 } else { 16 })]
    })
  })
}
