import tasks
import test_tabs { BrowserTab, css, open_blank_tab }
import server/scenarios { becomes_true, kill, start, TestClient, wait }
import ./account { joined, signed_in }
import ./books
import ./helpers {
  advance, Cast, emma, id_of, new_club, on_day, only_host, refusal, rescheduling, scheduled_club,
  wait_until,
}
import ./main { play }
import ./membership

with scenarios

const as_first_saved: List<(Int, Int)> = [(4, 7), (8, 14)]

fn too_soon(chapter: Int) -> Text {
  "Chapter {chapter} can only be brought forward to a time at least 72 hours away."
}

fn undated(chapter: Int) -> Text {
  "Chapter {chapter} can't be left without a date before it's due. You can put it later."
}

test "a chapter can be put later, but only brought forward with 72 hours' notice" {
  (time, wanted, expected): (Moment, List<(Int, Int)>, Text?) = each(
    (on_day(1), [(4, 3), (8, 14)], too_soon(1)),
    (on_day(1), [(4, 5), (8, 14)], none),
    (on_day(5), [(6, 7), (8, 14)], too_soon(5)),
    (on_day(5), [(4, 7)], undated(5)),
    (on_day(5), [(8, 14)], none),
    (on_day(7) - 1h, [(4, 8), (8, 14)], none),
    (on_day(15), [], none),
  )

  play(() => {
    cast = scheduled_club()
    wait_until(time)
    expect cast.reschedule(wanted) == expected
    expect cast.schedule() == if expected is none { wanted } else { as_first_saved }
  })
}

test "a schedule that makes no sense is refused, and the saved one stays" {
  play(() => {
    cast = scheduled_club()
    for (added, reason) in [
      ((0, 5), "The book has no chapter 0."),
      ((13, 20), "The book has no chapter 13."),
      ((4, 8), "Chapter 4 can only have one checkpoint."),
      ((10, 14), "Chapter 10 has to be due later than chapter 8."),
      ((2, -1), "The time for chapter 2 has to be in the future."),
    ] {
      expect cast.reschedule(as_first_saved + [added]) == reason
      expect cast.schedule() == as_first_saved
    }
  })
}

test "only the club sees the schedule, and only whoever is host changes it" {
  play(() => {
    cast = scheduled_club()
    Cast { club_id, book_id, ann, bo, .. } = cast
    change = rescheduling(bo, book_id, [(8, on_day(15))])
    expect refusal(bo, change) == only_host
    for stranger in [joined("Mal"), signed_in("admin")] {
      expect refusal(stranger, Server.schedules.for_book(book_id))
        == "That book isn't in any of your clubs."
    }

    wait_until(on_day(2))
    ann.send(Server.membership.make_host(club_id, id_of(bo)))
    kill()
    start([])
    expect cast.schedule() == as_first_saved
    expect refusal(ann, change) == only_host
    expect refusal(bo, change) is none
    expect cast.schedule() == [(8, 15)]
  })
}

test "shortening a book keeps its chapters' times, and lengthening it adds none" {
  play(() => {
    cast = scheduled_club()
    expect cast.set_length(6) is none
    expect cast.schedule() == [(4, 7), (6, 14)]
    expect cast.set_length(3) is none
    expect cast.schedule() == [(3, 7)]
    expect cast.set_length(12) is none
    expect cast.schedule() == [(3, 7)]
  })
}

test "a checkpoint goes when the line reaches it, or the book is shortened to the line" {
  play(() => {
    cast = scheduled_club()
    cast.read_to(ann: 5, bo: 5, cy: 5)
    cast.ann.send(advance(cast.book_id, 3))
    expect cast.schedule() == as_first_saved
    cast.ann.send(advance(cast.book_id, 5))
    expect cast.schedule() == [(8, 14)]
    expect cast.reschedule([(5, 7), (8, 14)]) == "Chapter 5 is already open."
    expect cast.set_length(5) is none
    expect cast.schedule() == []
  })
}

test "a time that has passed can stay, but no chapter can be brought forward to it" {
  play(() => {
    cast = scheduled_club()
    wait_until(on_day(9))
    expect cast.reschedule([(4, 8), (8, 14)]) == "The time for chapter 4 has to be in the future."
    expect cast.reschedule([(5, 7), (8, 14)]) == too_soon(5)
    expect cast.reschedule([(12, 20), (3, 7), (8, 15)]) is none
    expect cast.schedule() == [(3, 7), (8, 15), (12, 20)]
  })
}

test "a book can have 60 checkpoints, and the first can be only minutes away" {
  play(() => {
    Cast { club_id, ann, .. } = new_club()
    book_id = ann.send(Server.books.add(club_id, emma(500)))
    times = List.filled_by(61, i => (8 * (i + 1), on_day(0) + 1m * i))
    expect refusal(ann, rescheduling(ann, book_id, times))
      == "A book can have up to 60 checkpoints."
    expect ann.send(rescheduling(ann, book_id, times[..60])).size == 60
  })
}

test "of two changes to the same schedule that arrive at once, one is saved" {
  play(() => {
    cast = scheduled_club()
    changes = [15, 16].map(number => rescheduling(cast.ann, cast.book_id, [(8, on_day(number))]))
    simulate(only: [], () => {
      replies = tasks.map_index(2, i => cast.ann.post_call(changes[i]).status())
      expect replies.count(status => status == 200) == 1
      expect cast.schedule() == [(8, if replies[0] == 200 { 15 } else { 16 })]
    })
  })
}

// ## Through the page

// A page reads its zone as it loads, so the first tab only signs the browser in.
fn tab_in_zone(person: TestClient, zone: Str, address: Str) -> BrowserTab {
  person.open_tab("/").close()
  tab = open_blank_tab(browser: person.name)
  tab.set_time_zone(zone)
  tab.visit(address)
  tab
}

fn fill_row(tab: BrowserTab, number: Int, chapter: Str, time: Str) {
  row: Text = "[aria-label='Checkpoint {number}']"
  tab.type(css("{row} [inputmode=numeric]"), chapter)
  tab.type(css("{row} [type=datetime-local]"), time)
}

test "the host enters times in their own zone, and a reader sees them in theirs" with test_tabs {
  play(() => {
    cast = new_club()
    address: Text = "/books/{cast.book_id}"
    ann = tab_in_zone(cast.ann, "America/New_York", address)
    bo = tab_in_zone(cast.bo, "Asia/Tokyo", address)
    expect bo.count(css(".schedule")) == 0

    // New York's clocks go forward between these two.
    ann.click("Set dates")
    ann.click("Add a checkpoint")
    fill_row(ann, 1, "8", "2027-03-15T06:00")
    wait(1s)
    ann.click("Add a checkpoint")
    fill_row(ann, 2, "4", "2027-03-08T05:00")
    ann.click("Save")
    expect cast.schedule() == as_first_saved

    listed: List<Text> = ["Through chapter 4", "Through chapter 8"]
    expect becomes_true(5s, () => bo.texts(css(".schedule b")) == listed)
    expect bo.texts(css(".schedule small"))
      == ["Due on Monday, March 8, 2027 at 7:00 PM", "Due on Monday, March 15, 2027 at 7:00 PM"]
    expect bo.count(css(".schedule button")) == 0
  })
}

test "the host is told why a change is refused, and then moves and removes checkpoints"
    with test_tabs {
  play(() => {
    cast = scheduled_club()
    tab = cast.ann.open_tab("/books/{cast.book_id}")
    tab.click("Change dates")
    fill_row(tab, 1, "4", "2027-03-03T10:00")
    tab.click("Save")
    expect tab.has_text(css("dialog"), too_soon(1)) and cast.schedule() == as_first_saved

    tab.click("Remove checkpoint 1")
    fill_row(tab, 1, "9", "2027-03-16T10:00")
    tab.set_network(each(:ok, :lost_reply(1)))
    tab.click("Save")
    expect becomes_true(10s, () => tab.count(css("dialog")) == 0)
    expect cast.schedule() == [(9, 15)]
  })
}

test "a time that the form can't show exactly stays as it is when another is changed"
    with test_tabs {
  play(() => {
    Cast { book_id, ann, .. } = new_club()
    odd_time = on_day(0) + 30s
    _ = ann.send(rescheduling(ann, book_id, [(4, odd_time), (8, on_day(14))]))
    wait_until(on_day(1))
    tab = ann.open_tab("/books/{book_id}")
    tab.click("Change dates")
    fill_row(tab, 2, "8", "2027-03-16T10:00")
    tab.click("Save")
    expect ann.send(Server.schedules.for_book(book_id)).map(shown => shown.entry.due_at)
      == [odd_time, on_day(15)]
  })
}

test "a long schedule is listed whole, even with a time in the far future" with test_tabs {
  play(() => {
    Cast { book_id, ann, .. } = new_club()
    last_time = Moment.from_seconds(253_402_300_799)
    times = List.filled_by(7, i => (i + 1, on_day(i))) + [(12, last_time)]
    _ = ann.send(rescheduling(ann, book_id, times))
    tab = ann.open_tab("/books/{book_id}")
    tab.click("3 later checkpoints")
    expect tab.texts(css(".schedule b")) == times.map(((chapter, _)) => "Through chapter {chapter}")
    expect tab.is_visible("Due on Friday, December 31, 9999 at 11:59 PM")
  })
}

test "the track marks each checkpoint, and a reader is told how far off the next is"
    with test_tabs {
  play(() => {
    cast = scheduled_club()
    expect cast.reschedule([(3, 7), (9, 14)]) is none
    cast.read_to(ann: 9, bo: 3, cy: 1)
    tab = cast.cy.open_tab("/books/{cast.book_id}")
    expect tab.count(css(".mark")) == 2 and tab.texts(css(".flag")) == ["3"]
    expect tab.attribute(css(".mark:first-child"), "style") == "width: 25%;"
    expect tab.attribute(css(".mark:last-child"), "style") == "width: 75%;"

    next = css(".next-checkpoint")
    expect tab.has_text(next, "2 chapters left to the next checkpoint, chapter 3")
    expect tab.has_text(next, "Due on Monday, March 8, 2027 at 10:00 AM")
    cast.read_to(ann: 9, bo: 3, cy: 4)
    expect becomes_true(
      5s,
      () => tab.has_text(next, "You've reached the next checkpoint, chapter 3"),
    )
    cast.ann.send(advance(cast.book_id, 3))
    expect becomes_true(5s, () => tab.has_text(next, "5 chapters left"))
  })
}

test "the club's screen shows each book's own next checkpoint" with test_tabs {
  play(() => {
    Cast { club_id, ann, bo, .. } = scheduled_club()
    newer_id = ann.send(Server.books.add(club_id, emma()))
    tab = bo.open_tab("/clubs/{club_id}")
    expect tab.has_text(css(".shelf"), "4 chapters left to the next checkpoint, chapter 4")
    expect tab.count(css(".now-reading .next-checkpoint")) == 0

    _ = ann.send(rescheduling(ann, newer_id, [(1, on_day(2)), (2, on_day(3))]))
    expect becomes_true(5s, () => tab.has_text(css(".now-reading"), "1 chapter left"))
    expect tab.has_text(css(".now-reading"), "Due on Wednesday, March 3, 2027 at 10:00 AM")
  })
}

test "a screen that's left open shows within a minute that a checkpoint is due" with test_tabs {
  play(() => {
    Cast { club_id, book_id, bo, .. } = scheduled_club()
    wait_until(on_day(7) - 2m)
    tab = bo.open_tab(each("/books/{book_id}", "/clubs/{club_id}"))
    wait_until(on_day(7) - 1s)
    expect not tab.has_text(css("main"), "Fell due")
    expect becomes_true(
      1m,
      () => tab.has_text(css(".next-checkpoint"), "Fell due on Monday, March 8"),
    )
  })
}

test "the longest schedule and its form fit a phone" with test_tabs {
  set_time_limit(2m)
  play(() => {
    Cast { club_id, ann, .. } = new_club()
    book_id = ann.send(Server.books.add(club_id, emma(500)))
    _ = ann.send(rescheduling(ann, book_id, List.filled_by(60, i => (28 + 8 * i, on_day(i)))))
    tab = ann.open_tab("/clubs/{club_id}")
    tab.resize(320, 640)
    expect not tab.overflows_horizontally(css("html"))
    tab.visit("/books/{book_id}")
    expect not tab.overflows_horizontally(css("html"))
    tab.click("Change dates")
    expect not tab.overflows_horizontally(css("dialog"))

    // A narrower field hides the end of its time.
    expect tab.bounding_boxes(css("[type=datetime-local]")).all(box => box.width >= 220.0)
  })
}

test "a time at the very end of the calendar can be saved and then changed" with test_tabs {
  play(() => {
    cast = new_club()
    tab = tab_in_zone(cast.ann, "America/New_York", "/books/{cast.book_id}")
    tab.click("Set dates")
    tab.click("Add a checkpoint")
    fill_row(tab, 1, "8", "9999-12-31T23:59")  // In UTC, that's in the year 10000.
    tab.click("Save")
    expect tab.is_visible("Due on Friday, December 31, 9999 at 11:59 PM")
    wait(1s)
    tab.click("Change dates")
    fill_row(tab, 1, "8", "2027-03-15T06:00")
    tab.click("Save")
    expect cast.schedule() == [(8, 14)]
  })
}
