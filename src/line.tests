import tasks
import test_tabs { css }
import server/scenarios { becomes_true, wait }
import ./bookmarks
import ./helpers {
  advance, Cast, new_club, new_reader, on_day, only_host, refusal, rescheduling, scheduled_club,
  wait_until,
}
import ./main { play }
import ./membership
import ./passes

with scenarios

const too_few = "Not enough readers have finished that chapter."

test "the line goes as far as the allowance lets it, and never back" {
  play(() => {
    cast = new_club()
    cast.read_to(ann: 9, bo: 6, cy: 2)
    expect refusal(cast.ann, advance(cast.book_id, 3, ["Cy"])) == too_few

    cast.allow_stragglers(1)
    expect refusal(cast.ann, advance(cast.book_id, 7, ["Bo", "Cy"])) == too_few
    expect refusal(cast.ann, advance(cast.book_id, 13)) == "The book has no such chapter."
    cast.ann.send(advance(cast.book_id, 6, ["Cy"]))
    expect refusal(cast.ann, advance(cast.book_id, 2)) == "That chapter is already open."

    cast.read_to(ann: 1)
    expect cast.line() == 6
    expect cast.set_length(5) == "The line is already past chapter 5."
  })
}

test "only the host moves the line or changes the allowance" {
  play(() => {
    cast = new_club()
    cast.read_to(ann: 3, bo: 3, cy: 3)
    expect refusal(cast.bo, advance(cast.book_id, 3)) == only_host
    expect refusal(cast.bo, Server.line.allow_stragglers(cast.book_id, Edit.of(0, 2))) == only_host
  })
}

test "a newcomer counts as a straggler, and someone who has left doesn't" {
  play(() => {
    cast = new_club()
    cast.read_to(ann: 3, bo: 3, cy: 3)
    di = new_reader(cast.ann, cast.club_id, "Di")
    expect refusal(cast.ann, advance(cast.book_id, 3)) == too_few
    di.send(Server.membership.leave(cast.club_id))
    expect refusal(cast.ann, advance(cast.book_id, 3)) is none
  })
}

test "when several moves arrive at once, the line ends at the furthest" {
  play(() => {
    cast = new_club()
    cast.read_to(ann: 5, bo: 5, cy: 5)
    simulate(only: [], () => {
      replies = tasks.map_index(5, i => cast.ann.post_call(advance(cast.book_id, 5 - i)))
      expect replies.all(reply => reply.status() == 200 or reply.contains("already open"))
      expect cast.line() == 5
    })
  })
}

// ## With a schedule

const not_due = "A chapter can't open before it's due, unless everyone has finished it."

fn Cast.offered(self) -> List<Int> {
  @ann.send(Server.line.outlook(@book_id)).moves.map(move => Int(move.through))
}

test "the line waits for everyone until a chapter is due, and then for the allowance" {
  play(() => {
    cast = scheduled_club()
    Cast { book_id, ann, .. } = cast
    cast.read_to(ann: 8, bo: 8, cy: 2)
    wait_until(on_day(1))
    expect cast.offered() == [1, 2]
    ann.send(advance(book_id, 2))
    expect ann.send(Server.line.outlook(book_id)).waiting_until == on_day(7)

    wait_until(on_day(7) - 1m)
    expect refusal(ann, advance(book_id, 3, ["Cy"])) == not_due
    wait_until(on_day(7))
    expect cast.line() == 2 and cast.offered() == [3, 4]
    cast.allow_stragglers(0)
    expect refusal(ann, advance(book_id, 4, ["Cy"])) == too_few
    cast.allow_stragglers(1)
    ann.send(advance(book_id, 4, ["Cy"]))
    expect cast.schedule() == [(8, 14)]
  })
}

test "undated chapters go by the allowance, once everyone has finished the dated ones" {
  play(() => {
    cast = scheduled_club()
    Cast { book_id, ann, cy, .. } = cast
    cast.read_to(ann: 10, bo: 10, cy: 7)
    wait_until(on_day(1))
    for chapter in [8, 10] {
      expect refusal(ann, advance(book_id, chapter, ["Cy"])) == not_due
    }

    cy.send(Server.bookmarks.finish(book_id, 8))
    ann.send(advance(book_id, 10, ["Cy"]))
    expect cast.schedule() == []
  })
}

test "when a move races a postponement, only one of them is saved" {
  play(() => {
    cast = scheduled_club()
    Cast { book_id, ann, .. } = cast
    cast.read_to(ann: 4, bo: 4)
    wait_until(on_day(7))
    racers = [
      ann.new_call(advance(book_id, 4, ["Cy"])),
      ann.new_call(rescheduling(ann, book_id, [(4, on_day(8)), (8, on_day(14))])),
    ]

    simulate(only: [], () => {
      first = each(0, 1)
      replies = tasks.map_index(2, i => racers[(first + i) % 2].send())
      expect replies.count(reply => reply.status() == 200) == 1
      expect (cast.line(), cast.schedule().size) is (4, 1) | (0, 2)
    })
  })
}

// ## Through the page

test "everyone sees what the line waits for, and sees it move" with test_tabs {
  play(() => {
    cast = new_club()
    cast.read_to(ann: 1)
    (ann, bo) =
      (cast.ann.open_tab("/books/{cast.book_id}"), cast.bo.open_tab("/books/{cast.book_id}"))
    expect bo.is_visible("Before chapter 1") and bo.is_visible("It waits for everyone.")
    expect bo.is_visible("Chapter 1 can open once 2 more readers have finished it.")

    ann.click("Change")
    ann.type("Stragglers allowed", "1")
    ann.click("Save")
    expect ann.is_visible("Chapter 1 can open once 1 more reader has finished it.")

    cast.read_to(ann: 9, bo: 4, cy: 2)
    wait(5s)
    expect bo.is_visible("The club is ready for chapters 1–4.")
    expect bo.is_visible("It may leave 1 reader behind.")
    expect not bo.is_visible("Open chapters 1–4") and not bo.is_visible("Change")

    expect ann.is_visible("Open chapters 1–4")
    ann.type("How far to open", "Through chapter 3, leaving 1 behind")
    ann.click("Open chapters 1–3")
    expect ann.is_visible("Cy will be left behind. The line can't be moved back.")
    ann.click("Move the line")
    expect ann.is_visible("Open chapter 4")

    expect becomes_true(5s, () => bo.is_visible("After chapter 3"))
    expect bo.has_text(css(".line-card hgroup"), "Moved ")
    expect bo.attribute(css(".track .sealed"), "style") == "width: 75%;"
    expect bo.texts(css(".lane.behind b")) == ["Cy"]
    cast.read_to(ann: 9, bo: 6, cy: 2)
    bo.visit("/")
    expect bo.texts(css(".club-card dd")) == ["After chapter 3", "Finished chapter 6 of 12"]
    expect bo.attribute(css(".opened"), "style") == "width: 25%;"
    expect bo.attribute(css(".read"), "style") == "width: 50%;"
  })
}

test "the line moved just now, and then a minute ago" with test_tabs {
  play(() => {
    cast = new_club()
    cast.read_to(ann: 1, bo: 1, cy: 1)
    tab = cast.bo.open_tab("/books/{cast.book_id}")
    wait(each(0s, 7s, 25s))
    cast.ann.send(advance(cast.book_id, 1))
    wait(5s)

    var wordings = Set<Text>()
    for _ in 0..90 {
      wordings.add(tab.texts(css(".line-card hgroup small"))[0])
      wait(1s)
    }

    expect wordings == Set.of<Text>(["Moved just now", "Moved 1 minute ago"])
  })
}

test "a host who agreed to leave nobody behind doesn't leave someone" with test_tabs {
  play(() => {
    cast = new_club()
    cast.allow_stragglers(1)
    cast.read_to(ann: 3, bo: 3, cy: 3)
    tab = cast.ann.open_tab("/books/{cast.book_id}")
    tab.click("Open chapters 1–3")
    expect tab.is_visible("Nobody will be left behind. The line can't be moved back.")
    cast.read_to(ann: 3, bo: 3, cy: 2)
    wait(5s)
    tab.click("Move the line")
    expect tab.has_text(css("body"), "Who would be left behind has just changed.")
    expect cast.line() == 0
  })
}

test "the line can reach the end of the book" with test_tabs {
  play(() => {
    cast = new_club()
    cast.read_to(ann: 12, bo: 12, cy: 12)
    tab = cast.ann.open_tab("/books/{cast.book_id}")
    tab.click("Open chapters 1–12")
    tab.click("Move the line")
    expect tab.is_visible("At the end") and tab.count(css(".lane.behind")) == 0
  })
}

test "everyone is told that the line is waiting, until the date comes" with test_tabs {
  play(() => {
    cast = scheduled_club()
    cast.read_to(ann: 8, bo: 8, cy: 2)
    wait_until(on_day(1))
    address: Text = "/books/{cast.book_id}"
    (ann, bo, cy) =
      (cast.ann.open_tab(address), cast.bo.open_tab(address), cast.cy.open_tab(address))
    day_7 = "Monday, March 8, 2027 at 10:00 AM"
    expect ann.is_visible("Chapter 3 waits until {day_7}, unless everyone finishes it first.")
    ann.click("Open chapters 1–2")
    ann.click("Move the line")

    waiting: Text = "The line is waiting until {day_7}, unless everyone finishes chapter 3 first."
    expect cy.has_text(css(".next-checkpoint"), "2 chapters left")
    for tab in [ann, bo, cy] {
      expect becomes_true(5s, () => tab.texts(css(".line-card [role=status]")) == [copy waiting])
    }

    for tab in [ann, bo, cy] { tab.close() }
    wait_until(on_day(7) - 1m)
    later = cast.ann.open_tab(address)
    expect later.is_visible(waiting)
    expect becomes_true(2m, () => later.is_visible("Open chapters 3–4"))
    expect later.has_text(css(".waiting"), "Chapter 5 waits until Monday, March 15")
  })
}

test "the line's card says so if the date alone won't be enough, or a pass holds it too"
    with test_tabs {
  play(() => {
    cast = scheduled_club()
    cast.cy.send(Server.passes.use(cast.book_id, Seen.of(0)))
    tab = cast.bo.open_tab("/books/{cast.book_id}")
    expect tab.has_text(css(".line-card"), "Held for Cy until Thursday, March 4")
    expect tab.has_text(css(".waiting"), "The line is waiting until Monday, March 8")
    expect tab.has_text(
      css(".waiting"),
      "Even on that date, 2 more readers will need to have finished it.",
    )
  })
}

test "while the line waits for a date, its card says when it may leave anyone behind"
    with test_tabs {
  (allowed, waiting, due): (Int, Text, Text) = each(
    (0, "It waits for everyone.", "It waits for everyone."),
    (1, "Once a chapter is due, it may leave 1 reader behind.", "It may leave 1 reader behind."),
    (2, "Once a chapter is due, it may leave 2 readers behind.", "It may leave 2 readers behind."),
  )

  play(() => {
    cast = scheduled_club()
    cast.allow_stragglers(allowed)
    wait_until(on_day(7) - 1m)
    tab = cast.bo.open_tab("/books/{cast.book_id}")
    expect tab.texts(css(".allowance small")) == [copy waiting]
    wait(2m)
    expect tab.texts(css(".allowance small")) == [copy due]
  })
}
