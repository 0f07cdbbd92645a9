import calls { ExportCall }
import tasks
import test_tabs { css }
import server/scenarios { becomes_true, kill, start, wait }
import ./books
import ./helpers {
  admit, advance, Cast, emma, id_of, new_club, on_day, refusal, scheduled_club, wait_until,
}
import ./main { play }
import ./membership

with scenarios

const held = "A reader's pass is holding the line, so it can't move yet."
const already_used = "You've already used your pass for this book."

// Ann could open chapters 1 to 4, which would leave Cy behind.
fn about_to_leave_cy() -> Cast {
  cast = new_club()
  cast.allow_stragglers(1)
  cast.read_to(ann: 4, bo: 4, cy: 1)
  cast
}

fn use_pass(book_id: Str, line: Int = 0) -> ExportCall<()> {
  Server.passes.use(book_id, Seen.of(line))
}

test "a pass holds for three days, through a restart and after its reader has caught up" {
  play(() => {
    cast = about_to_leave_cy()
    cast.cy.send(use_pass(cast.book_id))
    cast.read_to(ann: 4, bo: 4, cy: 4)
    kill()
    start([])
    wait(71h + 59m)
    expect refusal(cast.ann, advance(cast.book_id, 4)) == held
    wait(1m)
    expect cast.line() == 0
    expect refusal(cast.cy, use_pass(cast.book_id)) == already_used
    expect refusal(cast.ann, advance(cast.book_id, 4)) is none
  })
}

test "passes that overlap hold the line until the later one ends" {
  play(() => {
    Cast { book_id, ann, bo, cy, .. } = about_to_leave_cy()
    cy.send(use_pass(book_id))
    wait(48h)
    bo.send(use_pass(book_id))
    wait(71h)
    expect refusal(ann, advance(book_id, 1)) == held
    wait(1h)
    expect refusal(ann, advance(book_id, 1)) is none
  })
}

test "removing a reader doesn't end their pass, and coming back doesn't bring another" {
  play(() => {
    Cast { club_id, book_id, ann, cy, .. } = about_to_leave_cy()
    cy.send(use_pass(book_id))
    ann.send(Server.membership.remove(club_id, id_of(cy)))
    expect refusal(ann, advance(book_id, 4)) == held
    admit(ann, club_id, cy)
    expect refusal(cy, use_pass(book_id)) == already_used
  })
}

test "a pass is for one book" {
  play(() => {
    Cast { club_id, book_id, ann, cy, .. } = about_to_leave_cy()
    cy.send(use_pass(ann.send(Server.books.add(club_id, emma()))))
    expect refusal(ann, advance(book_id, 1)) is none
    expect refusal(cy, use_pass(book_id, line: 1)) is none
  })
}

test "a pass can't be used when there's nothing to wait for" {
  play(() => {
    cast = about_to_leave_cy()
    cast.read_to(ann: 12, bo: 12)
    expect refusal(cast.bo, use_pass(cast.book_id))
      == "You've finished the book, so you have nothing to catch up on."
    cast.ann.send(advance(cast.book_id, 12, ["Cy"]))
    expect refusal(cast.cy, use_pass(cast.book_id, line: 12))
      == "Every chapter is open, so there's no line to hold."
  })
}

test "when a pass races the host, either the line holds or the reader keeps their pass" {
  play(() => {
    cast = about_to_leave_cy()
    simulate(only: [], () => {
      racers = [
        cast.cy.new_call(use_pass(cast.book_id)),
        cast.ann.new_call(advance(cast.book_id, 4, ["Cy"])),
      ]
      first = each(0, 1)
      replies = tasks.map_index(2, i => racers[(first + i) % 2].send())
      expect replies.count(reply => reply.status() == 200) == 1
      has_pass = cast.cy.send(Server.passes.for_book(cast.book_id)).may_use
      expect cast.line() == if has_pass { 4 } else { 0 }
    })
  })
}

test "a pass that's sent again is saved once, even if the server crashes or its disk fails" {
  play(() => {
    Cast { book_id, ann, cy, .. } = about_to_leave_cy()
    same_call = cy.with_header("idempotency-key", "my-pass")
    _ = simulate(() => same_call.post_call(use_pass(book_id)))
    same_call.send(use_pass(book_id))
    expect refusal(ann, advance(book_id, 1)) == held
  })
}

// ## Through the page

test "a reader uses their pass, and the host's button goes until it ends" with test_tabs {
  play(() => {
    cast = about_to_leave_cy()
    address: Text = "/books/{cast.book_id}"
    (ann, cy) = (cast.ann.open_tab(address), cast.cy.open_tab(address))
    expect cy.texts(css(".ticket .figure")) == ["Not used yet"]
    cy.click("Use my pass")
    cy.set_network(each(:ok, :lost_reply(1)))
    cy.click("Hold the line")
    expect becomes_true(10s, () => cy.is_visible("Holding the line"))
    expect not cy.is_visible("Use my pass") and not cy.has_text(css("body"), already_used)

    expect becomes_true(
      5s,
      () => ann.is_visible("Held for Cy until Thursday, March 4, 2027 at 9:00 AM."),
    )
    expect not ann.is_visible("Open chapters 1–4") and ann.is_visible("Use my pass")
    expect ann.texts(css(".lane.holding b")) == ["Cy"]
    ann.close()
    cy.close()

    wait(24h)
    cast.bo.send(use_pass(cast.book_id))
    later = cast.ann.open_tab(address)
    expect later.is_visible("Held for Cy and Bo until Friday, March 5, 2027 at 9:00 AM.")
    later.close()

    wait(72h)
    expect cast.ann.open_tab(address).is_visible("Open chapters 1–4")
    afterward = cast.cy.open_tab(address)
    expect afterward.is_visible("Used")
    expect afterward.is_visible("The club is ready for chapters 1–4.")
  })
}

test "a reader keeps their pass if the line moves while they're deciding" with test_tabs {
  play(() => {
    cast = about_to_leave_cy()
    tab = cast.cy.open_tab("/books/{cast.book_id}")
    tab.click("Use my pass")
    expect tab.has_text(css("dialog"), "Chapter 1 and the rest will stay sealed for three days.")
    cast.ann.send(advance(cast.book_id, 4, ["Cy"]))
    wait(5s)
    expect tab.texts(css(".line-card .figure")) == ["After chapter 4"]
    tab.click("Hold the line")
    expect tab.has_text(css("body"), "The line has just moved, so your pass hasn't been used.")
    expect tab.is_visible("Use my pass")
  })
}

test "a reader sees when their pass would end, and is warned if that's too soon" with test_tabs {
  play(() => {
    cast = scheduled_club()
    cast.read_to(ann: 4, bo: 4, cy: 2)
    warning = "That's before chapter 4 is due, on Monday, March 8, 2027 at 10:00 AM"
    wait_until(on_day(1))
    early = cast.cy.open_tab("/books/{cast.book_id}")
    early.click("Use my pass")
    for place in [css(".ticket"), css("dialog")] {
      expect early.has_text(place, "it will end on Friday, March 5, 2027 at 10:00 AM.")
      expect early.has_text(place, warning)
    }

    early.click("Cancel")
    early.close()

    wait_until(on_day(6))
    tab = cast.cy.open_tab("/books/{cast.book_id}")
    tab.click("Use my pass")
    expect tab.has_text(css("dialog"), "it will end on Wednesday, March 10, 2027 at 10:00 AM.")
    expect not tab.has_text(css("body"), "That's before")
    tab.click("Hold the line")
    expect tab.is_visible("Held for Cy until Wednesday, March 10, 2027 at 10:00 AM.")
  })
}

test "the warning goes by the first checkpoint that its reader hasn't finished, or else the last"
    with test_tabs {
  play(() => {
    cast = scheduled_club()
    cast.read_to(ann: 8, bo: 3, cy: 4)
    four: List<Text> = [
      "That's before chapter 4 is due, on Monday, March 8, 2027 at 10:00 AM, so you may want to keep it.",
    ]
    eight: List<Text> = [
      "That's before chapter 8 is due, on Monday, March 15, 2027 at 10:00 AM, so you may want to keep it.",
    ]
    days: List<(Int, List<List<Text>>)> = [
      (1, [eight, four, eight]),
      (5, [eight, [], eight]),
      (8, [eight, [], eight]),
      (12, [[], [], []]),
    ]

    for (day, warnings) in days {
      wait_until(on_day(day))
      for i, reader in [cast.ann, cast.bo, cast.cy] {
        tab = reader.open_tab("/books/{cast.book_id}")
        expect tab.texts(css(".ticket .warning")) == warnings[i]
        tab.close()
      }
    }
  })
}

test "a reader who has finished an overdue chapter is warned, and can still use their pass"
    with test_tabs {
  play(() => {
    cast = scheduled_club()
    cast.read_to(ann: 8, bo: 3, cy: 4)
    wait_until(on_day(8))
    tab = cast.cy.open_tab("/books/{cast.book_id}")
    tab.click("Use my pass")
    expect tab.has_text(
      css("dialog"),
      "on Monday, March 15, 2027 at 10:00 AM, so you may want to keep it.",
    )
    tab.click("Hold the line")
    expect tab.is_visible("Held for Cy until Friday, March 12, 2027 at 10:00 AM.")
  })
}

test "the warning stops 72 hours before a checkpoint, and follows its reader's bookmark"
    with test_tabs {
  play(() => {
    cast = scheduled_club()
    cast.read_to(bo: 3)
    (address, warning) = ("/books/{cast.book_id}", css(".ticket .warning"))
    for (notice, count) in [(72h + 1m, 1), (72h, 0)] {
      wait_until(on_day(7) - notice)
      early = cast.bo.open_tab(address)
      expect early.count(warning) == count
      early.close()
    }

    wait_until(on_day(5))
    tab = cast.bo.open_tab(address)
    expect tab.count(warning) == 0
    tab.click("I finished chapter 4")
    expect tab.has_text(warning, "before chapter 8 is due, on Monday, March 15, 2027 at 10:00 AM")
  })
}
