import calls { Edit, Seen }
import test_tabs { BrowserTab, css }
import server/scenarios { becomes_true, checkpoint, kill, start, TestClient, wait }
import ./account { joined, signed_in, signed_in_afresh }
import ./bookmarks
import ./books
import ./chapters
import ./clubs
import ./comments
import ./earlier_data { before_activity, play_on_saved }
import ./helpers {
  admit, advance, Cast, emma, id_of, new_club, new_reader, on_day, refusal, rename, wait_until,
}
import ./line_mail
import ./main { play }
import ./membership
import ./passes
import ./takeovers
import ./unread

with scenarios

// On day 0 all three join and finish chapter 2, and Ann opens it.
fn club_on_day_0() -> Cast {
  wait_until(on_day(0))
  cast = new_club()
  cast.read_to(ann: 2, bo: 2, cy: 2)
  cast.ann.send(advance(cast.book_id, 2))
  cast
}

// Returns the day on which `viewer` is told that each reader was last active, in the club's order.
fn last_days(viewer: TestClient, club_id: Str) -> List<Int> {
  members = viewer.send(Server.clubs.one(club_id)).members
  shown = viewer.send(Server.activity.for_club(club_id))
  expect shown.size == members.size
  members.map(member => {
    found = shown.first_where(it => it.reader_id == member.id) else panic("each reader is listed")
    (found.last_active_at - on_day(0)).ms() / 24h.ms()
  })
}

// Everyone is told the same days, for Ann, Bo and Cy.
fn Cast.all_see(self, days: List<Int>) {
  for viewer in [@ann, @bo, @cy] { expect last_days(viewer, @club_id) == days }
}

// Bo writes on day 1, Cy replies on day 2, Ann gives a heart on day 3 and Bo edits on day 4. This
// returns the id of his comment, on day 5.
fn Cast.talk(self) -> Text {
  wait_until(on_day(1))
  id = @bo.send(Server.comments.write(@book_id, 2, "Helo"))
  wait_until(on_day(2))
  @cy.send(Server.comments.reply(@book_id, id, "Quite"))
  wait_until(on_day(3))
  @ann.send(Server.comments.set_heart(@book_id, id, true))
  wait_until(on_day(4))
  _ = @bo.send(Server.comments.rewrite(@book_id, id, Edit.of("Helo", "Hello")))
  wait_until(on_day(5))
  id
}

test "a comment, a reply and a heart count, an edit doesn't, and a restart keeps them" {
  play(() => {
    cast = club_on_day_0()
    _ = cast.talk()
    cast.all_see([3, 1, 2])
    kill()
    start([])
    cast.all_see([3, 1, 2])
  })
}

test "activity that an earlier release saved counts too" {
  play_on_saved(before_activity, () => {
    wait_until(on_day(5))
    cy = signed_in_afresh("cy")
    expect last_days(cy, cy.send(Server.clubs.mine())[0].id) == [3, 1, 2]
  })
}

test "a heart that's taken back and a reply that's deleted stop counting" {
  play(() => {
    cast = club_on_day_0()
    Cast { book_id, ann, cy, .. } = cast
    ann.send(Server.comments.set_heart(book_id, cast.talk(), false))
    reply_id = cy.send(Server.chapters.conversation(book_id, 2))[0].posts[1].id
    cy.send(Server.comments.delete(book_id, reply_id, Seen.of("Quite")))
    cast.all_see([0, 1, 0])
  })
}

test "a comment that the host deletes takes its hearts with it, but not its replies" {
  play(() => {
    cast = club_on_day_0()
    cast.ann.send(Server.comments.delete(cast.book_id, cast.talk(), Seen.of("Hello")))
    cast.all_see([0, 0, 2])
  })
}

test "each of the club's books counts, and no other club does" {
  play(() => {
    cast = club_on_day_0()
    Cast { club_id, book_id, ann, bo, cy } = cast
    wait_until(on_day(1))
    second_id = ann.send(Server.books.add(club_id, emma()))
    wait_until(on_day(2))
    bo.send(Server.bookmarks.place(book_id, 1))
    wait_until(on_day(3))
    _ = cy.send(Server.comments.write(second_id, 0, "Hello"))

    wait_until(on_day(4))
    di = joined("Di")
    other_club_id = di.send(Server.clubs.start("Fridays"))
    other_id = di.send(Server.books.add(other_club_id, emma()))
    admit(di, other_club_id, bo)
    comment_id = bo.send(Server.comments.write(other_id, 0, "Hello"))
    bo.send(Server.comments.set_heart(other_id, comment_id, true))
    bo.send(Server.bookmarks.finish(other_id, 1))
    bo.send(Server.passes.use(other_id, Seen.of(0)))
    cast.all_see([0, 2, 3])
  })
}

test "only the club sees its activity, and rejoining counts" {
  play(() => {
    Cast { club_id, ann, cy, .. } = club_on_day_0()
    wait_until(on_day(1))
    cy.send(Server.membership.leave(club_id))
    expect last_days(ann, club_id) == [0, 0]
    for outsider in [copy cy, signed_in("admin")] {
      expect refusal(outsider, Server.activity.for_club(club_id)) == "That isn't one of your clubs."
    }

    wait_until(on_day(20))
    admit(ann, club_id, cy)
    expect last_days(cy, club_id) == [0, 0, 20]
  })
}

test "running the club, reading, and changing your own settings don't count" {
  play(() => {
    cast = club_on_day_0()
    Cast { club_id, book_id, ann, bo, cy } = cast
    cast.read_to(ann: 3, bo: 3, cy: 3)
    id = bo.send(Server.comments.write(book_id, 2, "Hello"))

    wait_until(on_day(1))
    ann.send(advance(book_id, 3))
    cast.allow_stragglers(1)
    expect cast.reschedule([(4, 7)]) is none
    cy.send(Server.unread.mark_read(book_id, id))
    cy.send(Server.line_mail.set_wanted(club_id, false))
    rename(cy, "Cyd")
    admit(ann, club_id, bo)
    bo.send(Server.bookmarks.finish(book_id, 3))
    bo.send(Server.takeovers.ask(club_id))
    ann.send(Server.membership.make_host(club_id, id_of(bo)))
    cast.all_see([0, 0, 0])
  })
}

type Secret = comment | reply | heart

test "what's sealed counts only for its writer, and then for everyone from when it was written" {
  secret = each(Secret.comment, :reply, :heart)
  play(() => {
    cast = club_on_day_0()
    Cast { club_id, book_id, ann, bo, cy } = cast
    cast.read_to(ann: 3, bo: 3, cy: 3)
    id = bo.send(Server.comments.write(book_id, 3, "Frank did it"))

    wait_until(on_day(1))
    match secret {
      :comment => cast.write(bo, 3, "Or did he?")
      :reply => bo.send(Server.comments.reply(book_id, id, "Or did he?"))
      :heart => bo.send(Server.comments.set_heart(book_id, id, true))
    }

    expect last_days(bo, club_id) == [0, 1, 0]
    expect last_days(ann, club_id) == [0, 0, 0] and last_days(cy, club_id) == [0, 0, 0]

    wait_until(on_day(2))
    ann.send(advance(book_id, 3))
    cast.all_see([0, 1, 0])
  })
}

// ## Through the page

fn times_shown(tab: BrowserTab) -> List<Text> { tab.texts(css(".members .active")) }

fn marked_quiet(tab: BrowserTab) -> List<Text> {
  expect tab.texts(css(".members .quiet")).all(mark => mark == "Quiet")
  tab.texts(css(".members li:has(.quiet) b"))
}

// A long wait makes the server's clock jump, and a tab that's in front then keeps asking it again.
fn leave_open(tab: BrowserTab, until: Moment) {
  tab.hide()
  wait_until(until)
  tab.show()
}

test "everyone's screen shows who has just been active, and reading doesn't count" with test_tabs {
  play(() => {
    Cast { club_id, book_id, ann, bo, cy } = club_on_day_0()
    wait_until(on_day(3) + 1m)
    tabs = [ann, bo, cy].map(person => person.open_tab("/clubs/{club_id}"))
    earlier = "Active 3 days ago"
    for tab in tabs { expect times_shown(tab) == [earlier, earlier, earlier] }

    bo.send(Server.bookmarks.finish(book_id, 3))
    reading = signed_in("Cy").open_tab("/books/{book_id}/chapters/2", browser: "phone")
    expect reading.texts(css("h1")) == ["Chapter 2"]
    wait(5s)
    for tab in tabs {
      expect times_shown(tab) == [earlier, "Active just now", earlier]
    }

    expect tabs[0].texts(css(".members b")) == ["Ann (you)", "Bo", "Cy"]
    expect tabs[0].has_text(css(".members li:first-child"), "Joined Mar 1, 2027")
  })
}

test "an open screen marks readers as they become quiet, and the line still waits for them"
    with test_tabs {
  set_time_limit(2m)
  play(() => {
    cast = club_on_day_0()
    Cast { club_id, book_id, ann, cy, .. } = cast
    wait_until(on_day(2))
    cy.send(Server.passes.use(book_id, Seen.of(2)))
    since = checkpoint()

    wait_until(on_day(14) - 1m)
    tab = ann.open_tab("/clubs/{club_id}")
    expect marked_quiet(tab) == []
    wait_until(on_day(14) + 1m)
    expect marked_quiet(tab) == ["Ann (you)", "Bo"]
    leave_open(tab, on_day(16) - 1m)
    expect marked_quiet(tab) == ["Ann (you)", "Bo"]
    wait_until(on_day(16) + 1m)
    expect marked_quiet(tab) == ["Ann (you)", "Bo", "Cy"]

    leave_open(tab, on_day(17))
    for reader in [ann, cy] { reader.send(Server.bookmarks.finish(book_id, 3)) }
    expect becomes_true(5s, () => marked_quiet(tab) == ["Bo"])
    expect times_shown(tab) == ["Active just now", "Active 2 weeks ago", "Active just now"]
    expect refusal(ann, advance(book_id, 3, ["Bo"]))
      == "Not enough readers have finished that chapter."
    expect since.outgoing_calls("MAIL").is_empty()
  })
}

test "someone who rejoins is active just now, while the others are quiet" with test_tabs {
  play(() => {
    Cast { club_id, ann, cy, .. } = club_on_day_0()
    wait_until(on_day(1))
    cy.send(Server.membership.leave(club_id))
    wait_until(on_day(20))
    tab = ann.open_tab("/clubs/{club_id}")
    expect tab.texts(css(".members b")) == ["Ann (you)", "Bo"]

    admit(ann, club_id, cy)
    long_ago = "Active 2 weeks ago"
    expect becomes_true(5s, () => times_shown(tab) == [long_ago, long_ago, "Active just now"])
    expect marked_quiet(tab) == ["Ann (you)", "Bo"]
  })
}

test "the list fits a phone, even with a long name and a quiet host" with test_tabs {
  set_time_limit(2m)
  play(() => {
    Cast { club_id, ann, bo, cy, .. } = club_on_day_0()
    rename(bo, "W".repeat(100))
    wait_until(on_day(20))
    _ = new_reader(ann, club_id, "Di")
    wait(59m)
    for viewer in [ann, cy] {
      tab = viewer.open_tab("/clubs/{club_id}")
      tab.resize(320, 640)
      expect marked_quiet(tab).size == 3
      expect not tab.overflows_horizontally(css("html"))
      for row in 1..=4 {
        for part in [".active", ".row", "b + small"] {
          expect not tab.overflows_horizontally(css(".members li:nth-child({row}) {part}"))
        }
      }
    }
  })
}
