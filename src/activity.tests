import calls { Edit, Seen }
import server/scenarios { checkpoint, kill, start, TestClient }
import ./account { joined, signed_in }
import ./helpers {
  advance, Cast, emma, id_of, invitation_code, new_club, on_day, refusal, rename, wait_until,
}
import ./main { play }
import ./clubs
import ./comments
import ./chapters
import ./books
import ./bookmarks
import ./invitations
import ./passes
import ./membership
import ./unread
import ./line_mail
import ./takeovers

with scenarios

// On day 0 all three join and finish chapter 2, and Ann opens it.
fn club_on_day_0() -> Cast {
  wait_until(on_day(0))
  cast = new_club()
  cast.read_to(ann: 2, bo: 2, cy: 2)
  cast.ann.send(advance(cast.book_id, 2))
  cast
}

// Returns the day on which `viewer` is told that each reader was last active, in the club's order.
pub fn last_days(viewer: TestClient, club_id: Str) -> List<Int> {
  members = viewer.send(Server.clubs.one(club_id)).members
  shown = viewer.send(Server.activity.for_club(club_id))
  expect shown.size == members.size
  members.map(member => {
    found = shown.first_where(it => it.reader_id == member.id) else panic("each reader is listed")
    (found.last_active_at - on_day(0)).ms() / 24h.ms()
  })
}

// Everyone is told the same days, for Ann, Bo and Cy.
fn Cast.all_see(self, days: List<Int>) {
  for viewer in [@ann, @bo, @cy] { expect last_days(viewer, @club_id) == days }
}

// Plays case 2 up to day 5, and returns the id of Bo's comment.
fn Cast.talk(self) -> Text {
  wait_until(on_day(1))
  id = @bo.send(Server.comments.write(@book_id, 2, "Helo"))
  wait_until(on_day(2))
  @cy.send(Server.comments.reply(@book_id, id, "Quite"))
  wait_until(on_day(3))
  @ann.send(Server.comments.set_heart(@book_id, id, true))
  wait_until(on_day(4))
  _ = @bo.send(Server.comments.rewrite(@book_id, id, Edit.of("Helo", "Hello")))
  wait_until(on_day(5))
  id
}

test "cases 2 and 7: a comment, a reply and a heart count, an edit doesn't, and a restart keeps them" {
  play(() => {
    cast = club_on_day_0()
    _ = cast.talk()
    cast.all_see([3, 1, 2])
    kill()
    start([])
    cast.all_see([3, 1, 2])
  })
}

test "case 3: a heart that's taken back and a reply that's deleted stop counting" {
  play(() => {
    cast = club_on_day_0()
    Cast { book_id, ann, cy, .. } = cast
    ann.send(Server.comments.set_heart(book_id, cast.talk(), false))
    reply_id = cy.send(Server.chapters.conversation(book_id, 2))[0].posts[1].id
    cy.send(Server.comments.delete(book_id, reply_id, Seen.of("Quite")))
    cast.all_see([0, 1, 0])
  })
}

test "a comment that the host deletes takes its hearts with it, but not its replies" {
  play(() => {
    cast = club_on_day_0()
    cast.ann.send(Server.comments.delete(cast.book_id, cast.talk(), Seen.of("Hello")))
    cast.all_see([0, 0, 2])
  })
}

test "case 5: each of the club's books counts, and no other club does" {
  play(() => {
    cast = club_on_day_0()
    Cast { club_id, book_id, ann, bo, cy } = cast
    wait_until(on_day(1))
    second_id = ann.send(Server.books.add(club_id, emma()))
    wait_until(on_day(2))
    bo.send(Server.bookmarks.place(book_id, 1))
    wait_until(on_day(3))
    _ = cy.send(Server.comments.write(second_id, 0, "Hello"))

    wait_until(on_day(4))
    di = joined("Di")
    other_club_id = di.send(Server.clubs.start("Fridays"))
    other_id = di.send(Server.books.add(other_club_id, emma()))
    _ = bo.send(Server.invitations.accept(invitation_code(di, other_club_id)))
    comment_id = bo.send(Server.comments.write(other_id, 0, "Hello"))
    bo.send(Server.comments.set_heart(other_id, comment_id, true))
    bo.send(Server.bookmarks.finish(other_id, 1))
    bo.send(Server.passes.use(other_id, Seen.of(0)))
    cast.all_see([0, 2, 3])
  })
}

test "case 6: only the club sees its activity, and rejoining counts" {
  play(() => {
    Cast { club_id, ann, cy, .. } = club_on_day_0()
    wait_until(on_day(1))
    cy.send(Server.membership.leave(club_id))
    expect last_days(ann, club_id) == [0, 0]
    for outsider in [copy cy, signed_in("admin")] {
      expect refusal(outsider, Server.activity.for_club(club_id)) == "That isn't one of your clubs."
    }

    wait_until(on_day(20))
    _ = cy.send(Server.invitations.accept(invitation_code(ann, club_id)))
    expect last_days(cy, club_id) == [0, 0, 20]
  })
}

test "running the club, reading, and changing your own settings don't count" {
  play(() => {
    cast = club_on_day_0()
    Cast { club_id, book_id, ann, bo, cy } = cast
    cast.read_to(ann: 3, bo: 3, cy: 3)
    id = bo.send(Server.comments.write(book_id, 2, "Hello"))

    wait_until(on_day(1))
    ann.send(advance(book_id, 3))
    cast.allow_stragglers(1)
    expect cast.reschedule([(4, 7)]) is none
    cy.send(Server.unread.mark_read(book_id, id))
    cy.send(Server.line_mail.set_wanted(club_id, false))
    rename(cy, "Cyd")
    _ = bo.send(Server.invitations.accept(invitation_code(ann, club_id)))
    bo.send(Server.bookmarks.finish(book_id, 3))
    bo.send(Server.takeovers.ask(club_id))
    ann.send(Server.membership.make_host(club_id, id_of(bo)))
    cast.all_see([0, 0, 0])
  })
}

type Secret = comment | reply | heart

test "what's sealed counts only for its writer, and then for everyone from when it was written" {
  secret = each(Secret.comment, :reply, :heart)
  play(() => {
    cast = club_on_day_0()
    Cast { club_id, book_id, ann, bo, cy } = cast
    cast.read_to(ann: 3, bo: 3, cy: 3)
    id = bo.send(Server.comments.write(book_id, 3, "Frank did it"))

    wait_until(on_day(1))
    match secret {
      :comment => cast.write(bo, 3, "Or did he?")
      :reply => bo.send(Server.comments.reply(book_id, id, "Or did he?"))
      :heart => bo.send(Server.comments.set_heart(book_id, id, true))
    }

    expect last_days(bo, club_id) == [0, 1, 0]
    expect last_days(ann, club_id) == [0, 0, 0] and last_days(cy, club_id) == [0, 0, 0]

    wait_until(on_day(2))
    ann.send(advance(book_id, 3))
    cast.all_see([0, 1, 0])
  })
}
