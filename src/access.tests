import calls { Edit, Seen }
import server/access_test { Customer }
import server/request_search
import server/scenarios { TestClient, anonymous, wait }
import server/two_worlds
import ./account { joined, signed_in }
import ./bookmarks
import ./books { BookDetails }
import ./clubs
import ./comments
import ./helpers { admit, advance, emma, id_of, new_reader, on_day, rescheduling }
import ./line
import ./main { play }
import ./membership
import ./passes
import ./people { invited }
import ./takeovers
import ./unread

// This fails if a user can see or change another club's data, or use what's only for staff. It
// finds each export by itself. If the app is meant to share something, list that here.
test "each route keeps clubs apart" with scenarios {
  set_time_limit(5m)
  access_test.run(play_a_fortnight_on, set_up_club, [
    :shared("/_calls/account/join"),
    :shared("/_calls/reset/*"),
    :shared_input("/_calls/invitations/preview", "code"),
    :shared_input("/_calls/invitations/accept", "code"),
  ])
}

// The test above lets a `:shared` route send anything. This one plays a scene twice, changing only
// a secret, and fails if any route then sends an outsider something different. comments.tests has
// another, for sealed comments.
test "only staff can tell what a member's email address is" with scenarios {
  set_time_limit(5m)
  two_worlds.run(play, worlds => {
    (admin, (bo, _)) = (signed_in("admin"), invited("bo"))
    _ = worlds.secretly_either(
      owner: admin,
      outsiders: [bo, anonymous()],
      () => admin.post_call(Server.people.invite("Ann", "ann@example.com", :member)),
      () => admin.post_call(Server.people.invite("Ann", "amy@example.com", :member)),
    )
    _ = bo.post_call(advance("no-book", 1))  // The test can't make up this call by itself.
  })
}

// This sends generated requests, moves the clock and restarts the server, looking for a call that
// gets a 500 where it should have been refused in words. A seed takes half a minute, so it tries
// few.
test "no request breaks a rule or panics" with scenarios {
  set_time_limit(10m)
  request_search.run(play_a_fortnight_on, u8(each(0..16)), set_up_changing_club)
}

// The search replays parts of its set-up, so this one has people come, go and change places,
// between passes and moves of the line.
fn set_up_changing_club(name: Str) -> Customer {
  customer = set_up_club(name)
  [host, reader] = customer.people else panic("a club is set up with a host and a reader")
  (host_id, reader_id) = (id_of(host), id_of(reader))
  club_id = host.send(Server.clubs.start("{name}'s second club"))
  admit(host, club_id, reader)
  book_id = host.send(Server.books.add(club_id, emma(4)))
  host.send(Server.bookmarks.finish(book_id, 3))
  _ = host.send(rescheduling(host, book_id, [(2, on_day(15)), (4, on_day(20))]))
  _ = host.send(rescheduling(host, book_id, [(1, on_day(18)), (4, on_day(21))]))

  reader.send(Server.membership.leave(club_id))
  host.send(advance(book_id, 1))
  admit(host, club_id, reader)
  reader.send(Server.bookmarks.finish(book_id, 3))

  reader.send(Server.takeovers.ask(club_id))
  host.send(Server.takeovers.decline(club_id, reader_id))
  reader.send(Server.takeovers.ask(club_id))
  host.send(Server.membership.make_host(club_id, reader_id))
  reader.send(advance(book_id, 2))
  reader.send(Server.membership.make_host(club_id, host_id))

  reader.send(Server.passes.use(book_id, Seen.of(2)))
  host.send(Server.membership.remove(club_id, reader_id))
  admit(host, club_id, reader)
  customer
}

// List what a lower role may use after `except`, so that a route that's added later is refused too.
const only_for_admins = """
  /_calls/people/* except /_calls/people/list /_calls/people/invite /_calls/people/withdraw
  /_calls/people/set_disabled
  """

const only_for_hosts = """
  /_calls/clubs/rename /_calls/invitations/replace_link /_calls/membership/remove
  /_calls/membership/make_host /_calls/clubs/delete /_calls/books/add /_calls/books/correct
  /_calls/line/advance /_calls/line/allow_stragglers /_calls/takeovers/decline
  /_calls/schedules/save
  """

// Each host has asked to take over an older club too, and that's due. A wait in the set-up would
// end the other club's passes.
fn play_a_fortnight_on(scene: fn()) {
  play(() => {
    for name in access_test.names {
      founder = joined("founder-{name}")
      club_id = founder.send(Server.clubs.start("{name}'s older club"))
      new_reader(founder, club_id, name).send(Server.takeovers.ask(club_id))
    }

    wait(336h)
    scene()
  })
}

// This is called for each of two clubs, on one server. If the test can't make an export work, it
// prints a line to add here, and a release waits for that.
fn set_up_club(name: Str) -> Customer {
  (host, signed_out, admin) = (signed_in(name), joined("old-{name}"), signed_in("admin"))
  expect signed_out.post("/_calls/sign_out", "").status() == 204
  ((clerk, _), (leaver, leaver_id)) =
    (invited("clerk-{name}", :staff), invited("left-{name}", :staff))

  // The test copies these calls. Left to itself, it would have the admin disable the host.
  (_, spare_id) = invited("spare-{name}")
  admin.send(Server.people.set_role(spare_id, :staff))
  admin.send(Server.people.set_disabled(spare_id, true))

  club_id = host.send(Server.clubs.start("{name}'s club"))
  reader = new_reader(host, club_id, "reader-{name}")
  removed = new_reader(host, club_id, "removed-{name}")
  read_together(name, club_id, host, [copy reader, copy removed])
  for person in [reader, removed] { person.send(Server.takeovers.ask(club_id)) }
  host.send(Server.takeovers.take_over(host.send(Server.clubs.mine())[0].id))

  Customer {
    people: [copy host, copy reader],
    staff: [copy admin, copy clerk],
    staff_only: ["/_calls/people/*"],
    refused: [
      (signed_out, "/_calls/account/my_name"),
      (clerk, only_for_admins),
      (reader, only_for_hosts),
    ],
    leavers: [
      (leaver, admin.new_call(Server.people.set_disabled(leaver_id, true))),
      (copy removed, host.new_call(Server.membership.remove(club_id, id_of(removed)))),
    ],
  }
}

// Gives the club open and sealed comments, a line that can leave readers behind, and one that a
// pass and a schedule hold.
fn read_together(name: Str, club_id: Str, host: TestClient, others: [TestClient]) {
  details = BookDetails { title: "{name}'s book", author: name, chapter_count: 9 }
  book_id = host.send(Server.books.add(club_id, details))
  for person in [copy host] + others {
    person.send(Server.bookmarks.finish(book_id, 5))
    for chapter in [1, 7] {
      _ = person.send(Server.comments.write(book_id, chapter, "{name} liked it"))
    }
  }

  host.send(advance(book_id, 2))
  host.send(Server.bookmarks.finish(book_id, 6))
  _ = host.send(Server.line.allow_stragglers(book_id, Edit.of(0, 2)))
  slip_id = host.send(Server.comments.write(book_id, 1, "Helo"))
  _ = host.send(Server.comments.rewrite(book_id, slip_id, Edit.of("Helo", "Hello")))
  others[0].send(Server.unread.mark_read(book_id, slip_id))
  host.send(Server.comments.delete(book_id, slip_id, Seen.of("Hello")))

  held_id = host.send(Server.books.add(club_id, emma()))
  _ = host.send(rescheduling(host, held_id, [(4, on_day(21)), (8, on_day(28))]))
  for person in others { person.send(Server.passes.use(held_id, Seen.of(0))) }
}
