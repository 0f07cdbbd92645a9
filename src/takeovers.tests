import calls { Seen }
import tasks
import test_tabs { css }
import server/scenarios { becomes_true, kill, start, TestClient, wait }
import ./account { signed_in }
import ./clubs
import ./helpers {
  admit, advance, Cast, id_of, invitation_code, new_club, new_reader, only_host, refusal,
}
import ./main { play }
import ./passes
import ./people

with scenarios

const too_soon = "You can take over 14 days after you asked."
const no_request = "You have no request to take over. If you made one, it has ended."

fn askers(viewer: TestClient, club_id: Str) -> List<Text> {
  viewer.send(Server.takeovers.for_club(club_id)).map(request => copy request.name)
}

fn hosts(viewer: TestClient, club_id: Str) -> List<Text> {
  viewer.send(Server.clubs.one(club_id)).members.filter(it => it.is_host).map(it => copy it.name)
}

test "a reader can take over 336 hours after they first asked, and nobody else can" {
  play(() => {
    Cast { club_id, ann, bo, cy, .. } = new_club()
    (code, taking_over) = (invitation_code(ann, club_id), Server.takeovers.take_over(club_id))
    expect refusal(ann, Server.takeovers.ask(club_id)) == "You're already the host."
    bo.send(Server.takeovers.ask(club_id))
    wait(24h)
    bo.send(Server.takeovers.ask(club_id))
    expect askers(cy, club_id) == ["Bo"]

    kill()
    start([])
    wait(311h + 59m)
    expect refusal(bo, taking_over) == too_soon
    wait(1m)
    expect hosts(cy, club_id) == ["Ann"]
    expect refusal(cy, taking_over) == no_request
    bo.send(taking_over)

    expect hosts(ann, club_id) == ["Bo"] and askers(ann, club_id) == []
    expect ann.send(Server.clubs.one(club_id)).invitation_code is none
    expect invitation_code(bo, club_id) == code
  })
}

test "a request ends when it's declined, even once it's due, or when its reader leaves" {
  play(() => {
    Cast { club_id, ann, bo, cy, .. } = new_club()
    (asking, taking_over) = (Server.takeovers.ask(club_id), Server.takeovers.take_over(club_id))
    declining = Server.takeovers.decline(club_id, id_of(bo))
    bo.send(asking)
    wait(360h)
    ann.send(declining)
    expect refusal(bo, taking_over) == no_request

    bo.send(asking)
    expect refusal(bo, taking_over) == too_soon
    expect refusal(cy, declining) == only_host
    (admin, not_yours) = (signed_in("admin"), "That isn't one of your clubs.")
    expect refusal(admin, Server.takeovers.for_club(club_id)) == not_yours
    for call in [asking, declining, taking_over] { expect refusal(admin, call) == not_yours }

    bo.send(Server.membership.leave(club_id))
    admit(ann, club_id, bo)
    wait(360h)  // That outlasts his session.
    expect refusal(signed_in("Bo"), taking_over) == no_request
  })
}

test "taking over from a disabled host ends the other requests, and opens nothing" {
  play(() => {
    cast = new_club()
    Cast { club_id, book_id, ann, bo, cy } = cast
    cast.read_to(ann: 5, bo: 5, cy: 5)
    cast.write(ann, 5, "Poor Harriet")
    signed_in("admin").send(Server.people.set_disabled(id_of(ann), true))
    for reader in [bo, cy] { reader.send(Server.takeovers.ask(club_id)) }

    wait(312h)
    cy.send(Server.passes.use(book_id, Seen.of(0)))
    expect refusal(bo, Server.takeovers.take_over(club_id)) == too_soon
    wait(24h)
    bo.send(Server.takeovers.take_over(club_id))
    expect refusal(cy, Server.takeovers.take_over(club_id)) == no_request
    expect cast.texts_for(bo, 5) == []

    wait(47h + 59m)
    expect refusal(bo, advance(book_id, 5))
      == "A reader's pass is holding the line, so it can't move yet."
    wait(1m)
    bo.send(advance(book_id, 5))
    expect cast.texts_for(bo, 5) == ["Poor Harriet"]
  })
}

test "a removal ends that reader's request, and a handover to someone else ends them all" {
  play(() => {
    Cast { club_id, ann, bo, cy, .. } = new_club()
    di = new_reader(ann, club_id, "Di")
    for reader in [di, cy, bo] {
      reader.send(Server.takeovers.ask(club_id))
      wait(1m)
    }

    ann.send(Server.membership.remove(club_id, id_of(cy)))
    ann.send(Server.membership.make_host(club_id, id_of(ann)))
    expect askers(ann, club_id) == ["Di", "Bo"]
    ann.send(Server.membership.make_host(club_id, id_of(bo)))
    expect askers(ann, club_id) == []
  })
}

test "when two takeovers race the host's declining one, the club gets one new host" {
  play(() => {
    Cast { club_id, ann, bo, cy, .. } = new_club()
    for reader in [bo, cy] { reader.send(Server.takeovers.ask(club_id)) }
    wait(336h)
    racers = [
      ann.new_call(Server.takeovers.decline(club_id, id_of(bo))),
      bo.new_call(Server.takeovers.take_over(club_id)),
      cy.new_call(Server.takeovers.take_over(club_id)),
    ]

    simulate(only: [], () => {
      first = each(0..3)
      replies = tasks.map_index(3, i => racers[(first + i) % 3].send().status())
      (declined, bo_won, cy_won) =
        (replies[(3 - first) % 3], replies[(4 - first) % 3], replies[(5 - first) % 3])
      expect (declined, bo_won, cy_won) is (200, 403, 200) | (403, 200, 403) | (403, 403, 200)
      expect hosts(ann, club_id) == [if bo_won == 200 { "Bo" } else { "Cy" }]
    })
  })
}

// ## Through the page

test "a reader asks, the club sees when it falls due, and the host declines" with test_tabs {
  play(() => {
    cast = new_club()
    address: Text = "/clubs/{cast.club_id}"
    (ann, bo, cy) =
      (cast.ann.open_tab(address), cast.bo.open_tab(address), cast.cy.open_tab(address))
    expect not ann.is_visible("Ask to take over") and cy.count(css(".takeovers")) == 0
    bo.click("Ask to take over")
    bo.click("Ask")
    expect bo.texts(css(".takeovers b")) == ["Bo (you)"]
    expect not bo.is_visible("Ask to take over") and not bo.is_visible("Take over")

    expect becomes_true(5s, () => cy.texts(css(".takeovers b")) == ["Bo"])
    expect cy.texts(css(".takeovers small")) == ["Falls due on Monday, March 15, 2027 at 9:00 AM"]
    expect cy.is_visible("Ask to take over") and cy.count(css(".takeovers button")) == 0

    ann.click("Decline Bo's request")
    expect becomes_true(5s, () => bo.is_visible("Ask to take over"))
    expect bo.count(css(".takeovers")) == 0
  })
}

test "a reader takes over once it's due, and the old host loses the link" with test_tabs {
  play(() => {
    cast = new_club()
    cast.bo.send(Server.takeovers.ask(cast.club_id))
    wait(24h)
    cast.cy.send(Server.takeovers.ask(cast.club_id))
    wait(312h)

    address: Text = "/clubs/{cast.club_id}"
    (ann, bo) = (cast.ann.open_tab(address), cast.bo.open_tab(address))
    expect ann.texts(css(".takeovers small")) == [
      "Fell due on Monday, March 15, 2027 at 9:00 AM",
      "Falls due on Tuesday, March 16, 2027 at 9:00 AM",
    ]

    expect ann.is_visible("Decline Bo's request") and ann.is_visible("Copy link")
    expect not cast.cy.open_tab(address).is_visible("Take over")
    bo.click("Take over")
    bo.set_network(each(:ok, :lost_reply(1)))
    bo.click("Become the host")
    expect becomes_true(10s, () => bo.is_visible("Copy link") and not ann.is_visible("Copy link"))
    wait(10s)
    expect not bo.has_text(css("body"), "already the host") and bo.count(css(".takeovers")) == 0
    expect ann.is_visible("Ask to take over")
  })
}

test "a screen that's left open shows within a minute that a request is due" with test_tabs {
  play(() => {
    Cast { club_id, bo, .. } = new_club()
    bo.send(Server.takeovers.ask(club_id))
    wait(336h - 2m)
    tab = bo.open_tab("/clubs/{club_id}")
    wait(110s)
    expect not tab.is_visible("Take over")
    expect becomes_true(1m, () => tab.is_visible("Take over"))
    expect tab.has_text(css(".takeovers"), "Fell due on")
  })
}
