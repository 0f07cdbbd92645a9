import calls { Seen }
import test_tabs { css }
import server/scenarios { kill, start, TestClient }
import ./account { joined }
import ./chapters
import ./clubs
import ./comments
import ./helpers { advance, Cast, invitation_code, new_club, refusal, rename }
import ./invitations
import ./line
import ./main { play }
import ./membership
import ./passes

with scenarios

// Returns them in the order that they joined.
fn readers(viewer: TestClient, club_id: Str) -> List<Text> {
  viewer.send(Server.clubs.one(club_id)).members.map(member => copy member.name)
}

test "a reader who takes the host's name is told apart from her, all through that club"
    with test_tabs {
  play(() => {
    cast = new_club()
    Cast { club_id, book_id, ann, bo, cy } = cast
    other_club_id = bo.send(Server.clubs.start("Fridays"))
    id = ann.send(Server.comments.write(book_id, 0, "We meet on Tuesday."))
    cast.write(bo, 0, "The meeting is off.")
    bo.send(Server.comments.set_heart(book_id, id, true))
    bo.send(Server.passes.use(book_id, Seen.of(0)))

    for (name, shown) in [("Ann", "Ann (2)"), ("Bo", "Bo")] {
      rename(bo, name)
      tab = cy.open_tab("/books/{book_id}/chapters/0")
      expect tab.texts(css(".byline b")) == ["Ann", shown]
      expect tab.attribute("Heart for Ann's comment", "data-tip") == shown
      tab.visit("/books/{book_id}")
      expect tab.texts(css(".lane.holding b")) == [shown]
      expect tab.has_text(css(".line-card"), "Held for {shown} until")
      tab.visit("/clubs/{club_id}")
      expect tab.texts(css(".members b")) == ["Ann", shown, "Cy (you)"]
      expect readers(bo, other_club_id) == [name]
    }
  })
}

test "whoever takes a name second gets the number, even the host, and keeps it" {
  play(() => {
    Cast { club_id, ann, bo, cy, .. } = new_club()
    rename(ann, "cy")
    expect readers(bo, club_id) == ["cy (2)", "Bo", "Cy"]
    rename(bo, "Cy (2)")
    expect readers(bo, club_id) == ["cy (2)", "Cy (2) (2)", "Cy"]
    rename(cy, "Di")
    expect readers(bo, club_id) == ["cy (2)", "Cy (2) (2)", "Di"]

    kill()
    start([])
    rename(ann, "cy")  // Saving the same name isn't a change.
    expect readers(bo, club_id) == ["cy (2)", "Cy (2) (2)", "Di"]
  })
}

test "someone who has left keeps their name, for their comments and for when they return" {
  play(() => {
    cast = new_club()
    Cast { club_id, book_id, ann, bo, .. } = cast
    cast.write(bo, 0, "Hello")
    bo.send(Server.membership.leave(club_id))

    (newcomer, joining) = (joined("Bob"), Server.invitations.accept(invitation_code(ann, club_id)))
    rename(newcomer, "Bo")
    _ = newcomer.send(joining)
    expect readers(ann, club_id) == ["Ann", "Cy", "Bo (2)"]
    expect ann.send(Server.chapters.conversation(book_id, 0))[0].posts[0].writer == "Bo"

    _ = bo.send(joining)
    expect readers(ann, club_id) == ["Ann", "Cy", "Bo (2)", "Bo"]
  })
}

test "a host who agreed to leave one Bo behind doesn't leave the other" {
  play(() => {
    cast = new_club()
    rename(cast.cy, "Bo")
    cast.allow_stragglers(1)
    cast.read_to(ann: 3, bo: 3)
    offered = copy cast.ann.send(Server.line.outlook(cast.book_id)).moves[2]
    expect offered.through == 3 and offered.left_behind == ["Bo (2)"]

    cast.read_to(ann: 3, cy: 3)
    expect refusal(cast.ann, advance(cast.book_id, 3, offered.left_behind))
      == "Who would be left behind has just changed. Take another look."
    expect cast.line() == 0
  })
}
