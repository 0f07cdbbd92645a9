import calls { Seen }
import test_tabs { css }
import server/scenarios { becomes_true }
import ./account { signed_in }
import ./bookmarks
import ./chapters
import ./clubs
import ./comments
import ./helpers { advance, Cast, id_of, invitation_code, new_club, only_host, refusal, rename }
import ./invitations
import ./main { play }
import ./people

with scenarios

test "a reader who is removed loses their open screen, and can't use the old link" with test_tabs {
  play(() => {
    Cast { club_id, ann, bo, .. } = new_club()
    old_code = invitation_code(ann, club_id)
    (anns, bos) = (ann.open_tab("/clubs/{club_id}"), bo.open_tab("/clubs/{club_id}"))
    anns.click("Manage Bo")
    anns.click("Remove from the club")
    anns.click("Remove")
    expect anns.texts(css(".members b")) == ["Ann (you)", "Cy"]
    expect becomes_true(5s, () => bos.is_visible("That isn't one of your clubs."))
    expect refusal(bo, Server.invitations.accept(old_code))
      == "That invitation doesn't work. Ask the host for a new link."
  })
}

test "a removed reader can't delete their sealed comment, which opens under the name that they had" {
  play(() => {
    cast = new_club()
    Cast { club_id, book_id, ann, bo, cy } = cast
    id = bo.send(Server.comments.write(book_id, 3, "Frank did it"))
    ann.send(Server.membership.remove(club_id, id_of(bo)))
    expect refusal(bo, Server.comments.delete(book_id, id, Seen.of("Frank did it")))
      == "That book isn't in any of your clubs."
    rename(bo, "Bob")

    for reader in [ann, cy] { reader.send(Server.bookmarks.finish(book_id, 3)) }
    ann.send(advance(book_id, 3))
    expect cast.texts_for(cy, 3) == ["Frank did it"]
    expect cy.send(Server.chapters.conversation(book_id, 3))[0].posts[0].writer == "Bo"
  })
}

test "a host can leave once they've handed the club over" with test_tabs {
  play(() => {
    Cast { club_id, ann, bo, .. } = new_club()
    needs_host = "A club needs a host. Make someone else the host before you leave."
    expect refusal(ann, Server.membership.leave(club_id)) == needs_host
    expect refusal(ann, Server.membership.remove(club_id, id_of(ann))) == needs_host

    tab = ann.open_tab("/clubs/{club_id}")
    tab.click("Manage Bo")
    tab.click("Make them the host")
    tab.click("Hand over")
    expect not tab.is_visible("Manage Cy") and not tab.is_visible("Copy link")
    tab.click("Club menu")
    tab.click("Leave the club")
    tab.click("Leave")
    expect tab.is_visible("You aren't in a club yet")

    members = copy bo.send(Server.clubs.one(club_id)).members
    expect members.map(member => "{member.name} {member.is_host}") == ["Bo true", "Cy false"]
  })
}

test "a reader can't remove anyone or take the club over" {
  play(() => {
    Cast { club_id, bo, cy, .. } = new_club()
    expect refusal(bo, Server.membership.remove(club_id, id_of(cy))) == only_host
    expect refusal(bo, Server.membership.make_host(club_id, id_of(bo))) == only_host
  })
}

test "a club can't be handed to someone who has just left" {
  play(() => {
    Cast { club_id, ann, bo, .. } = new_club()
    bo_id = id_of(bo)
    bo.send(Server.membership.leave(club_id))
    expect refusal(ann, Server.membership.make_host(club_id, bo_id)) == "They aren't in the club."
  })
}

test "a reader can't keep their link by leaving while the host confirms their removal"
    with test_tabs {
  play(() => {
    Cast { club_id, ann, bo, .. } = new_club()
    old_code = invitation_code(ann, club_id)
    tab = ann.open_tab("/clubs/{club_id}")
    tab.click("Manage Bo")
    tab.click("Remove from the club")
    bo.send(Server.membership.leave(club_id))
    expect becomes_true(5s, () => tab.texts(css(".members b")) == ["Ann (you)", "Cy"])
    tab.click("Remove")
    expect refusal(bo, Server.invitations.accept(old_code))
      == "That invitation doesn't work. Ask the host for a new link."
  })
}

test "a club can't be handed to someone whose account is disabled" {
  play(() => {
    Cast { club_id, ann, bo, .. } = new_club()
    (admin, bo_id) = (signed_in("admin"), id_of(bo))
    admin.send(Server.people.set_disabled(bo_id, true))
    expect refusal(ann, Server.membership.make_host(club_id, bo_id))
      == "Their account is disabled, so they couldn't run the club."

    admin.send(Server.people.set_disabled(bo_id, false))
    expect refusal(ann, Server.membership.make_host(club_id, bo_id)) is none
  })
}
