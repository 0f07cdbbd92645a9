import test_tabs { css, open_tab }
import server/scenarios { anonymous }
import ./account { join_by_form, joined }
import ./clubs
import ./helpers { admit, Cast, invitation_code, joining, new_club, new_reader, only_host, refusal }
import ./main { play }

with scenarios

test "a friend follows the host's link, creates an account and joins" with test_tabs {
  play(() => {
    Cast { club_id, ann, .. } = new_club()
    host = ann.open_tab("/clubs/{club_id}")
    host.click("Copy link")
    link = host.copied() else ""
    path: Text = "/join/{invitation_code(ann, club_id)}"
    expect link.starts_with("http") and link.ends_with(path)

    friend = open_tab(path, browser: "friend")
    expect friend.has_text(css("main"), "You've been invited to a club.")
    join_by_form(friend, "Di")
    expect friend.is_visible("Tuesdays") and friend.is_visible("Hosted by Ann · 3 readers")
    friend.click("Join the club")
    expect friend.texts(css(".members b")) == ["Ann", "Bo", "Cy", "Di (you)"]
    expect friend.has_text(css(".members li:first-child"), "Host")
      and friend.count(css(".members .badge")) == 1
    expect not friend.is_visible("Copy link")

    _ = new_reader(ann, club_id, "Ed")
    friend.visit("/")
    expect friend.count(css(".faces .avatar")) == 4 and friend.texts(css(".faces small")) == ["+1"]
  })
}

test "a link stops working once the host replaces it" with test_tabs {
  play(() => {
    Cast { club_id, ann, .. } = new_club()
    (old_code, di) = (invitation_code(ann, club_id), joined("Di"))
    tab = ann.open_tab("/clubs/{club_id}")
    tab.click("Replace link")
    tab.click("Replace it")
    expect refusal(di, Server.invitations.accept(old_code))
      == "That invitation doesn't work. Ask the host for a new link."
    expect di.send(joining(ann, club_id)) == club_id
  })
}

test "following the link again changes nothing" {
  play(() => {
    Cast { club_id, ann, bo, .. } = new_club()
    before = ann.send(Server.clubs.one(club_id))
    admit(ann, club_id, bo)
    expect ann.send(Server.clubs.one(club_id)) == before
  })
}

test "only the host has the link, and a stranger sees nothing of the club" {
  play(() => {
    Cast { club_id, bo, .. } = new_club()
    expect bo.send(Server.clubs.one(club_id)).invitation_code is none
    expect refusal(bo, Server.invitations.replace_link(club_id)) == only_host

    stranger = joined("Mal")
    expect stranger.send(Server.clubs.mine()).is_empty()
    expect refusal(stranger, Server.clubs.one(club_id)) == "That isn't one of your clubs."
    expect anonymous().send(Server.clubs.one(club_id)) fails e and e.kind is :signed_out
  })
}
