import test_tabs { css, open_tab }
import server/scenarios { stored_rows }
import ./account { join_by_form, joined }
import ./helpers { admit, Cast, new_club, new_reader, only_host, refusal }
import ./main { play }
import ./membership
import ./takeovers

test "someone new starts a club, and a sign-out hides it" with scenarios, test_tabs {
  play(() => {
    tab = open_tab("/")
    join_by_form(tab, "Ann")
    tab.click("Start a club")
    tab.type("Club name", " ")
    tab.click("Start the club")
    expect tab.is_visible("Enter a name of up to 80 characters.")
    tab.type("Club name", "Tuesdays")
    tab.click("Start the club")
    tab.visit("/")
    expect tab.texts(css(".club-card h2")) == ["Tuesdays"]

    tab.click("Account menu")
    tab.click("Sign out")
    expect tab.is_visible("Sign in") and not tab.is_visible("Tuesdays")
  })
}

test "only the host can rename a club" with scenarios, test_tabs {
  play(() => {
    Cast { club_id, ann, bo, .. } = new_club()
    expect refusal(bo, Server.clubs.rename(club_id, Edit.of("Tuesdays", "Bo's club"))) == only_host

    tab = ann.open_tab("/clubs/{club_id}")
    tab.click("Club menu")
    tab.click("Rename the club")
    tab.type("Club name", "Fridays")
    tab.click("Save")
    expect tab.texts(css("h1")) == ["Fridays"]
  })
}

test "a host can delete a club until it has a book" with scenarios, test_tabs {
  play(() => {
    Cast { club_id, ann, bo, .. } = new_club()
    expect refusal(bo, Server.clubs.delete(club_id)) == only_host
    expect refusal(ann, Server.clubs.delete(club_id)) == "A club that has books can't be deleted."

    tab = ann.open_tab("/clubs/{ann.send(Server.clubs.start("Oops"))}")
    tab.click("Club menu")
    tab.click("Delete the club")
    tab.click("Delete")
    expect tab.texts(css(".club-card h2")) == ["Tuesdays"]
  })
}

test "a deleted club goes from its other readers' lists too" with scenarios {
  play(() => {
    ann = joined("Ann")
    club_id = ann.send(Server.clubs.start("Oops"))
    bo = new_reader(ann, club_id, "Bo")
    ann.send(Server.clubs.delete(club_id))
    expect bo.send(Server.clubs.mine()).is_empty()
  })
}

test "deleting a club leaves none of its requests or names" with scenarios {
  play(() => {
    ann = joined("Ann")
    club_id = ann.send(Server.clubs.start("Tuesdays"))
    new_reader(ann, club_id, "Bo").send(Server.takeovers.ask(club_id))
    ann.send(Server.clubs.delete(club_id))
    expect stored_rows("takeover_requests").is_empty() and stored_rows("shown_names").is_empty()
  })
}

test "deleting a club drops its leavers' names too, and none of another club's" with scenarios {
  play(() => {
    Cast { ann, bo, .. } = new_club()
    first_clubs_names = stored_rows("shown_names")
    club_id = ann.send(Server.clubs.start("Oops"))
    admit(ann, club_id, bo)
    bo.send(Server.membership.leave(club_id))
    expect stored_rows("shown_names").size == 5 and stored_rows("parting_names").size == 1

    ann.send(Server.clubs.delete(club_id))
    expect stored_rows("shown_names") == first_clubs_names and first_clubs_names.size == 3
    expect stored_rows("parting_names").is_empty()
  })
}
