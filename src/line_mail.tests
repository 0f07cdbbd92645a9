import test_tabs
import server/scenarios { checkpoint, last_as_reply, wait }
import ./account { signed_in }
import ./helpers { advance, id_of, new_club }
import ./main { play }
import ./membership
import ./people

test "a move is mailed to each reader who wants it, without any comment" with scenarios, test_tabs {
  play(() => {
    cast = new_club()
    cast.read_to(ann: 3, bo: 3, cy: 3)
    cast.write(cast.cy, 3, "Poor Harriet")
    cast.cy.open_tab("/clubs/{cast.club_id}").click("Email me when the line moves")

    since = checkpoint()
    cast.ann.send(advance(cast.book_id, 3))
    wait(30s)
    expect since.outgoing_calls("MAIL").size == 1
    letter = last_as_reply(since.outgoing_calls("MAIL Bo@example.com"))
    expect letter.contains("comments on Emma are now open through chapter 3.")
    expect letter.contains("https://app.example/books/{cast.book_id}")
    expect not letter.contains("Harriet")
  })
}

test "nothing is mailed to someone who has left, or whose account is disabled" with scenarios {
  play(() => {
    cast = new_club()
    cast.read_to(ann: 3, bo: 3, cy: 3)
    cast.bo.send(Server.membership.leave(cast.club_id))
    signed_in("admin").send(Server.people.set_disabled(id_of(cast.cy), true))

    since = checkpoint()
    cast.ann.send(advance(cast.book_id, 3))
    wait(30s)
    expect since.outgoing_calls("MAIL").is_empty()
  })
}
