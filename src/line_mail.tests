import test_tabs
import server/scenarios { Checkpoint, checkpoint, set_peer, wait }
import ./account { signed_in }
import ./helpers { admit, advance, Cast, id_of, last_letter_to, letters_to, new_club }
import ./main { play }
import ./membership
import ./people

const switch = "Email me about checkpoints and when the line moves"

test "a move is mailed to each reader who wants it, without any comment" with scenarios, test_tabs {
  play(() => {
    cast = new_club()
    cast.read_to(ann: 3, bo: 3, cy: 3)
    cast.write(cast.cy, 3, "Poor Harriet")
    cast.cy.open_tab("/clubs/{cast.club_id}").click(switch)

    since = checkpoint()
    cast.ann.send(advance(cast.book_id, 3))
    wait(30s)
    expect since.outgoing_calls("MAIL").size == 1
    letter = last_letter_to("Bo", since)
    expect letter.contains("comments on Emma are now open through chapter 3.")
    expect letter.contains("https://app.example/books/{cast.book_id}")
    expect not letter.contains("Harriet")
  })
}

test "nothing is mailed to someone who has left, or whose account is disabled" with scenarios {
  play(() => {
    cast = new_club()
    cast.read_to(ann: 3, bo: 3, cy: 3)
    cast.bo.send(Server.membership.leave(cast.club_id))
    signed_in("admin").send(Server.people.set_disabled(id_of(cast.cy), true))

    since = checkpoint()
    cast.ann.send(advance(cast.book_id, 3))
    wait(30s)
    expect since.outgoing_calls("MAIL").is_empty()
  })
}

test "a notice that's held up goes out later, but not to someone who has since been removed"
    with scenarios {
  play(() => {
    cast = new_club()
    cast.read_to(ann: 3, bo: 3, cy: 3)
    set_peer("smtp", :down)
    cast.ann.send(advance(cast.book_id, 3))
    wait(5s)
    cast.ann.send(Server.membership.remove(cast.club_id, id_of(cast.cy)))

    since = checkpoint()
    set_peer("smtp", :ok)
    wait(10m)
    expect since.outgoing_calls("MAIL").size == 1
    expect letters_to("Bo", since).size == 1
  })
}

test "the switch for emails shows what's saved, and can be turned back on"
    with scenarios, test_tabs {
  play(() => {
    cast = new_club()
    tab = cast.cy.open_tab("/clubs/{cast.club_id}")
    for is_wanted in [false, true] {
      tab.click(switch)
      tab.reload()
      expect tab.is_checked(switch) == is_wanted
    }
  })
}

test "someone who leaves and rejoins has their emails turned back on" with scenarios, test_tabs {
  play(() => {
    cast = new_club()
    Cast { club_id, book_id, ann, cy, .. } = cast
    cy.send(Server.line_mail.set_wanted(club_id, false))
    cy.send(Server.membership.leave(club_id))
    admit(ann, club_id, cy)
    expect cy.open_tab("/clubs/{club_id}").is_checked(switch)

    cast.read_to(ann: 1, bo: 1, cy: 1)
    since = checkpoint()
    ann.send(advance(book_id, 1))
    wait(30s)
    expect letters_to("Cy", since).size == 1
  })
}

// Returns the chapter that each of Bo's notices says the line has reached.
fn chapters_mailed(since: Checkpoint) -> List<Int> {
  letters_to("Bo", since).map(letter => {
    rest = letter.body.cut_text("through chapter ").1 else panic("a notice names its chapter")
    rest.cut('.').0.to_int() else panic("a chapter is a number")
  })
}

test "three moves while mail is held up bring one notice, of the last" with scenarios {
  play(() => {
    cast = new_club()
    cast.read_to(ann: 3, bo: 3, cy: 3)
    set_peer("smtp", :down)
    for chapter in 1..=3 { cast.ann.send(advance(cast.book_id, chapter)) }
    wait(5s)

    since = checkpoint()
    set_peer("smtp", :ok)
    wait(10m)
    expect chapters_mailed(since) == [3]
  })
}

type Event = line_moves | relay_fails | relay_returns | minute_passes
type Events = List<Event> where 6 <= it.size <= 12

test "a reader hears of no move twice, and always hears of the latest" (events: Events)
    with scenarios {
  set_time_limit(2m)
  play(() => {
    cast = new_club()
    cast.read_to(ann: 12, bo: 12, cy: 12)
    since = checkpoint()
    for event in events {
      match event {
        :line_moves => cast.ann.send(advance(cast.book_id, cast.line() + 1))
        :relay_fails => set_peer("smtp", :down)
        :relay_returns => set_peer("smtp", :ok)
        :minute_passes => wait(1m)
      }
    }

    set_peer("smtp", :ok)
    wait(20m)
    mailed = chapters_mailed(since)
    expect Set.of(mailed).size == mailed.size
    expect (mailed.max() else 0) == cast.line()
  })
}
