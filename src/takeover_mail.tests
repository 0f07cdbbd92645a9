import server/scenarios { checkpoint, kill, set_peer, start, wait }
import ./account { signed_in }
import ./helpers { Cast, id_of, last_letter_to, new_club, rename }
import ./line_mail
import ./main { play }
import ./people

with scenarios

test "the host gets one email for a request, even with the club's mail off or their account disabled" {
  play(() => {
    Cast { club_id, ann, bo, .. } = new_club()
    rename(bo, "Cy")
    ann.send(Server.line_mail.set_wanted(club_id, false))
    if each(false, true) {
      signed_in("admin").send(Server.people.set_disabled(id_of(ann), true))
    }

    since = checkpoint()
    for _ in 0..2 {
      bo.send(Server.takeovers.ask(club_id))
      wait(24h)
    }

    expect since.outgoing_calls("MAIL").size == 1
    letter = last_letter_to("Ann", since)
    expect letter.contains("Cy (2) has asked to take over as host of Tuesdays.")
    expect letter.contains("from Monday, March 15, 2027 at 09:00 UTC")
    expect letter.contains("https://app.example/clubs/{club_id}")
  })
}

test "after a long outage and a restart, the host is told of just the request that still stands" {
  play(() => {
    Cast { club_id, ann, bo, cy, .. } = new_club()
    set_peer("smtp", :down)
    for reader in [bo, cy] {
      reader.send(Server.takeovers.ask(club_id))
      ann.send(Server.takeovers.decline(club_id, id_of(reader)))
    }

    wait(24h)
    bo.send(Server.takeovers.ask(club_id))
    wait(120h)
    kill()
    start([])

    since = checkpoint()
    set_peer("smtp", :ok)
    wait(20m)
    expect since.outgoing_calls("MAIL").size == 1
    letter = last_letter_to("Ann", since)
    expect letter.contains("Bo has asked") and letter.contains("Tuesday, March 16")
  })
}

test "a request that's declined and made again while mail is held up brings one email" {
  play(() => {
    Cast { club_id, ann, bo, .. } = new_club()
    set_peer("smtp", :down)
    bo.send(Server.takeovers.ask(club_id))
    wait(5s)
    ann.send(Server.takeovers.decline(club_id, id_of(bo)))
    bo.send(Server.takeovers.ask(club_id))

    since = checkpoint()
    set_peer("smtp", :ok)
    wait(20m)
    expect since.outgoing_calls("MAIL").size == 1
  })
}
