import calls { Seen }
import server/scenarios { checkpoint, kill, set_peer, start }
import ./account { signed_in }
import ./helpers {
  advance, Cast, id_of, last_letter_to, mailed, new_reader, on_day, refusal, scheduled_club,
  wait_until,
}
import ./line_mail
import ./main { play }
import ./membership
import ./passes
import ./people

with scenarios

// Waits until a quarter of an hour into that day, and returns what was sent meanwhile.
fn mailed_by(number: Int) -> List<Text> {
  since = checkpoint()
  wait_until(on_day(number) + 15m)
  mailed(since)
}

fn reminders(chapter: Int, names: [Str]) -> List<Text> {
  names.map(name => "{name}: Chapter {chapter} is due soon")
}

test "nothing is sent about checkpoints that the line has passed" {
  play(() => {
    cast = scheduled_club()
    cast.read_to(ann: 10, bo: 10, cy: 8)
    wait_until(on_day(1))
    cast.ann.send(advance(cast.book_id, 10, ["Cy"]))
    cast.read_to()
    expect mailed_by(15) == []
  })
}

test "the host is told that a pass holds the line, and the pass shifts no dates" {
  play(() => {
    cast = scheduled_club()
    Cast { book_id, ann, cy, .. } = cast
    cast.read_to(ann: 4, bo: 4, cy: 2)
    wait_until(on_day(6))
    cy.send(Server.passes.use(book_id, Seen.of(0)))

    since = checkpoint()
    expect mailed_by(7) == ["Ann: Chapter 4 is due"]
    notice = last_letter_to("Ann", since)
    expect notice.contains("A pass holds the line until Wednesday, March 10, 2027 at 10:00 UTC.")
    expect notice.contains("can't move") and not notice.contains("Too few")

    wait_until(on_day(9) - 1m)
    expect refusal(ann, advance(book_id, 4, ["Cy"]))
      == "A reader's pass is holding the line, so it can't move yet."
    wait_until(on_day(9) + 1s)
    ann.send(advance(book_id, 4, ["Cy"]))
    expect cast.schedule() == [(8, 14)]
  })
}

test "a time that's set with less than 48 hours to go gets no reminder" {
  play(() => {
    cast = scheduled_club()
    expect mailed_by(5) == reminders(4, ["Ann", "Bo", "Cy"])
    wait_until(on_day(7) - 1h)
    expect cast.reschedule([(4, 8), (8, 14)]) is none
    expect mailed_by(7) == []
    expect mailed_by(8) == ["Ann: Chapter 4 is due"]
  })
}

test "each reader who is behind and wants mail is reminded once for each time" {
  play(() => {
    cast = scheduled_club()
    Cast { club_id, book_id, ann, bo, cy } = cast
    cast.read_to(ann: 4, bo: 3)
    bo.send(Server.passes.use(book_id, Seen.of(0)))
    cy.send(Server.line_mail.set_wanted(club_id, false))
    wait_until(on_day(2))
    di = new_reader(ann, club_id, "Di")

    since = checkpoint()
    wait_until(on_day(5) - 1m)
    expect mailed(since) == [] and mailed_by(5) == reminders(4, ["Bo", "Di"])
    for name in ["Bo", "Di"] {
      reminder = last_letter_to(name, since)
      expect reminder.contains("Chapter 4 of Emma is due within 48 hours")
      expect reminder.contains("on Monday, March 8, 2027 at 10:00 UTC.")
      expect reminder.contains("https://app.example/books/{book_id}")
      expect reminder.contains("You still have your pass") == (name == "Di")
    }

    bos = last_letter_to("Bo", since)
    expect bos.contains("you've finished chapter 3.") and bos.contains("used your pass")
    expect last_letter_to("Di", since).contains("Your bookmark is before chapter 1.")

    kill()
    start([])
    expect mailed_by(6) == []
    expect cast.reschedule([(4, 10), (8, 14)]) is none
    di.send(Server.membership.leave(club_id))
    expect mailed_by(7) == []
    expect mailed_by(8) == reminders(4, ["Bo"])
    expect mailed_by(10) == ["Ann: Chapter 4 is due"]
    notice = last_letter_to("Ann", since)
    expect notice.contains("Too few readers have finished chapter 4. It needs 1 more.")
    expect not notice.contains("A pass holds")
  })
}

test "someone who joins after a checkpoint's reminders is only reminded of the next" {
  play(() => {
    Cast { club_id, ann, .. } = scheduled_club()
    expect mailed_by(6) == reminders(4, ["Ann", "Bo", "Cy"])
    _ = new_reader(ann, club_id, "Di")
    expect mailed_by(11) == ["Ann: Chapter 4 is due"]
    expect mailed_by(12) == reminders(8, ["Ann", "Bo", "Cy", "Di"])
  })
}

test "what was missed goes when the server starts, but not a reminder that's too late" {
  (back_on, expected): (Int, List<Text>) =
    each((6, reminders(4, ["Ann", "Bo", "Cy"])), (8, ["Ann: Chapter 4 is due"]))
  play(() => {
    _ = scheduled_club()
    wait_until(on_day(4))
    kill()
    wait_until(on_day(back_on))
    since = checkpoint()
    start([])
    wait_until(on_day(back_on) + 1m)
    expect mailed(since) == expected and mailed_by(back_on) == []
  })
}

test "the notice goes to the new host alone, and says that the line can move" {
  play(() => {
    cast = scheduled_club()
    cast.read_to(ann: 4, bo: 4, cy: 4)
    wait_until(on_day(2))
    cast.ann.send(Server.membership.make_host(cast.club_id, id_of(cast.bo)))
    since = checkpoint()
    expect mailed_by(7) == ["Bo: Chapter 4 is due"]
    notice = last_letter_to("Bo", since)
    expect notice.contains("Chapter 4 of Emma fell due on Monday, March 8, 2027 at 10:00 UTC.")
    expect notice.contains("The line can move to it.")
  })
}

test "a checkpoint whose chapter changes keeps its time's emails, and sends none twice" {
  play(() => {
    cast = scheduled_club()
    expect cast.reschedule([(3, 7), (8, 14)]) is none
    expect mailed_by(5) == reminders(3, ["Ann", "Bo", "Cy"])
    expect cast.set_length(2) is none
    expect mailed_by(7) == ["Ann: Chapter 2 is due"]
    expect cast.reschedule([(1, 7)]) is none
    expect mailed_by(15) == []
  })
}

// ## While mail is held up

type Change = none_made | finishes | leaves | is_disabled | opts_out | is_put_later | falls_due

test "a reminder that's held up goes by how things stand when it's sent" {
  change =
    each(Change.none_made, :finishes, :leaves, :is_disabled, :opts_out, :is_put_later, :falls_due)
  play(() => {
    cast = scheduled_club()
    Cast { club_id, cy, .. } = cast
    cast.read_to(ann: 4, bo: 4)
    set_peer("smtp", :down)
    wait_until(on_day(6))
    match change {
      :none_made => {}
      :finishes => cast.read_to(ann: 4, bo: 4, cy: 4)
      :leaves => cy.send(Server.membership.leave(club_id))
      :is_disabled => signed_in("admin").send(Server.people.set_disabled(id_of(cy), true))
      :opts_out => cy.send(Server.line_mail.set_wanted(club_id, false))
      :is_put_later => expect cast.reschedule([(4, 10), (8, 14)]) is none
      :falls_due => wait_until(on_day(7))
    }

    set_peer("smtp", :ok)
    expect mailed_by(if change is :falls_due { 7 } else { 6 }) == match change {
      :none_made => reminders(4, ["Cy"])
      :falls_due => ["Ann: Chapter 4 is due"]
      else => []
    }
  })
}

test "a reminder that's held up isn't sent for a newer checkpoint at the same time" {
  play(() => {
    cast = scheduled_club()
    set_peer("smtp", :down)
    wait_until(on_day(6))
    cast.read_to(ann: 8, bo: 8, cy: 8)
    cast.ann.send(advance(cast.book_id, 8))
    expect cast.reschedule([(12, 7)]) is none
    set_peer("smtp", :ok)
    expect mailed_by(7) == ["Ann: Chapter 12 is due"]
  })
}

type HostChange = hands_over | opts_out | is_disabled | moves_line | puts_it_later

test "the host's notice goes by how things stand when it's sent" {
  change = each(HostChange.hands_over, :opts_out, :is_disabled, :moves_line, :puts_it_later)
  play(() => {
    cast = scheduled_club()
    Cast { club_id, book_id, ann, bo, .. } = cast
    cast.read_to(ann: 4, bo: 4, cy: 4)
    set_peer("smtp", :down)
    wait_until(on_day(8))
    match change {
      :hands_over => ann.send(Server.membership.make_host(club_id, id_of(bo)))
      :opts_out => ann.send(Server.line_mail.set_wanted(club_id, false))
      :is_disabled => signed_in("admin").send(Server.people.set_disabled(id_of(ann), true))
      :moves_line => ann.send(advance(book_id, 4))
      :puts_it_later => expect cast.reschedule([(4, 10), (8, 14)]) is none
    }

    set_peer("smtp", :ok)
    expect mailed_by(8) == if change is :hands_over { ["Bo: Chapter 4 is due"] } else { [] }
  })
}

test "the host is told of both a pass and too few readers" {
  facts = Pace {
    line: 0,
    chapter_count: 8,
    stragglers_allowed: 0,
    finished: [4, 0, 0],
    passes: [records.Pass { used_at: on_day(0) }, records.Pass { used_at: on_day(-9) }],
    schedule: [],
  }

  expect verdict(facts, 4, on_day(1)) == """
    The line can't move to it yet.
    A pass holds the line until Thursday, March 4, 2027 at 10:00 UTC.
    Too few readers have finished chapter 4. It needs 2 more.
    """
}

test "a time that's exactly 48 hours away is reminded of, and a replaced one leaves no alarm" {
  var db = State {}
  first = [Checkpoint { chapter: 1, due_at: on_day(1) }]
  set_alarms(edit db.alarms, "book", [], first, on_day(0))
  second = [
    Checkpoint { chapter: 1, due_at: on_day(2) - 1ms },
    Checkpoint { chapter: 2, due_at: on_day(2) },
  ]

  set_alarms(edit db.alarms, "book", first, second, on_day(0))
  expect db.alarms.all().values() == [:no_reminders, :reminders_waiting]
}
