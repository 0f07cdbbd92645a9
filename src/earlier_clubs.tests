import calls { Edit }
import server/scenarios { kill, start, TestClient }
import ./account { signed_in_afresh }
import ./bookmarks
import ./chapters
import ./clubs
import ./earlier_data { before_numbering, before_stricter_matching, play_on_saved }
import ./helpers { admit, advance, readers, rename }
import ./line
import ./records { Bookmark, Membership, Pass }
import ./schedules
import ./state { sample_comment, sample_state }

// Returns the ids of the saved club and its book.
fn saved_ids(viewer: TestClient) -> (Text, Text) {
  club = copy viewer.send(Server.clubs.mine())[0]
  (club.id, club.books[0].id)
}

test "an earlier release's club is named in the order of joining, and a sealed writer last"
    with scenarios {
  play_on_saved(before_numbering, () => {
    ann = signed_in_afresh("ann")
    (club_id, book_id) = saved_ids(ann)
    expect readers(ann, club_id) == ["Ann", "ann (2)", "Bo (2)", "Di"]
    expect ann.send(Server.chapters.conversation(book_id, 0))[0].posts[0].writer == "Bo"

    rename(ann, "Annie")
    kill()
    start([])
    expect readers(ann, club_id) == ["Annie", "ann (2)", "Bo (2)", "Di"]

    expect ann.send(Server.schedules.for_book(book_id)).is_empty()
    ann.send(Server.bookmarks.finish(book_id, 1))
    _ = ann.send(Server.line.allow_stragglers(book_id, Edit.of(0, 3)))
    ann.send(advance(book_id, 1, ["Bo (2)", "Di", "ann (2)"]))
    expect ann.send(Server.chapters.conversation(book_id, 1))[0].posts[0].writer == "Di (2)"
    expect readers(ann, club_id) == ["Annie", "ann (2)", "Bo (2)", "Di"]
  })
}

test "someone who left under an earlier release can't change their name there, even if it's unshown"
    with scenarios {
  play_on_saved(before_numbering, () => {
    for name in ["bo", "di"] { rename(signed_in_afresh(name), "Emma marries Knightley") }
    kill()
    start([])

    ann = signed_in_afresh("ann")
    (_, book_id) = saved_ids(ann)
    ann.send(Server.bookmarks.finish(book_id, 1))
    _ = ann.send(Server.line.allow_stragglers(book_id, Edit.of(0, 3)))
    ann.send(advance(book_id, 1, ["Bo (2)", "Di", "ann (2)"]))
    expect ann.send(Server.chapters.conversation(book_id, 1))[0].posts[0].writer == "Di (2)"
    expect ann.send(Server.chapters.conversation(book_id, 0))[0].posts[0].writer == "Bo"
  })
}

test "a sealed writer who rejoins an earlier release's club is numbered then, and keeps that name"
    with scenarios {
  play_on_saved(before_numbering, () => {
    (ann, di) = (signed_in_afresh("ann"), signed_in_afresh("di"))
    (club_id, book_id) = saved_ids(ann)
    admit(ann, club_id, di)
    expect readers(ann, club_id) == ["Ann", "ann (2)", "Bo (2)", "Di", "Di (2)"]

    kill()
    start([])
    ann.send(Server.bookmarks.finish(book_id, 1))
    _ = ann.send(Server.line.allow_stragglers(book_id, Edit.of(0, 4)))
    ann.send(advance(book_id, 1, ["Bo (2)", "Di", "Di (2)", "ann (2)"]))
    expect ann.send(Server.chapters.conversation(book_id, 1))[0].posts[0].writer == "Di (2)"
  })
}

test "a saved name that only differed by a nonprinting character gets a number" with scenarios {
  play_on_saved(before_stricter_matching, () => {
    bo = signed_in_afresh("bo")
    club_id = copy bo.send(Server.clubs.mine())[0].id
    expect readers(bo, club_id) == ["Cy (2)", "Bo", "Cy"]
    kill()
    start([])
    expect readers(bo, club_id) == ["Cy (2)", "Bo", "Cy"]
  })
}

// In the sample's club, "ed" and "di" are both called Ed. "di" joined an hour after the epoch.
fn with_two_eds() -> State {
  var db = sample_state()
  for (id, name) in [("ann", "Ann"), ("bo", "Bo"), ("cy", "Cy"), ("di", "Ed"), ("ed", "Ed")] {
    db.names.put(id, name)
  }

  db.memberships.put(("club", "di"), Membership { joined_at: Moment.epoch() + 1h })
  db
}

type Trace = comment | heart | pass | bookmark

test "someone who had left keeps their place in the order, whether or not they had come back" {
  var db = with_two_eds()
  earlier = Moment.epoch()
  match each(Trace.comment, :heart, :pass, :bookmark) {
    :comment => db.comments.put(("book", "eds"), sample_comment("ed", 2))
    :heart => db.hearts.put(("open", "ed"), earlier)
    :pass => db.passes.put(("book", "ed"), Pass { used_at: earlier })
    :bookmark => db.bookmarks.put(("book", "ed"), Bookmark { chapter: 1, moved_at: earlier })
  }

  if each(false, true) {
    db.memberships.put(("club", "ed"), Membership { joined_at: Moment.epoch() + 2h })
  }

  name_everyone(edit db, ["club"])
  expect shown_names.of(db, "club", "ed") == "Ed" and shown_names.of(db, "club", "di") == "Ed (2)"
}

test "a sealed comment makes no difference to the names, nor does its writer's own heart" {
  var without = with_two_eds()
  var db = with_two_eds()
  db.comments.put(("book", "eds"), sample_comment("ed", 3))
  db.hearts.put(("eds", "ed"), Moment.epoch())

  name_everyone(edit without, ["club"])
  name_everyone(edit db, ["club"])
  expect db.shown_names.all().to_list() == without.shown_names.all().to_list()
}

// Each pair is someone's own name and how they were shown. They joined in this order, which is the
// opposite from that of their ids. Returns how they're shown once the server has started.
fn numbered_at_start(people: [(Str, Str)], gone: Int? = none) -> List<Text> {
  var db = State {}
  ids: List<Text> = List.filled_by(people.size, i => "{9 - i}")
  for i, (name, shown) in people {
    db.names.put(ids[i], name)
    db.shown_names.put(("club", ids[i]), shown)
    if gone != i {
      db.memberships.put(("club", ids[i]), Membership { joined_at: Moment.epoch() + 1h * (i + 1) })
    }
  }

  for id in namesakes(db, "club") { number_if_matching(edit db, "club", id) }
  expect namesakes(db, "club").is_empty()
  ids.map(id => shown_names.of(db, "club", id))
}

test "of saved names that match, one with nothing nonprinting stays, and the rest get numbers" {
  first = ("Cy\u{fffc}", "Cy\u{fffc}")
  second = ("\u{2800}Cy", "\u{2800}Cy")
  expect numbered_at_start([first, second, ("Cy", "Cy"), ("Cy", "Cy (2)")])
    == ["Cy (3)", "Cy (4)", "Cy", "Cy (2)"]

  // An ignorable character never told names apart, so it's no reason to lose one.
  expect numbered_at_start([first, ("Cy\u{200b}", "Cy\u{200b}")]) == ["Cy (2)", "Cy\u{200b}"]

  // Nobody is handed the bare name, even if it has come free.
  expect numbered_at_start([("Cy\u{fffc}", "Cy\u{fffc} (2)"), ("Cy", "Cy (2)")])
    == ["Cy (3)", "Cy (2)"]

  // If they all have a nonprinting character, one still stays.
  expect numbered_at_start([first, second]) == ["Cy\u{fffc}", "Cy (2)"]
  expect numbered_at_start([first, second], gone: 1) == ["Cy (2)", "\u{2800}Cy"]
}
