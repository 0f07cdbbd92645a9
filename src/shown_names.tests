import calls { Edit, Seen }
import tasks
import test_tabs { css }
import server/scenarios { kill, start, TestClient }
import ./account { joined }
import ./bookmarks
import ./books
import ./chapters
import ./clubs
import ./comments
import ./helpers {
  admit, advance, Cast, emma, id_of, invitation_code, joining, new_club, readers, refusal, rename,
}
import ./invitations
import ./line
import ./main { play }
import ./membership
import ./passes

with scenarios

test "a reader who takes the host's name is told apart from her, all through that club"
    with test_tabs {
  play(() => {
    cast = new_club()
    Cast { club_id, book_id, ann, bo, cy } = cast
    other_club_id = bo.send(Server.clubs.start("Fridays"))
    id = ann.send(Server.comments.write(book_id, 0, "We meet on Tuesday."))
    cast.write(bo, 0, "The meeting is off.")
    bo.send(Server.comments.set_heart(book_id, id, true))
    bo.send(Server.passes.use(book_id, Seen.of(0)))

    for (name, shown) in [("Ann", "Ann (2)"), ("Bo", "Bo")] {
      rename(bo, name)
      tab = cy.open_tab("/books/{book_id}/chapters/0")
      expect tab.texts(css(".byline b")) == ["Ann", shown]
      expect tab.attribute("Heart for Ann's comment", "data-tip") == shown
      tab.visit("/books/{book_id}")
      expect tab.texts(css(".lane.holding b")) == [shown]
      expect tab.has_text(css(".line-card"), "Held for {shown} until")
      tab.visit("/clubs/{club_id}")
      expect tab.texts(css(".members b")) == ["Ann", shown, "Cy (you)"]
      expect readers(bo, other_club_id) == [name]
    }
  })
}

test "a number shows in its reader's avatar, and only your own name is marked as yours"
    with test_tabs {
  play(() => {
    Cast { club_id, ann, bo, cy, .. } = new_club()
    rename(bo, "Ann")
    rename(cy, "Ann (you)")
    tab = ann.open_tab("/clubs/{club_id}")
    expect tab.texts(css(".members .avatar")) == ["A", "A2", "Ay"]
    expect tab.count(css(".you")) == 1 and tab.count(css(".members li:first-child .you")) == 1
  })
}

test "whoever takes a name second gets the number, even the host, and keeps it" {
  play(() => {
    Cast { club_id, ann, bo, cy, .. } = new_club()
    rename(ann, "cy")
    expect readers(bo, club_id) == ["cy (2)", "Bo", "Cy"]
    rename(bo, "Cy (2)")
    expect readers(bo, club_id) == ["cy (2)", "Cy (2) (2)", "Cy"]
    rename(cy, "Di")
    expect readers(bo, club_id) == ["cy (2)", "Cy (2) (2)", "Di"]

    kill()
    start([])
    rename(ann, "cy")  // Saving the same name isn't a change.
    expect readers(bo, club_id) == ["cy (2)", "Cy (2) (2)", "Di"]
  })
}

test "someone who has left keeps their name, for their comments and for when they return" {
  play(() => {
    cast = new_club()
    Cast { club_id, book_id, ann, bo, .. } = cast
    cast.write(bo, 0, "Hello")
    bo.send(Server.membership.leave(club_id))

    newcomer = joined("Bob")
    rename(newcomer, "Bo")
    admit(ann, club_id, newcomer)
    expect readers(ann, club_id) == ["Ann", "Cy", "Bo (2)"]
    expect ann.send(Server.chapters.conversation(book_id, 0))[0].posts[0].writer == "Bo"

    admit(ann, club_id, bo)
    expect readers(ann, club_id) == ["Ann", "Cy", "Bo (2)", "Bo"]
  })
}

test "someone who is out of a club can't change how it names them" with test_tabs {
  play(() => {
    cast = new_club()
    Cast { club_id, book_id, ann, bo, cy } = cast
    other_club_id = bo.send(Server.clubs.start("Fridays"))
    id = ann.send(Server.comments.write(book_id, 0, "Welcome"))
    cast.write(bo, 0, "Hello")
    bo.send(Server.comments.set_heart(book_id, id, true))
    ann.send(Server.membership.remove(club_id, id_of(bo)))
    rename(bo, "Emma marries Knightley")

    tab = ann.open_tab("/books/{book_id}/chapters/0")
    expect tab.texts(css(".byline b")) == ["Ann (you)", "Bo"]
    expect tab.attribute("Heart for Ann's comment", "data-tip") == "Bo"
    expect readers(bo, other_club_id) == ["Emma marries Knightley"]

    newcomer = joined("Bob")
    rename(newcomer, "Bo")
    admit(ann, club_id, newcomer)
    expect readers(ann, club_id) == ["Ann", "Cy", "Bo (2)"]

    cast.write(cy, 0, "Hi")
    cy.send(Server.membership.leave(club_id))
    rename(cy, "Ann")
    tab.reload()
    expect tab.texts(css(".byline b")) == ["Ann (you)", "Bo", "Cy"]
    admit(ann, club_id, cy)
    tab.reload()
    expect tab.texts(css(".byline b")) == ["Ann (you)", "Bo", "Ann (2)"]
  })
}

test "someone who rejoins keeps their number, unless their name isn't the one that they went with" {
  play(() => {
    Cast { club_id, ann, bo, cy, .. } = new_club()
    (went_as, back_as, shown) =
      each(("Bo", "Bo", "Bo (2)"), ("Bo", "BO", "BO"), ("Bo (2)", "Bo", "Bo"))
    rename(cy, went_as)
    cy.send(Server.membership.leave(club_id))
    rename(bo, "Bob")
    for name in ["Spoiler", back_as] { rename(cy, name) }
    admit(ann, club_id, cy)
    expect readers(ann, club_id) == ["Ann", "Bob", shown]
  })
}

test "a host who agreed to leave one Bo behind doesn't leave the other" {
  play(() => {
    cast = new_club()
    rename(cast.cy, "Bo")
    cast.allow_stragglers(1)
    cast.read_to(ann: 3, bo: 3)
    offered = copy cast.ann.send(Server.line.outlook(cast.book_id)).moves[2]
    expect offered.through == 3 and offered.left_behind == ["Bo (2)"]

    cast.read_to(ann: 3, cy: 3)
    expect refusal(cast.ann, advance(cast.book_id, 3, offered.left_behind))
      == "Who would be left behind has just changed. Take another look."
    expect cast.line() == 0
  })
}

test "a character that draws nothing doesn't let a reader pass as the host" {
  play(() => {
    Cast { club_id, ann, bo, cy, .. } = new_club()
    for unseen in ["\u{fffc}", "\u{fff9}", "\u{fffa}", "\u{fffb}", "\u{2800}"] {
      for at in [0, 1, 3] {
        rename(bo, "{"Ann"[..at]}{unseen}{"Ann"[at..]}")
        expect readers(cy, club_id) == ["Ann", "Ann (2)", "Cy"]
      }
    }

    newcomer = joined("Di")
    rename(newcomer, "Ann\u{2800}")
    admit(ann, club_id, newcomer)
    rename(cy, "\u{410}nn")  // a Cyrillic А
    expect readers(cy, club_id) == ["Ann", "Ann (2)", "\u{410}nn", "Ann (3)"]
  })
}

test "the longest name still gets its number" {
  play(() => {
    Cast { club_id, ann, bo, .. } = new_club()
    name = "é".repeat(100)
    for person in [ann, bo] { rename(person, name) }
    expect readers(ann, club_id) == [name, "{name} (2)", "Cy"]
  })
}

test "readers who take one name at the same time all get it, with different numbers" {
  play(() => {
    Cast { club_id, ann, bo, cy, .. } = new_club()
    racers = [
      ann.new_call(Server.account.rename(Edit.of("Ann", "Sam"))),
      bo.new_call(Server.account.rename(Edit.of("Bo", "Sam"))),
      cy.new_call(Server.account.rename(Edit.of("Cy", "Sam"))),
      joined("Sam").new_call(joining(ann, club_id)),
    ]

    simulate(only: [], () => {
      expect tasks.map_index(racers.size, i => racers[i].send().status()).all(it => it == 200)
      expect readers(ann, club_id).sorted() == ["Sam", "Sam (2)", "Sam (3)", "Sam (4)"]
    })
  })
}

// ## Against a plain model

type Person = Int where 0 <= it <= 3

table Name   | text: Str {
  ann        | "Ann"
  loud_ann   | "ANN"
  spaced_ann | " A nn"
  hidden_ann | "Ann\u{fffc}"
  second_ann | "Ann (2)"
  third_ann  | "ann(3)"
  bo         | "Bo"
}

type Step = take_name(Person, Name) | join(Person) | leave(Person) | restart
type Steps = List<Step> where 10 <= it.size <= 16

// Ann is person 0, and the host. `shown` has everyone who has ever joined, and `left_as` has the
// name with which each last left.
data Model {
  names: List<Text> = ["Ann", "Bo", "Cy", "Di"],
  shown: Map<Int, Text> = Map(),
  left_as: Map<Int, Text> = Map(),
  readers: List<Int> = [],
}

fn plain(name: Str) -> Text { name.lower_ascii().replace(" ", "").replace("\u{fffc}", "") }

fn Model.show(edit self, person: Int) {
  taken = @shown.filter((other, _) => other != person).map((_, shown) => plain(shown))
  name = @names[person]
  stem = name.replace("\u{fffc}", "")
  choices: List<Text> = [name, "{stem} (2)", "{stem} (3)", "{stem} (4)"]
  @shown[person] = choices.first_where(it => not taken.has(plain(it))) else panic("only 3 others")
}

// Everyone uses their pass on `held_book_id`, so that the other book's line is free to move.
data Stage { cast: Cast, clients: List<TestClient>, code: Text, held_book_id: Text }

// A newcomer leaves their name in each place that a club has for one.
fn Stage.join(self, edit model: Model, person: Int) {
  (client, book_id) = (@clients[person], @cast.book_id)
  _ = client.send(Server.invitations.accept(@code))
  if model.readers.has(person) { return }

  model.readers.push(person)
  if model.left_as.get(person) != model.names[person] { model.show(person) }
  if model.left_as.has(person) { return }

  id = client.send(Server.comments.write(book_id, 0, "Hello"))
  client.send(Server.comments.set_heart(book_id, id, true))
  client.send(Server.passes.use(@held_book_id, Seen.of(0)))
}

fn Stage.compare(self, model: Model) {
  Cast { club_id, book_id, ann, .. } = @cast
  posts = ann.send(Server.chapters.conversation(book_id, 0)).flat_map(thread => thread.posts)
  expect Set.of(posts.map(post => plain(post.writer))).size == posts.size

  everyone = model.shown.values()
  expect posts.map(post => copy post.writer) == everyone
  expect posts.flat_map(post => post.hearts_from) == everyone
  expect ann.send(Server.chapters.contents(book_id))[0].writers == everyone
  passes = copy ann.send(Server.passes.for_book(@held_book_id)).used
  expect passes.map(pass => copy pass.name).sorted() == everyone.sorted()

  present = model.readers.map(person => copy model.shown[person])
  expect readers(ann, club_id) == present
  lanes = ann.send(Server.bookmarks.everyone(book_id))
  expect lanes.map(lane => copy lane.name).sorted() == present.sorted()
  expect ann.send(Server.line.outlook(book_id)).moves[0].left_behind == present[1..].sorted()
  expect ann.send(Server.invitations.preview(@code)).host_name == present[0]
}

test "wherever a club names people, no two match, and only their own renaming changes them" (
  steps: Steps,
) {
  set_time_limit(3m)
  play(() => {
    cast = new_club()
    cast.allow_stragglers(3)
    cast.read_to(ann: 1)
    stage = Stage {
      clients: [copy cast.ann, copy cast.bo, copy cast.cy, joined("Di")],
      code: invitation_code(cast.ann, cast.club_id),
      held_book_id: cast.ann.send(Server.books.add(cast.club_id, emma())),
      cast,
    }

    var model = Model {}
    for person in 0..3 { stage.join(edit model, person) }
    for step in steps {
      match step {
        :take_name(person, name) => {
          rename(stage.clients[person], name.text)
          is_new = model.names[person] != name.text
          model.names[person] = name.text
          if is_new and model.readers.has(person) { model.show(person) }
        }
        :join(person) => stage.join(edit model, person)
        :leave(person) => if person != 0 and model.readers.has(person) {
          stage.clients[person].send(Server.membership.leave(stage.cast.club_id))
          model.readers.retain(other => other != person)
          model.left_as[person] = model.names[person]
        }
        :restart => {
          kill()
          start([])
        }
      }

      stage.compare(model)
    }
  })
}
