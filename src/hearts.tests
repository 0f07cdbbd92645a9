import calls { Edit, Seen }
import test_tabs { css }
import server/scenarios { stored_rows, TestClient, wait }
import ./chapters
import ./comments
import ./helpers { admit, Cast, id_of, new_club }
import ./main { play }
import ./membership

with scenarios

// Returns who has given a heart to each comment before chapter 1.
fn hearts(cast: Cast) -> List<List<Text>> {
  threads = cast.bo.send(Server.chapters.conversation(cast.book_id, 0))
  threads.map(thread => thread.posts[0].hearts_from.sorted())
}

test "a heart stays until its giver takes it away or its comment is deleted" {
  play(() => {
    cast = new_club()
    Cast { book_id, ann, bo, cy, .. } = cast
    first = bo.send(Server.comments.write(book_id, 0, "Helo"))
    second = bo.send(Server.comments.write(book_id, 0, "Welcome"))
    for id in [first, second] {
      for giver in [ann, cy] { giver.send(Server.comments.set_heart(book_id, id, true)) }
    }

    _ = bo.send(Server.comments.rewrite(book_id, first, Edit.of("Helo", "Hello")))
    expect hearts(cast) == [["Ann", "Cy"], ["Ann", "Cy"]]
    cy.send(Server.comments.set_heart(book_id, first, false))
    expect hearts(cast) == [["Ann"], ["Ann", "Cy"]]
    bo.send(Server.comments.delete(book_id, first, Seen.of("Hello")))
    expect hearts(cast) == [["Ann", "Cy"]]
  })
}

test "each reader gives a comment one heart at most, and the hearts go when it does"
    with test_tabs {
  play(() => {
    Cast { book_id, ann, bo, cy, .. } = new_club()
    id = bo.send(Server.comments.write(book_id, 0, "Hello"))
    for _ in 0..2 { ann.send(Server.comments.set_heart(book_id, id, true)) }

    (tab, heart) = (cy.open_tab("/books/{book_id}/chapters/0"), "Heart for Bo's comment")
    expect not tab.is_visible("Options for Bo's comment")
    tab.click(heart)
    expect tab.texts(css(".heart span")) == ["2"]
      and tab.attribute(heart, "data-tip") == "Ann and Cy"
    wait(1s)
    tab.click(heart)
    expect tab.texts(css(".heart span")) == ["1"]

    bo.send(Server.comments.delete(book_id, id, Seen.of("Hello")))
    expect stored_rows("hearts").is_empty()
  })
}

// ## Against a plain model

// `State.rules` can't tell whether a reader meant to take their own heart away, or what a screen is
// sent. So this plays generated steps, and compares the hearts that are shown with a plain list.
type Person = Int where 0 <= it <= 2

type StepKind =
  | give
  | take_back
  | rewrite
  | delete
  | reply
  | leave_and_rejoin
  | be_removed_and_rejoin

// `comment` picks one of those that are left.
data Step { person: Person, kind: StepKind, comment: u8 }
type Steps = List<Step> where 8 <= it.size <= 12

data Remark { id: Text, writer: Person, text: Text, givers: List<Text> }

const names: List<Text> = ["Ann", "Bo", "Cy"]

// Everyone writes a comment, and gives each of them a heart.
fn first_remarks(book_id: Str, clients: [TestClient]) -> List<Remark> {
  var remarks = List<Remark>()
  for writer in 0..3 {
    id = clients[writer].send(Server.comments.write(book_id, 0, "Hello"))
    for giver in clients { giver.send(Server.comments.set_heart(book_id, id, true)) }
    remarks.push(Remark { id, writer, text: "Hello", givers: names })
  }

  remarks
}

fn perform(cast: Cast, clients: [TestClient], edit remarks: List<Remark>, step: Step) {
  Cast { club_id, book_id, ann, .. } = cast
  at = Int(step.comment) % remarks.size
  Remark { id, writer, text, .. } = copy remarks[at]
  (client, name) = (clients[step.person], names[step.person])
  match step.kind {
    :give | :take_back => {
      client.send(Server.comments.set_heart(book_id, id, step.kind is :give))
      remarks[at].givers.retain(giver => giver != name)
      if step.kind is :give { remarks[at].givers.push(name) }
    }
    :rewrite => remarks[at].text =
      clients[writer].send(Server.comments.rewrite(book_id, id, Edit.of(text, "{text}!")))
    :delete => if remarks.size > 1 {
      deleter = if step.person == writer { client } else { ann }
      deleter.send(Server.comments.delete(book_id, id, Seen.of(text)))
      remarks.remove(at)
    }
    :reply => client.send(Server.comments.reply(book_id, id, "Quite"))
    :leave_and_rejoin | :be_removed_and_rejoin => if name != "Ann" {
      if step.kind is :leave_and_rejoin {
        client.send(Server.membership.leave(club_id))
      } else {
        ann.send(Server.membership.remove(club_id, id_of(client)))
      }

      compare(cast, remarks)
      admit(ann, club_id, client)
    }
  }
}

fn compare(cast: Cast, remarks: [Remark]) {
  posts = cast.ann.send(Server.chapters.conversation(cast.book_id, 0)).flat_map(it => it.posts)
  for remark in remarks {
    post = posts.first_where(it => it.id == remark.id) else panic("it hasn't been deleted")
    expect post.hearts_from.sorted() == remark.givers.sorted()
  }
}

test "a comment shows each heart that was given and not taken back" (steps: Steps) {
  set_time_limit(2m)
  play(() => {
    cast = new_club()
    clients: List<TestClient> = [copy cast.ann, copy cast.bo, copy cast.cy]
    var remarks = first_remarks(cast.book_id, clients)
    for step in steps {
      perform(cast, clients, edit remarks, step)
      compare(cast, remarks)
    }
  })
}
