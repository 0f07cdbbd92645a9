import server/scenarios { anonymous }
import server/two_worlds
import ./account { joined, signed_in }
import ./chapters
import ./helpers { admit, advance, Cast, emma, new_club, refusal }
import ./main { play }
import ./passes
import ./people { invited }

with scenarios

const not_there = "That comment isn't there any more."

test "a sealed comment is only its writer's until the line reaches it, however far others have read" {
  play(() => {
    cast = new_club()
    cast.read_to(ann: 12, bo: 12, cy: 12)
    cast.write(cast.bo, 3, "Three")
    cast.write(cast.bo, 4, "Four")
    expect cast.texts_for(cast.bo, 3) == ["Three"]
    expect cast.texts_for(cast.ann, 3) == [] and cast.texts_for(cast.cy, 3) == []

    cast.ann.send(advance(cast.book_id, 3))
    expect cast.texts_for(cast.cy, 3) == ["Three"]
    expect cast.texts_for(cast.ann, 4) == [] and cast.texts_for(cast.cy, 4) == []
  })
}

// This plays twice. The others then make every call there is, and their replies mustn't differ.
test "nobody can tell what a sealed comment says, who wrote it or which chapter it's on" {
  set_time_limit(5m)
  two_worlds.run(play, worlds => {
    cast = new_club()
    Cast { book_id, ann, bo, cy, .. } = cast
    (di, _) = invited("di")
    admit(ann, cast.club_id, di)
    cast.read_to(ann: 9, bo: 9, cy: 9)
    cast.allow_stragglers(1)
    outsiders = [copy ann, copy cy, signed_in("admin"), anonymous()]
    written = worlds.secretly_either(
      owner: bo,
      outsiders: outsiders,
      () => bo.post_call(Server.comments.write(book_id, 3, "Frank did it")),
      () => di.post_call(Server.comments.write(book_id, 12, "She marries him")),
    )

    id = written.body.replace(`"`, "")
    for outsider in outsiders {
      _ = outsider.post_call(Server.books.correct(book_id, Edit.of(emma(), emma(11))))
      _ = outsider.post_call(Server.comments.rewrite(book_id, id, Edit.of("Frank did it", "No")))
      _ = outsider.post_call(Server.comments.delete(book_id, id, Seen.of("Frank did it")))
    }

    // The pass keeps Ann's later calls from rightly opening chapter 3.
    ann.send(advance(book_id, 2, ["di"]))
    cy.send(Server.passes.use(book_id, Seen.of(2)))
  })
}

// Here the comment is only written in one of the two runs.
test "nobody can tell that a sealed comment has been written" {
  set_time_limit(5m)
  chapter = each(3, 12)
  two_worlds.run(play, worlds => {
    cast = new_club()
    Cast { book_id, ann, bo, cy, .. } = cast
    cast.read_to(ann: 9, bo: 9, cy: 9)
    own_id = cy.send(Server.comments.write(book_id, 3, "Poor Harriet"))
    outsiders = [copy ann, copy cy, signed_in("admin"), anonymous()]
    _ = worlds.secretly(
      owner: bo,
      outsiders: outsiders,
      () => bo.post_call(Server.comments.write(book_id, chapter, "Frank did it")),
    )

    _ = cy.send(Server.comments.rewrite(book_id, own_id, Edit.of("Poor Harriet", "Poor Jane")))
    cy.send(Server.comments.delete(book_id, own_id, Seen.of("Poor Jane")))
    _ = ann.post_call(Server.books.correct(book_id, Edit.of(emma(), emma(11))))
    _ = ann.post_call(Server.chapters.conversation(book_id, chapter))
    cast.write(cy, 1, "Hello")
    ann.send(advance(book_id, 2))
    cy.send(Server.passes.use(book_id, Seen.of(2)))
  })
}

test "even with its id, the host can't touch a sealed comment" {
  play(() => {
    Cast { book_id, ann, bo, .. } = new_club()
    id = bo.send(Server.comments.write(book_id, 12, "Sealed"))
    expect refusal(ann, Server.comments.set_heart(book_id, id, true)) == not_there
    expect refusal(ann, Server.comments.reply(book_id, id, "What?")) == not_there
    expect refusal(ann, Server.comments.delete(book_id, id, Seen.of("Sealed"))) == not_there
    expect refusal(ann, Server.comments.rewrite(book_id, id, Edit.of("Guess", "Mine"))) == not_there
  })
}

test "only its writer edits an open comment, and only they or the host delete it" {
  play(() => {
    Cast { book_id, ann, bo, cy, .. } = new_club()
    id = bo.send(Server.comments.write(book_id, 0, "Hello"))
    deleting = Server.comments.delete(book_id, id, Seen.of("Hello"))
    expect refusal(ann, Server.comments.rewrite(book_id, id, Edit.of("Hello", "Bye")))
      == "Only its writer can edit a comment."
    expect refusal(cy, deleting) == "Only its writer or the host can delete a comment."

    _ = bo.send(Server.comments.rewrite(book_id, id, Edit.of("Hello", "Hi")))
    expect ann.send(deleting) fails e and e.code == "changed_elsewhere"
    ann.send(Server.comments.delete(book_id, id, Seen.of("Hi")))
    expect refusal(bo, deleting) == not_there
  })
}

test "a comment needs a chapter of the book, and a writer in the club" {
  play(() => {
    Cast { book_id, bo, .. } = new_club()
    expect refusal(bo, Server.comments.write(book_id, 13, "Hi")) == "The book has no such chapter."
    expect refusal(joined("Mal"), Server.comments.write(book_id, 0, "Hi"))
      == "That book isn't in any of your clubs."
  })
}
