import tasks
import server/scenarios
import ./books
import ./helpers { advance, emma, new_club, new_reader, refusal }
import ./main { play }
import ./membership

with scenarios

const too_few = "Not enough readers have finished that chapter."

test "the line goes as far as the allowance lets it, and never back" {
  play(() => {
    cast = new_club()
    cast.read_to(ann: 9, bo: 6, cy: 2)
    expect refusal(cast.ann, advance(cast.book_id, 3, ["Cy"])) == too_few

    cast.allow_stragglers(1)
    expect refusal(cast.ann, advance(cast.book_id, 7, ["Bo", "Cy"])) == too_few
    expect refusal(cast.ann, advance(cast.book_id, 13)) == "The book has no such chapter."
    cast.ann.send(advance(cast.book_id, 6, ["Cy"]))
    expect refusal(cast.ann, advance(cast.book_id, 2)) == "That chapter is already open."

    cast.read_to(ann: 1)
    expect cast.line() == 6
    expect refusal(cast.ann, Server.books.correct(cast.book_id, Edit.of(emma(), emma(5))))
      == "The line is already past chapter 5."
  })
}

test "only the host moves the line or changes the allowance" {
  play(() => {
    cast = new_club()
    cast.read_to(ann: 3, bo: 3, cy: 3)
    only_host = "Only the club's host can do that."
    expect refusal(cast.bo, advance(cast.book_id, 3)) == only_host
    expect refusal(cast.bo, Server.line.allow_stragglers(cast.book_id, Edit.of(0, 2))) == only_host
  })
}

test "a newcomer counts as a straggler, and someone who has left doesn't" {
  play(() => {
    cast = new_club()
    cast.read_to(ann: 3, bo: 3, cy: 3)
    di = new_reader(cast.ann, cast.club_id, "Di")
    expect refusal(cast.ann, advance(cast.book_id, 3)) == too_few
    di.send(Server.membership.leave(cast.club_id))
    expect refusal(cast.ann, advance(cast.book_id, 3)) is none
  })
}

test "when several moves arrive at once, the line ends at the furthest" {
  play(() => {
    cast = new_club()
    cast.read_to(ann: 5, bo: 5, cy: 5)
    simulate(only: [], () => {
      replies = tasks.map_index(5, i => cast.ann.post_call(advance(cast.book_id, 5 - i)))
      expect replies.all(reply => reply.status() == 200 or reply.contains("already open"))
      expect cast.line() == 5
    })
  })
}
