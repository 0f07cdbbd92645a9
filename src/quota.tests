import calls { Edit, Seen }
import tasks
import server/scenarios { kill, start, wait }
import ./books
import ./clubs
import ./comments
import ./helpers { advance, Cast, emma, id_of, new_club, refusal, scheduled_club }
import ./main { play }
import ./passes
import ./takeovers

with scenarios

const spent = "That's as much as one person can write in a day. Try again tomorrow."

test "one account can't keep writing until the server is full" {
  set_time_limit(2m)
  play(() => {
    Cast { book_id, bo, cy, .. } = new_club()
    writing = Server.comments.write(book_id, 0, "Hello")
    for _ in 0..500 { _ = bo.send(writing) }
    expect refusal(bo, writing) == spent
    expect refusal(cy, writing) is none
  })
}

test "a host can comment on all of a long book in a day, and at the limit can do all but write" {
  set_time_limit(2m)
  play(() => {
    cast = new_club()
    Cast { club_id, ann, .. } = cast
    book_id = ann.send(Server.books.add(club_id, emma(500)))
    id = ann.send(Server.comments.write(book_id, 0, "Hello"))
    for chapter in 1..=493 {
      _ = ann.send(Server.comments.write(book_id, chapter, "Good"))
    }

    // With her club and its two books, that leaves room for three of these.
    replies = tasks.map_index(8, _ => ann.post_call(Server.comments.reply(book_id, id, "More")))
    expect replies.count(reply => reply.status() == 200) == 3
    expect replies.count(reply => reply.contains(spent)) == 5

    kill()
    start([])
    wait(23h)
    expect refusal(ann, Server.clubs.start("Fridays")) == spent
    expect refusal(ann, Server.books.add(club_id, emma())) == spent
    expect refusal(ann, Server.comments.rewrite(book_id, id, Edit.of("Hello", "Hi"))) == spent
    ann.send(Server.comments.delete(book_id, id, Seen.of("Hello")))
    cast.read_to(ann: 1, bo: 1, cy: 1)
    ann.send(advance(cast.book_id, 1))
    ann.send(Server.passes.use(book_id, Seen.of(0)))

    wait(1h)
    expect refusal(ann, Server.comments.write(book_id, 0, "Hello again")) is none
  })
}

test "a new request to take over counts toward the limit, and one that stands doesn't" {
  set_time_limit(2m)
  play(() => {
    cast = new_club()
    Cast { club_id, ann, bo, .. } = cast
    asking = Server.takeovers.ask(club_id)
    for _ in 0..3 { bo.send(asking) }
    for _ in 0..499 { cast.write(bo, 0, "Hello") }
    expect refusal(bo, Server.clubs.start("Fridays")) == spent
    expect refusal(bo, asking) is none

    ann.send(Server.takeovers.decline(club_id, id_of(bo)))
    expect refusal(bo, asking) == spent
  })
}

test "each saved change to a schedule counts toward the limit, and nothing else about it does" {
  set_time_limit(2m)
  play(() => {
    cast = scheduled_club()
    Cast { book_id, ann, .. } = cast

    // With her club, its book and its first schedule, that leaves room for one more.
    for _ in 0..496 { cast.write(ann, 0, "Hello") }
    expect cast.reschedule([(4, 7)]) is not none
    expect cast.reschedule([(4, 7), (8, 14)]) is none
    expect cast.reschedule([(4, 8), (8, 14)]) is none
    expect cast.reschedule([(4, 9), (8, 14)]) == spent

    cast.read_to(ann: 4, bo: 4, cy: 4)
    ann.send(advance(book_id, 4))
    expect cast.set_length(6) is none
    expect cast.schedule() == [(6, 14)]
  })
}
