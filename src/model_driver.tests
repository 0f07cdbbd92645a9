// Plays steps on the server and on the plain model. The two have to accept the same steps, and show
// each person the same things.
import calls { Edit, Seen }
import server/scenarios { TestClient, checkpoint, kill, start, wait }
import ./account { signed_in }
import ./activity
import ./bookmarks
import ./books
import ./chapters
import ./comments
import ./helpers {
  advance, Cast, emma, id_of, invitation_code, mailed, new_club, on_day, refusal, rescheduling,
}
import ./invitations
import ./line
import ./main { play }
import ./membership
import ./model { Command, Model, Person }
import ./passes
import ./schedules
import ./takeovers

// Half of the commands are the host's, so `by_host` makes it likelier that one is accepted.
pub type Step = by_person(Person, Command) | by_host(Command) | day_passes | week_passes | restart

// The lists are by person. `kept_codes` has the link that each last joined with.
data Stage { cast: Cast, clients: List<TestClient>, ids: List<Text>, kept_codes: List<Text> }

// This matches a new Model.
fn new_stage() -> Stage {
  cast = new_club()
  expect cast.set_length(4) is none
  cast.allow_stragglers(1)
  cast.read_to(ann: 3, bo: 2)
  clients: List<TestClient> = [copy cast.ann, copy cast.bo, copy cast.cy]
  kept_codes = List.filled(clients.size, invitation_code(cast.ann, cast.club_id))
  Stage { cast, ids: clients.map(client => id_of(client)), clients, kept_codes }
}

// Returns the refusal, if there is one. The model stands in for what the person's screen shows.
fn Stage.attempt(edit self, model: Model, person: Person, command: Command) -> Text? {
  Cast { club_id, book_id, .. } = @cast
  client = @clients[Int(person)]
  match command {
    :place_bookmark(chapter) => refusal(client, Server.bookmarks.place(book_id, chapter))
    :write(chapter) => refusal(client, Server.comments.write(book_id, chapter, model.next_text()))
    :use_pass => refusal(client, Server.passes.use(book_id, Seen.of(model.line)))
    :leave => refusal(client, Server.membership.leave(club_id))
    :join => {
      @kept_codes[Int(person)] = invitation_code(@clients[Int(model.host)], club_id)
      @attempt(model, person, :use_kept_link)
    }
    :use_kept_link => refusal(client, Server.invitations.accept(@kept_codes[Int(person)]))
    :move_line(chapter) => refusal(client, advance(book_id, chapter, model.behind(chapter)))
    :allow(count) =>
      refusal(client, Server.line.allow_stragglers(book_id, Edit.of(model.allowance, count)))
    :set_length(length) =>
      refusal(client, Server.books.correct(book_id, Edit.of(emma(model.length), emma(length))))
    :remove(other) => refusal(client, Server.membership.remove(club_id, @ids[Int(other)]))
    :make_host(other) => refusal(client, Server.membership.make_host(club_id, @ids[Int(other)]))
    :ask => refusal(client, Server.takeovers.ask(club_id))
    :decline(other) => refusal(client, Server.takeovers.decline(club_id, @ids[Int(other)]))
    :take_over => refusal(client, Server.takeovers.take_over(club_id))
    :set_checkpoint(_, _) | :drop_checkpoint(_) => {
      times = model.wanted(command).map((chapter, day) => (chapter, time_of(day)))
      refusal(client, rescheduling(@clients[Int(model.host)], book_id, times))
    }
  }
}

// The model's days begin at 09:00, and this is 08:00.
fn time_of(day: Int) -> Moment { on_day(day) - 2h }

fn day_of(time: Moment) -> Int { (time - time_of(0)).ms() / 24h.ms() }

fn Stage.let_days_go(edit self, edit model: Model, count: Int) {
  since = checkpoint()
  wait(24h * count)
  wait(10s)
  expect mailed(since).sorted() == model.let_days_go(count).sorted()
  @clients = Person.all.map(it => signed_in(it.label))  // A session lasts 30 days.
}

fn Stage.perform(edit self, edit model: Model, person: Person, command: Command) {
  is_allowed = model.allows(person, command)
  expect (@attempt(model, person, command) is none) == is_allowed
  if is_allowed { model.apply(person, command) }
}

fn Stage.compare(self, model: Model, person: Person) {
  (client, book_id) = (@clients[Int(person)], @cast.book_id)
  if not model.readers.has(person) {
    expect refusal(client, Server.chapters.contents(book_id))
      == "That book isn't in any of your clubs."
    expect refusal(client, Server.activity.for_club(@cast.club_id))
      == "That isn't one of your clubs."
    return
  }

  book = client.send(Server.books.one(book_id))
  expect (book.line, book.finished) == (model.line, model.finished(person))
  expect book.is_host == (person == model.host)

  activities = client.send(Server.activity.for_club(@cast.club_id))
  expect activities.map(it => (copy it.reader_id, day_of(it.last_active_at))).sorted()
    == model.readers.map(it => (copy @ids[Int(it)], model.last_active_day(it, person))).sorted()

  requests = client.send(Server.takeovers.for_club(@cast.club_id))
  expect requests.map(request => (copy request.name, request.is_due)).sorted()
    == model.request_days.map((asker, day) => (Text(asker.label), model.today >= day + 14)).sorted()

  schedule = client.send(Server.schedules.for_book(book_id))
  expect schedule.map(it => (it.entry.chapter, it.entry.due_at, it.is_due))
    == model.checkpoints.map((chapter, day) => (chapter, time_of(day), day <= model.today)).sorted()

  outlook = client.send(Server.line.outlook(book_id))
  expect outlook.moves.map(move => Int(move.through))
    == [1, 2, 3, 4].filter(it => model.can_reach(it))
  passes = client.send(Server.passes.for_book(book_id))
  expect passes.may_use == model.allows(person, :use_pass)
  expect passes.prospect.ends_before?.chapter == model.chapter_warned_of(person)

  contents = client.send(Server.chapters.contents(book_id))
  visible = model.remarks.filter(it => it.writer == person or it.chapter <= model.line)
  listed = [0, 1, 2, 3, 4].filter(number => {
    number <= model.length or visible.any(it => it.chapter == number)
  })

  expect contents.map(it => (it.number, it.comment_count))
    == listed.map(number => (number, visible.count(it => it.chapter == number)))
  for chapter in 0..=4 {
    if not model.remarks.any(it => it.chapter == chapter) { continue }
    if listed.has(chapter) {
      texts = visible.filter(it => it.chapter == chapter).map(it => copy it.text)
      expect @cast.texts_for(client, chapter) == texts
    } else {
      expect refusal(client, Server.chapters.conversation(book_id, chapter))
        == "The book has no such chapter."
    }
  }
}

pub fn play_steps(steps: [Step]) {
  play(() => {
    var stage = new_stage()
    var model = Model {}
    for step in steps {
      match step {
        :by_person(person, command) => stage.perform(edit model, person, command)
        :by_host(command) => stage.perform(edit model, model.host, command)
        :day_passes => stage.let_days_go(edit model, 1)
        :week_passes => stage.let_days_go(edit model, 7)
        :restart => {
          kill()
          start([])
        }
      }

      for person in Person.all { stage.compare(model, person) }
    }
  })
}
