// Plays generated steps on the server and on a plain model of NOTES.md. The two have to accept the
// same steps, and show each person the same things.
import calls { Edit, Seen }
import server/scenarios { TestClient, checkpoint, kill, start, wait }
import ./account { signed_in }
import ./helpers {
  advance, Cast, emma, id_of, invitation_code, mailed, new_club, on_day, refusal, rescheduling,
}
import ./main { play }

table Person | label: Str {
  ann        | "Ann"
  bo         | "Bo"
  cy         | "Cy"
}

type Number = Int where 0 <= it <= 4
type Length = Int where 2 <= it <= 4
type DaysAhead = Int where 0 <= it <= 6

type Deed =
  | place_bookmark(Number)
  | write(Number)
  | use_pass
  | leave
  | join
  | use_kept_link
  | move_line(Number)
  | allow(Number)
  | set_length(Length)
  | remove(Person)
  | make_host(Person)
  | ask
  | decline(Person)
  | take_over
  | set_checkpoint(Number, DaysAhead)
  | drop_checkpoint(Number)

// Half of the deeds are the host's, so `by_host` makes it likelier that one is accepted.
type Step = by_person(Person, Deed) | by_host(Deed) | day_passes | week_passes | restart
type Steps = List<Step> where 20 <= it.size <= 30

// ## The model

data Remark { writer: Person, chapter: Int, text: Text, day: Int }

data Model {
  host: Person = :ann,
  readers: List<Person> = [:ann, :bo, :cy],
  link_holders: List<Person> = [:ann, :bo, :cy],  // who joined since the last removal
  length: Int = 4,
  line: Int = 0,
  allowance: Int = 1,
  bookmarks: List<Int> = [3, 2, 0],      // by person
  join_days: List<Int> = [0, 0, 0],      // by person
  bookmark_days: List<Int> = [0, 0, 0],  // by person
  pass_days: Map<Person, Int> = Map(),
  request_days: Map<Person, Int> = Map(),
  remarks: List<Remark> = [],
  checkpoints: Map<Int, Int> = Map(),  // Each chapter's is due just before this day begins.
  today: Int = 0,
}

fn Model.finished(self, person: Person) -> Int { min(@bookmarks[Int(person)], @length) }

fn Model.behind(self, chapter: Int) -> List<Text> {
  @readers.filter(it => @finished(it) < chapter).map(it => Text(it.label)).sorted()
}

fn Model.next_text(self) -> Text { "Remark {@remarks.size}" }

fn Model.last_active_day(self, person: Person, viewer: Person) -> Int {
  var last = max(@join_days[Int(person)], @bookmark_days[Int(person)])
  if @pass_days.get(person) is some(day) { last = max(last, day) }
  for remark in @remarks {
    if remark.writer == person and (viewer == person or remark.chapter <= @line) {
      last = max(last, remark.day)
    }
  }

  last
}

fn Model.can_reach(self, chapter: Int) -> Bool {
  @line < chapter <= @length
    and @pass_days.all((_, day) => @today >= day + 3)
    and @behind(chapter).size <= min(@allowance, @readers.size - 1)
    and [1, 2, 3, 4].all(it => {
      it <= @line or it > chapter or @behind(it).is_empty() or not @is_early(it)
    })
}

fn due_day(checkpoints: Map<Int, Int>, chapter: Int) -> Int? {
  for later in chapter..=4 {
    if checkpoints.get(later) is some(day) { return day }
  }

  none
}

fn Model.is_early(self, chapter: Int) -> Bool {
  due_day(@checkpoints, chapter) is some(day) and @today < day
}

fn Model.chapter_warned_of(self, person: Person) -> Int? {
  dated = @checkpoints.keys()
  chapter = dated.filter(it => it > @finished(person)).min() else try dated.max()
  if @today + 3 < @checkpoints[chapter] { chapter } else { none }
}

// Returns the checkpoints as the deed would leave them.
fn Model.wanted(self, deed: Deed) -> Map<Int, Int> {
  var wanted = copy @checkpoints
  if deed is :set_checkpoint(chapter, ahead) { wanted[chapter] = @today + ahead }
  if deed is :drop_checkpoint(chapter) { wanted.retain((it, _) => it != chapter) }
  wanted
}

fn Model.may_schedule(self, wanted: Map<Int, Int>) -> Bool {
  for chapter, day in wanted {
    if chapter <= @line or chapter > @length { return false }
    if day <= @today and not @checkpoints.values().has(day) { return false }
    if wanted.any((other, other_day) => other < chapter and other_day >= day) { return false }
  }

  for chapter in @line + 1..=@length {
    was = due_day(@checkpoints, chapter) else continue
    is_fair = match due_day(wanted, chapter) {
      none => was <= @today
      some(day) => day >= was or day > @today + 3
    }

    if not is_fair { return false }
  }

  true
}

// Returns the emails about checkpoints that go out meanwhile.
fn Model.let_days_go(edit self, count: Int) -> List<Text> {
  var letters = List<Text>()
  for _ in 0..count {
    @today += 1
    for chapter, day in @checkpoints {
      if day == @today { letters.push("{@host.label}: Chapter {chapter} is due") }
      if day != @today + 2 { continue }
      for name in @behind(chapter) { letters.push("{name}: Chapter {chapter} is due soon") }
    }
  }

  letters
}

fn Model.allows(self, person: Person, deed: Deed) -> Bool {
  if not @readers.has(person) and deed is not (:join | :use_kept_link) { return false }
  is_host = person == @host
  match deed {
    :place_bookmark(chapter) | :write(chapter) => chapter <= @length
    :use_pass => not @pass_days.has(person) and @line < @length and @finished(person) < @length
    :leave => not is_host
    :join => true
    :use_kept_link => @link_holders.has(person)
    :move_line(chapter) => is_host and @can_reach(chapter)
    :allow(_) => is_host
    :set_length(length) if length >= @length => is_host
    :set_length(length) =>
      is_host and length >= @line and @readers.all(it => @finished(it) <= length)
    :remove(other) => is_host and other != person
    :make_host(other) => is_host and @readers.has(other)
    :ask => not is_host
    :decline(_) => is_host
    :take_over => @request_days.get(person) is some(day) and @today >= day + 14
    :set_checkpoint(_, _) | :drop_checkpoint(_) => is_host and @may_schedule(@wanted(deed))
  }
}

fn Model.apply(edit self, person: Person, deed: Deed) {
  old_host = copy @host
  match deed {
    :place_bookmark(chapter) => {
      @bookmarks[Int(person)] = chapter
      @bookmark_days[Int(person)] = @today
    }
    :write(chapter) =>
      @remarks.push(Remark { writer: person, chapter, text: @next_text(), day: @today })
    :use_pass => @pass_days[person] = @today
    :leave => @readers.retain(it => it != person)
    :join | :use_kept_link => {
      if not @readers.has(person) {
        @readers.push(person)
        @join_days[Int(person)] = @today
      }

      @link_holders.push(person)
    }
    :move_line(chapter) => @line = chapter
    :allow(count) => @allowance = count
    :set_length(length) => {
      if due_day(@checkpoints, length) is some(day) { @checkpoints[length] = day }
      @length = length
    }
    :remove(other) => {
      @readers.retain(it => it != other)
      @link_holders.clear()
    }
    :make_host(other) => @host = other
    :ask => if not @request_days.has(person) { @request_days[person] = @today }
    :decline(other) => @request_days.retain((asker, _) => asker != other)
    :take_over => @host = person
    :set_checkpoint(_, _) | :drop_checkpoint(_) => @checkpoints = @wanted(deed)
  }

  (line, length) = (copy @line, copy @length)
  @checkpoints.retain((chapter, _) => line < chapter <= length)

  readers = copy @readers
  is_same_host = @host == old_host
  @request_days.retain((asker, _) => is_same_host and readers.has(asker))
}

// ## The server

// The lists are by person. `kept_codes` has the link that each last joined with.
data Stage { cast: Cast, clients: List<TestClient>, ids: List<Text>, kept_codes: List<Text> }

// This matches a new Model.
fn new_stage() -> Stage {
  cast = new_club()
  expect cast.set_length(4) is none
  cast.allow_stragglers(1)
  cast.read_to(ann: 3, bo: 2)
  clients: List<TestClient> = [copy cast.ann, copy cast.bo, copy cast.cy]
  kept_codes = List.filled(clients.size, invitation_code(cast.ann, cast.club_id))
  Stage { cast, ids: clients.map(client => id_of(client)), clients, kept_codes }
}

// Returns the refusal, if there is one. The model stands in for what the person's screen shows.
fn Stage.attempt(edit self, model: Model, person: Person, deed: Deed) -> Text? {
  Cast { club_id, book_id, .. } = @cast
  client = @clients[Int(person)]
  match deed {
    :place_bookmark(chapter) => refusal(client, Server.bookmarks.place(book_id, chapter))
    :write(chapter) => refusal(client, Server.comments.write(book_id, chapter, model.next_text()))
    :use_pass => refusal(client, Server.passes.use(book_id, Seen.of(model.line)))
    :leave => refusal(client, Server.membership.leave(club_id))
    :join => {
      @kept_codes[Int(person)] = invitation_code(@clients[Int(model.host)], club_id)
      @attempt(model, person, :use_kept_link)
    }
    :use_kept_link => refusal(client, Server.invitations.accept(@kept_codes[Int(person)]))
    :move_line(chapter) => refusal(client, advance(book_id, chapter, model.behind(chapter)))
    :allow(count) =>
      refusal(client, Server.line.allow_stragglers(book_id, Edit.of(model.allowance, count)))
    :set_length(length) =>
      refusal(client, Server.books.correct(book_id, Edit.of(emma(model.length), emma(length))))
    :remove(other) => refusal(client, Server.membership.remove(club_id, @ids[Int(other)]))
    :make_host(other) => refusal(client, Server.membership.make_host(club_id, @ids[Int(other)]))
    :ask => refusal(client, Server.takeovers.ask(club_id))
    :decline(other) => refusal(client, Server.takeovers.decline(club_id, @ids[Int(other)]))
    :take_over => refusal(client, Server.takeovers.take_over(club_id))
    :set_checkpoint(_, _) | :drop_checkpoint(_) => {
      times = model.wanted(deed).map((chapter, day) => (chapter, time_of(day)))
      refusal(client, rescheduling(@clients[Int(model.host)], book_id, times))
    }
  }
}

// The model's days begin at 09:00, and this is 08:00.
fn time_of(day: Int) -> Moment { on_day(day) - 2h }

fn day_of(time: Moment) -> Int { (time - time_of(0)).ms() / 24h.ms() }

fn Stage.let_days_go(edit self, edit model: Model, count: Int) {
  since = checkpoint()
  wait(24h * count)
  wait(10s)
  expect mailed(since).sorted() == model.let_days_go(count).sorted()
  @clients = Person.all.map(it => signed_in(it.label))  // A session lasts 30 days.
}

fn Stage.perform(edit self, edit model: Model, person: Person, deed: Deed) {
  is_allowed = model.allows(person, deed)
  expect (@attempt(model, person, deed) is none) == is_allowed
  if is_allowed { model.apply(person, deed) }
}

fn Stage.compare(self, model: Model, person: Person) {
  (client, book_id) = (@clients[Int(person)], @cast.book_id)
  if not model.readers.has(person) {
    expect refusal(client, Server.chapters.contents(book_id))
      == "That book isn't in any of your clubs."
    expect refusal(client, Server.activity.for_club(@cast.club_id))
      == "That isn't one of your clubs."
    return
  }

  book = client.send(Server.books.one(book_id))
  expect (book.line, book.finished) == (model.line, model.finished(person))
  expect book.is_host == (person == model.host)

  activities = client.send(Server.activity.for_club(@cast.club_id))
  expect activities.map(it => (copy it.reader_id, day_of(it.last_active_at))).sorted()
    == model.readers.map(it => (copy @ids[Int(it)], model.last_active_day(it, person))).sorted()

  requests = client.send(Server.takeovers.for_club(@cast.club_id))
  expect requests.map(request => (copy request.name, request.is_due)).sorted()
    == model.request_days.map((asker, day) => (Text(asker.label), model.today >= day + 14)).sorted()

  schedule = client.send(Server.schedules.for_book(book_id))
  expect schedule.map(it => (it.entry.chapter, it.entry.due_at, it.is_due))
    == model.checkpoints.map((chapter, day) => (chapter, time_of(day), day <= model.today)).sorted()

  outlook = client.send(Server.line.outlook(book_id))
  expect outlook.moves.map(move => Int(move.through))
    == [1, 2, 3, 4].filter(it => model.can_reach(it))
  passes = client.send(Server.passes.for_book(book_id))
  expect passes.may_use == model.allows(person, :use_pass)
  expect passes.prospect.ends_before?.chapter == model.chapter_warned_of(person)

  contents = client.send(Server.chapters.contents(book_id))
  visible = model.remarks.filter(it => it.writer == person or it.chapter <= model.line)
  listed = [0, 1, 2, 3, 4].filter(number => {
    number <= model.length or visible.any(it => it.chapter == number)
  })

  expect contents.map(it => (it.number, it.comment_count))
    == listed.map(number => (number, visible.count(it => it.chapter == number)))
  for chapter in 0..=4 {
    if not model.remarks.any(it => it.chapter == chapter) { continue }
    if listed.has(chapter) {
      texts = visible.filter(it => it.chapter == chapter).map(it => copy it.text)
      expect @cast.texts_for(client, chapter) == texts
    } else {
      expect refusal(client, Server.chapters.conversation(book_id, chapter))
        == "The book has no such chapter."
    }
  }
}

fn play_steps(steps: [Step]) {
  play(() => {
    var stage = new_stage()
    var model = Model {}
    for step in steps {
      match step {
        :by_person(person, deed) => stage.perform(edit model, person, deed)
        :by_host(deed) => stage.perform(edit model, model.host, deed)
        :day_passes => stage.let_days_go(edit model, 1)
        :week_passes => stage.let_days_go(edit model, 7)
        :restart => {
          kill()
          start([])
        }
      }

      for person in Person.all { stage.compare(model, person) }
    }
  })
}

test "the server agrees with a plain model" (steps: Steps) with scenarios {
  set_time_limit(5m)
  play_steps(steps)
}

// Steps of every kind seldom add up to a takeover, so these are only about who is host.
type Turn =
  | ask(Person)
  | take_over(Person)
  | decline(Person)
  | make_host(Person)
  | leave_and_rejoin(Person)
  | week_passes

type Turns = List<Turn> where 8 <= it.size <= 12

test "the server agrees with the model about who is host" (turns: Turns) with scenarios {
  set_time_limit(5m)
  opening: List<Step> = [:by_person(:bo, :ask), :week_passes, :by_person(:cy, :ask), :week_passes]
  play_steps(opening + turns.flat_map(turn => steps_of(turn)))
}

table steps_of(turn: Turn) -> List<Step> {
  :ask(person)              => [:by_person(person, :ask)]
  :take_over(person)        => [:by_person(person, :take_over)]
  :decline(person)          => [:by_host(:decline(person))]
  :make_host(person)        => [:by_host(:make_host(person))]
  :leave_and_rejoin(person) => [:by_person(person, :leave), :by_person(person, :join)]
  :week_passes              => [:week_passes]
}

// Nor do they often meet a checkpoint, so these start with two, and are only about those.
type Plan =
  | set(Number, DaysAhead)
  | drop(Number)
  | read(Person, Number)
  | move_line(Number)
  | set_length(Length)
  | two_days_pass

type Plans = List<Plan> where 12 <= it.size <= 18

test "the server agrees with the model about the schedule and its emails" (plans: Plans)
    with scenarios {
  set_time_limit(5m)
  opening: List<Step> = [:by_host(:set_checkpoint(1, 3)), :by_host(:set_checkpoint(3, 6))]
  play_steps(opening + plans.flat_map(plan => steps_for(plan)) + [:week_passes])
}

table steps_for(plan: Plan) -> List<Step> {
  :set(chapter, ahead)   => [:by_host(:set_checkpoint(chapter, ahead))]
  :drop(chapter)         => [:by_host(:drop_checkpoint(chapter))]
  :read(person, chapter) => [:by_person(person, :place_bookmark(chapter))]
  :move_line(chapter)    => [:by_host(:move_line(chapter))]
  :set_length(length)    => [:by_host(:set_length(length))]
  :two_days_pass         => [:day_passes, :day_passes]
}

// Nor do they often cut off a comment, so these start with one on each of the last two chapters.
type Revision =
  | set_length(Length)
  | write(Person, Number)
  | open_through(Number)
  | leave_and_rejoin(Person)

type Revisions = List<Revision> where 6 <= it.size <= 10

test "the server agrees with the model about comments past the end" (revisions: Revisions)
    with scenarios {
  set_time_limit(5m)
  opening: List<Step> = [
    :by_person(:ann, :place_bookmark(2)),
    :by_person(:bo, :write(3)),
    :by_person(:cy, :write(4)),
    :by_host(:set_length(2)),
  ]

  play_steps(opening + revisions.flat_map(revision => steps_in(revision)) + [:restart])
}

table steps_in(revision: Revision) -> List<Step> {
  :set_length(length)       => [:by_host(:set_length(length))]
  :write(person, chapter)   => [:by_person(person, :write(chapter))]
  :open_through(chapter)    => [:by_host(:allow(2)), :by_host(:place_bookmark(chapter)), :by_host(:move_line(chapter))]
  :leave_and_rejoin(person) => [:by_person(person, :leave), :by_person(person, :join)]
}

test "a pass and a sealed comment outlast their reader's removal, and a change of host"
    with scenarios {
  play_steps([
    :by_person(:cy, :write(2)),
    :by_person(:cy, :use_pass),
    :by_host(:remove(:cy)),
    :by_host(:make_host(:bo)),
    :by_person(:ann, :leave),
    :day_passes,
    :day_passes,
    :by_host(:move_line(2)),
    :day_passes,
    :by_host(:move_line(2)),
    :by_person(:cy, :join),
    :by_person(:cy, :use_pass),
  ])
}

test "quiet readers hold the line, and can do all that they could" with scenarios {
  play_steps([
    :week_passes,
    :by_person(:bo, :write(2)),
    :week_passes,
    :day_passes,
    :by_host(:move_line(3)),
    :by_host(:move_line(2)),
    :by_person(:bo, :ask),
    :by_host(:make_host(:cy)),
    :by_person(:cy, :use_pass),
  ])
}

test "a bookmark stops a book being shortened only while its reader is in the club" with scenarios {
  play_steps([
    :by_person(:cy, :place_bookmark(4)),
    :by_host(:set_length(3)),
    :by_person(:cy, :leave),
    :by_host(:set_length(3)),
    :by_person(:cy, :join),
    :by_host(:allow(2)),
    :by_host(:move_line(4)),
    :by_host(:move_line(3)),
  ])
}
