// What the scenes share.
import calls { Edit, ExportCall, Seen }
import server/scenarios { Checkpoint, checkpoint, last_as_reply, Reply, TestClient, wait }
import ./account { joined }
import ./bookmarks
import ./books { BookDetails }
import ./chapters
import ./clubs
import ./comments
import ./invitations
import ./line { Allowance, Move }
import ./schedules { Entry }

// Ann hosts a club called Tuesdays, which Bo and Cy have joined. They're reading Emma, in 12
// chapters.
pub data Cast { club_id: Text, book_id: Text, ann: TestClient, bo: TestClient, cy: TestClient }

pub fn new_club() -> Cast {
  ann = joined("Ann")
  club_id = ann.send(Server.clubs.start("Tuesdays"))
  (bo, cy) = (new_reader(ann, club_id, "Bo"), new_reader(ann, club_id, "Cy"))
  book_id = ann.send(Server.books.add(club_id, emma()))
  Cast { club_id, book_id, ann, bo, cy }
}

// Puts each reader's bookmark after the chapter that's given for them.
pub fn Cast.read_to(self, ann: Int = 0, bo: Int = 0, cy: Int = 0) {
  @ann.send(Server.bookmarks.place(@book_id, ann))
  @bo.send(Server.bookmarks.place(@book_id, bo))
  @cy.send(Server.bookmarks.place(@book_id, cy))
}

pub fn Cast.allow_stragglers(self, count: Allowance) {
  allowed = @ann.send(Server.books.one(@book_id)).stragglers_allowed
  _ = @ann.send(Server.line.allow_stragglers(@book_id, Edit.of(allowed, count)))
}

// The call that a host makes once they've been shown who would be left behind.
pub fn advance(book_id: Str, through: Int, left_behind: List<Text> = []) -> ExportCall<()> {
  Server.line.advance(book_id, Seen.of(Move { through, left_behind }))
}

pub fn Cast.line(self) -> Int { @ann.send(Server.books.one(@book_id)).line }

// Ann corrects the book's length. Returns the refusal, if there is one.
pub fn Cast.set_length(self, chapter_count: Int) -> Text? {
  was = copy @ann.send(Server.books.one(@book_id)).details
  refusal(@ann, Server.books.correct(@book_id, Edit.of(was, BookDetails { ..was, chapter_count })))
}

pub fn Cast.write(self, writer: TestClient, chapter: Int, text: Str) {
  _ = writer.send(Server.comments.write(@book_id, chapter, text))
}

// Returns the comments on a chapter that this reader is sent.
pub fn Cast.texts_for(self, reader: TestClient, chapter: Int) -> List<Text> {
  threads = reader.send(Server.chapters.conversation(@book_id, chapter))
  threads.flat_map(thread => thread.posts.map(post => "{post.text}"))
}

pub fn emma(chapter_count: Int = 12) -> BookDetails {
  BookDetails { title: "Emma", author: "Jane Austen", chapter_count }
}

pub fn new_reader(host: TestClient, club_id: Str, name: Str) -> TestClient {
  reader = joined(name)
  admit(host, club_id, reader)
  reader
}

// The reader follows the club's current link, which they get from its host.
pub fn admit(host: TestClient, club_id: Str, reader: TestClient) {
  _ = reader.send(joining(host, club_id))
}

pub fn joining(host: TestClient, club_id: Str) -> ExportCall<Text> {
  Server.invitations.accept(invitation_code(host, club_id))
}

// Returns their names as the club shows them, in the order that they joined.
pub fn readers(viewer: TestClient, club_id: Str) -> List<Text> {
  viewer.send(Server.clubs.one(club_id)).members.map(member => copy member.name)
}

pub fn rename(person: TestClient, name: Str) {
  _ = person.send(Server.account.rename(Edit.of(person.send(Server.account.my_name()), name)))
}

pub fn invitation_code(host: TestClient, club_id: Str) -> Text {
  host.send(Server.clubs.one(club_id)).invitation_code else panic("a host is shown the code")
}

pub fn id_of(reader: TestClient) -> Text {
  members = copy reader.send(Server.clubs.mine())[0].members
  members.first_where(member => member.is_you)?.id else panic("a club lists all of its readers")
}

pub const only_host = "Only the club's host can do that."

// Returns what the person is told when this call is refused, or none if it works.
pub fn refusal<T: Owned>(client: TestClient, call: ExportCall<T>) -> Text? {
  _ = client.send(call) catch error { return error.message }
  none
}

// ## Schedules

// Day 0 is Monday, March 1, 2027 at 10:00 UTC, an hour after a scene starts.
pub fn on_day(number: Int) -> Moment { Moment.from_seconds(1_803_895_200) + 24h * number }

pub fn wait_until(time: Moment) { wait(time - Moment.from_ms(checkpoint().at)) }

// One straggler is allowed, and on day 0 Ann saves chapter 4 by day 7 and chapter 8 by day 14.
pub fn scheduled_club() -> Cast {
  cast = new_club()
  cast.allow_stragglers(1)
  wait_until(on_day(0))
  expect cast.reschedule([(4, 7), (8, 14)]) is none
  cast
}

// The call that saves these chapters and times over the schedule that `viewer` is shown.
pub fn rescheduling(
  viewer: TestClient,
  book_id: Str,
  times: [(Int, Moment)],
) -> ExportCall<List<Entry>> {
  saved = viewer.send(Server.schedules.for_book(book_id)).map(shown => shown.entry)
  entries = times.map(((chapter, due_at)) => Entry { id: chapter, chapter, due_at })
  Server.schedules.save(book_id, Edit.of(saved, entries))
}

// Ann saves these chapters and days. Returns the refusal, if there is one.
pub fn Cast.reschedule(self, days: [(Int, Int)]) -> Text? {
  times = days.map(((chapter, number)) => (chapter, on_day(number)))
  refusal(@ann, rescheduling(@ann, @book_id, times))
}

// Returns each checkpoint's chapter and day.
pub fn Cast.schedule(self) -> List<(Int, Int)> {
  @ann.send(Server.schedules.for_book(@book_id)).map(shown => {
    number = (shown.entry.due_at - on_day(0)).ms() / 24h.ms()
    expect shown.entry.due_at == on_day(number)
    (shown.entry.chapter, number)
  })
}

// ## Email

// Returns what this person has been sent, the oldest first.
pub fn letters_to(name: Str, since: Checkpoint) -> List<Reply> {
  since.outgoing_calls("MAIL {name}@example.com").map(call => last_as_reply([call]))
}

pub fn last_letter_to(name: Str, since: Checkpoint) -> Reply {
  letters_to(name, since).last() else panic("{name} has been sent nothing")
}

// Returns each email about a checkpoint as "Bo: its subject", in the order of the names.
pub fn mailed(since: Checkpoint) -> List<Text> {
  var lines = List<Text>()
  for name in ["Ann", "Bo", "Cy", "Di"] {
    for letter in letters_to(name, since) {
      subject = letter.header("subject")
      if subject.contains(" is due") { lines.push("{name}: {subject}") }
    }
  }

  lines
}
