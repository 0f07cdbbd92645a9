// Nobody's name, title or author changes the order of the words around it.
import calls { Edit, Seen }
import test_tabs { BrowserTab, css }
import unicode
import server/scenarios { TestClient, checkpoint, last_as_reply, wait }
import ../share/direction { isolated }
import ./account { signed_in }
import ./books { BookDetails }
import ./clubs
import ./comments
import ./helpers {
  advance, Cast, emma, invitation_code, last_letter_to, new_club, on_day, rename, scheduled_club,
  wait_until,
}
import ./main { play }
import ./name_matching { likeness }
import ./passes
import ./takeovers

with scenarios, test_tabs

// This makes all that follows it run from right to left.
const override = "\u{202e}"

test "a reader's name doesn't turn a question, a notice or an email backward" {
  play(() => {
    cast = new_club()
    Cast { club_id, book_id, ann, bo, .. } = cast
    cast.allow_stragglers(2)
    cast.read_to(ann: 3)
    rename(bo, "Bo{override}")

    tab = ann.open_tab("/books/{book_id}")
    tab.click("Open chapters 1–3")
    expect tab.is_visible("Bo and Cy will be left behind. The line can't be moved back.")
    tab.click("Cancel")

    bo.send(Server.passes.use(book_id, Seen.of(0)))
    tab.reload()
    expect tab.is_visible("Held for Bo until Thursday, March 4, 2027 at 9:00 AM.")

    since = checkpoint()
    bo.send(Server.takeovers.ask(club_id))
    wait(30s)
    expect last_letter_to("Ann", since).body
      .contains("Bo has asked to take over as host of Tuesdays.")
  })
}

test "a Hebrew author stays before the length, and a title or a club's name turns nothing backward" {
  play(() => {
    cast = new_club()
    Cast { club_id, book_id, ann, bo, .. } = cast
    details = BookDetails { ..emma(), title: "Emma{override}", author: "עמוס עוז" }
    _ = ann.send(Server.books.correct(book_id, Edit.of(emma(), details)))
    _ = ann.send(Server.clubs.rename(club_id, Edit.of("Tuesdays", "Tuesdays{override}")))

    // What's between these two characters runs its own way, and counts as one word outside them.
    byline = "\u{2068}עמוס עוז\u{2069} · 12 chapters"
    tab = bo.open_tab("/books/{book_id}")
    expect tab.texts(css(".book-heading hgroup > *")) == ["Tuesdays", "Emma", byline]
    tab.visit("/clubs/{club_id}")
    expect tab.is_visible(byline)
    tab.click("Club menu")
    tab.click("Leave the club")
    expect tab.is_visible("Leave Tuesdays?")

    cast.read_to(ann: 3, bo: 3, cy: 3)
    since = checkpoint()
    ann.send(advance(book_id, 3))
    wait(30s)
    expect last_letter_to("Bo", since).body
      .contains("comments on Emma are now open through chapter 3.")
  })
}

test "a name is shown forward and on one line, and a Hebrew one's number is inside its isolate" {
  play(() => {
    cast = new_club()
    Cast { club_id, book_id, ann, bo, cy } = cast
    rename(bo, "{override}nnA")
    rename(cy, "Cy\nYoung")
    tab = ann.open_tab("/clubs/{club_id}")
    expect tab.texts(css(".members b")) == ["Ann (you)", "nnA", "Cy Young"]

    for person in [bo, cy] { rename(person, "עמוס") }
    cast.allow_stragglers(2)
    cast.read_to(ann: 1)
    tab.visit("/books/{book_id}")
    tab.click("Open chapter 1")
    (first, second) = ("\u{2068}עמוס\u{2069}", "\u{2068}עמוס (2)\u{2069}")
    expect tab.has_text(css("dialog"), "{first} and {second} will be left behind.")
  })
}

// These words are Stet's own, so site/catalogs/en.json adds the isolate.
test "a title doesn't turn the notice of a clashing edit backward" {
  play(() => {
    Cast { book_id, ann, .. } = new_club()
    tab = ann.open_tab("/books/{book_id}")
    tab.click("Edit book")
    tab.type("Title", "Persuasion")
    retitled = BookDetails { ..emma(), title: "Emma{override}" }
    _ = ann.send(Server.books.correct(book_id, Edit.of(emma(), retitled)))
    wait(5s)
    tab.click("Save")
    expect tab.has_text(css("dialog"), "“\u{2068}Emma{override}\u{2069}” while you were editing.")
  })
}

// ## Everywhere

// Whether nothing in the text can reorder what's around it, going by Unicode's rules for direction.
// Right-to-left letters have to be inside an isolate, which a new paragraph would end too.
fn is_contained(text: Str) -> Bool {
  var depth = 0
  for c in text.chars {
    match c {
      '\u{2066}'..='\u{2068}' => depth += 1
      '\u{2069}' => depth = max(0, depth - 1)
      '\n' | '\r' | '\u{1c}'..='\u{1e}' | '\u{85}' | '\u{2029}' => if depth > 0 { return false }
      '\u{202a}'..='\u{202e}' | '\u{200f}' => if depth == 0 { return false }
      else => if depth == 0 and unicode.script(c) is :hebrew | :arabic { return false }
    }
  }

  depth == 0
}

// Returns each line of the screen, the title and the tips that a name could disorder.
fn disordered(tab: BrowserTab, ending: Str) -> List<Text> {
  // An avatar's label isn't drawn, and is only a name, though `screen` puts it among the words.
  var screen = tab.screen()
  for name in ["Ann", "Bo", "Cy"] { screen = screen.replace("({name}{ending})", "") }

  var lines: List<Text> = screen.lines().map(line => Text(line)) + [tab.title()]
  tipped = css("[data-tip]")
  if tab.count(tipped) > 0 { lines += [tab.attribute(tipped, "data-tip") else ""] }
  lines.filter(line => not is_contained(line))
}

// Each name begins in Latin letters, since an avatar's initial stands by itself.
test "no name disorders any screen, question or email" {
  set_time_limit(2m)
  ending = each(override, "עמוס", "\u{2069}علي", "\u{2067}")
  play(() => {
    cast = scheduled_club()
    Cast { club_id, book_id, ann, bo, cy } = cast
    (anns, bos, cys) = ("Ann{ending}", "Bo{ending}", "Cy{ending}")
    for (person, name) in [(ann, anns), (bo, bos), (cy, cys)] { rename(person, name) }
    details = BookDetails { ..emma(), title: "Emma{ending}", author: "Jane{ending}" }
    _ = ann.send(Server.books.correct(book_id, Edit.of(emma(), details)))
    _ = ann.send(Server.clubs.rename(club_id, Edit.of("Tuesdays", "Tuesdays{ending}")))
    empty_club_id = ann.send(Server.clubs.start("Fridays{ending}"))
    id = ann.send(Server.comments.write(book_id, 0, "Welcome"))
    for giver in [bo, cy] { giver.send(Server.comments.set_heart(book_id, id, true)) }
    cast.read_to(ann: 5, bo: 5)

    // By then Cy has been reminded, chapter 4 has fallen due, and Bo can take over.
    since = checkpoint()
    bo.send(Server.takeovers.ask(club_id))
    wait_until(on_day(15))

    (club, book) = ("/clubs/{club_id}", "/books/{book_id}")
    manage = css(".members li:last-child [aria-haspopup]")
    visits: List<(TestClient, Text, List<Text>)> = [
      (ann, "/", []),
      (ann, club, [manage, "Make them the host"]),
      (ann, club, [manage, "Remove from the club"]),
      (ann, "/clubs/{empty_club_id}", ["Club menu", "Delete the club"]),
      (bo, club, ["Club menu", "Leave the club"]),
      (bo, club, ["Take over"]),
      (ann, book, ["Open chapters 1–5"]),
      (ann, "{book}/chapters/0", []),
      (cy, "/join/{invitation_code(ann, club_id)}", []),
      (signed_in("admin"), "/people", []),
    ]

    for (person, address, clicks) in visits {
      tab = person.open_tab(address)
      for target in clicks { tab.click(target) }
      expect disordered(tab, ending) == []
      tab.close()
    }

    ann.send(advance(book_id, 4, [cys]))
    cy.send(Server.passes.use(book_id, Seen.of(4)))
    tab = cy.open_tab(book)
    expect tab.has_text(css(".line-card"), "Held for") and disordered(tab, ending) == []

    wait(30s)
    letters = since.outgoing_calls("MAIL").map(call => last_as_reply([call]))
    expect Set.of(letters.map(letter => letter.header("subject"))).size == 6
    expect letters.map(letter => copy letter.body).filter(body => not is_contained(body)) == []
  })
}

table Piece      | text: Str {
  latin          | "Bo"
  hebrew         | "עמוס"
  arabic         | "علي"
  digits         | " 12"
  arabic_digits  | "١٢"
  mark           | "\u{200f}"
  embedding      | "\u{202b}"
  overriding     | "\u{202e}"
  ending         | "\u{202c}"
  isolating      | "\u{2067}"
  ending_isolate | "\u{2069}"
  new_line       | "\n"
  new_paragraph  | "\u{2029}"
}

test "any name is kept apart from its sentence, and loses none of its letters" (
  pieces: List<Piece>,
) {
  name = pieces.map(piece => piece.text).join("")
  expect is_contained("{isolated(name)} and {isolated(name)}.")
  expect likeness(isolated(name)) == likeness(name)
}

test "an ordinary name is shown as it was typed, with its joiners and marks" {
  plain = each("Zoë O’Neil", "李白", "Ann 👩\u{200d}🚀")
  expect isolated(plain) == plain

  right_to_left = each("علی\u{200c}رضا", "שפת C++\u{200e}", "𞤀𞤣𞤤𞤢𞤥")
  expect isolated(right_to_left) == "\u{2068}{right_to_left}\u{2069}"
}
