// Nobody's name, title or author changes the order of the words around it.
import calls { Edit, Seen }
import test_tabs { css }
import server/scenarios { Checkpoint, checkpoint, last_as_reply, wait }
import ./books { BookDetails }
import ./clubs
import ./helpers { advance, Cast, emma, new_club, rename }
import ./main { play }
import ./passes
import ./takeovers

with scenarios, test_tabs

// This makes all that follows it run from right to left.
const override = "\u{202e}"

fn letter_to(name: Str, since: Checkpoint) -> Text {
  wait(30s)
  last_as_reply(since.outgoing_calls("MAIL {name}@example.com")).body
}

test "a reader's name doesn't turn a question, a notice or an email backward" {
  play(() => {
    cast = new_club()
    Cast { club_id, book_id, ann, bo, .. } = cast
    cast.allow_stragglers(2)
    cast.read_to(ann: 3)
    rename(bo, "Bo{override}")

    tab = ann.open_tab("/books/{book_id}")
    tab.click("Open chapters 1–3")
    expect tab.is_visible("Bo and Cy will be left behind. The line can't be moved back.")
    tab.click("Cancel")

    bo.send(Server.passes.use(book_id, Seen.of(0)))
    tab.reload()
    expect tab.is_visible("Held for Bo until Thursday, March 4, 2027 at 9:00 AM.")

    since = checkpoint()
    bo.send(Server.takeovers.ask(club_id))
    expect letter_to("Ann", since).contains("Bo has asked to take over as host of Tuesdays.")
  })
}

test "a Hebrew author stays before the length, and a title or a club's name turns nothing backward" {
  play(() => {
    cast = new_club()
    Cast { club_id, book_id, ann, bo, .. } = cast
    details = BookDetails { ..emma(), title: "Emma{override}", author: "עמוס עוז" }
    _ = ann.send(Server.books.correct(book_id, Edit.of(emma(), details)))
    _ = ann.send(Server.clubs.rename(club_id, Edit.of("Tuesdays", "Tuesdays{override}")))

    // What's between these two characters runs its own way, and counts as one word outside them.
    byline = "\u{2068}עמוס עוז\u{2069} · 12 chapters"
    tab = bo.open_tab("/books/{book_id}")
    expect tab.texts(css(".book-heading hgroup > *")) == ["Tuesdays", "Emma", byline]
    tab.visit("/clubs/{club_id}")
    expect tab.is_visible(byline)
    tab.click("Club menu")
    tab.click("Leave the club")
    expect tab.is_visible("Leave Tuesdays?")

    cast.read_to(ann: 3, bo: 3, cy: 3)
    since = checkpoint()
    ann.send(advance(book_id, 3))
    expect letter_to("Bo", since).contains("comments on Emma are now open through chapter 3.")
  })
}
