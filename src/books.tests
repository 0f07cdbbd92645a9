import test_tabs { css }
import server/scenarios
import ./account { joined, signed_in }
import ./helpers { Cast, emma, new_club, refusal }
import ./main { play }

with scenarios

test "the host adds the next book, and the last one goes on the shelf" with test_tabs {
  play(() => {
    Cast { club_id, ann, bo, .. } = new_club()
    tab = ann.open_tab("/clubs/{club_id}")
    tab.click("Add a book")
    tab.type("Title", "Dracula")
    tab.type("Chapters", "0")
    tab.click("Start reading")
    expect tab.is_visible("Enter a number of chapters from 1 to 500.")
    tab.type("Chapters", "27")
    tab.click("claret")
    tab.click("Start reading")
    expect tab.texts(css("h1")) == ["Dracula"] and tab.count(css(".cover.cloth-claret")) == 1

    reader = bo.open_tab("/")
    expect reader.texts(css(".club-card h3")) == ["Dracula"]
    reader.click("Tuesdays")
    expect reader.texts(css(".now-reading h3")) == ["Dracula"]
    expect reader.texts(css(".shelf h3")) == ["Emma"]
    expect not reader.is_visible("Add a book")
  })
}

test "the host corrects a book" with test_tabs {
  play(() => {
    Cast { book_id, ann, .. } = new_club()
    tab = ann.open_tab("/books/{book_id}")
    tab.click("Edit book")
    tab.type("Chapters", "55")
    tab.click("Save")
    expect tab.is_visible("Jane Austen · 55 chapters")
  })
}

test "a sealed comment doesn't stop the host from correcting the title" {
  play(() => {
    cast = new_club()
    cast.write(cast.bo, 12, "Sealed")
    retitled = BookDetails { ..emma(), title: "Persuasion" }
    expect cast.ann.send(Server.books.correct(cast.book_id, Edit.of(emma(), retitled))) == retitled
  })
}

test "a reader can't add or correct a book, and a stranger can't see it" with test_tabs {
  play(() => {
    Cast { club_id, book_id, bo, .. } = new_club()
    only_host = "Only the club's host can do that."
    expect not bo.open_tab("/books/{book_id}").is_visible("Edit book")
    expect refusal(bo, Server.books.add(club_id, emma())) == only_host
    expect refusal(bo, Server.books.correct(book_id, Edit.of(emma(), emma(13)))) == only_host
    for stranger in [joined("Mal"), signed_in("admin")] {
      expect refusal(stranger, Server.books.one(book_id)) == "That book isn't in any of your clubs."
    }
  })
}
