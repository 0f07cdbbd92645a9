import test_tabs { css }
import server/scenarios { becomes_true }
import ./helpers { admit, Cast, new_club, refusal }
import ./main { play }
import ./membership

with scenarios

test "a reader finishes chapters, jumps to the end and corrects the slip" with test_tabs {
  play(() => {
    Cast { book_id, bo, .. } = new_club()
    tab = bo.open_tab("/books/{book_id}")
    expect tab.is_visible("Not started")
    tab.click("I finished chapter 1")
    expect tab.is_visible("Finished chapter 1 of 12") and tab.is_visible("I finished chapter 2")

    for (chapter, shown) in [("12", "Finished"), ("2", "Finished chapter 2 of 12")] {
      tab.click("Move bookmark")
      tab.type("The last chapter you finished", chapter)
      tab.click("Save")
      expect tab.texts(css(".bookmark .figure")) == [shown]
    }
  })
}

test "after the last chapter there's nothing to finish, and no pass to use" with test_tabs {
  play(() => {
    cast = new_club()
    cast.read_to(bo: 11)
    tab = cast.bo.open_tab("/books/{cast.book_id}")
    tab.click("I finished chapter 12")
    expect tab.texts(css("aside button")) == ["Move"]
  })
}

test "the track follows everyone's bookmarks, the furthest first" with test_tabs {
  play(() => {
    cast = new_club()
    tab = cast.bo.open_tab("/books/{cast.book_id}")
    expect tab.texts(css(".lane small")) == ["not started", "not started", "not started"]
    cast.read_to(ann: 3, cy: 9)
    expect becomes_true(5s, () => tab.texts(css(".lane .number")) == ["9", "3", "0"])
    expect tab.texts(css(".lane b")) == ["Cy", "Ann", "Bo (you)"]
    expect tab.texts(css(".lane:first-child small")) == ["bookmark moved just now"]
    expect tab.attribute(css(".lane:first-child .read"), "style") == "width: 75%;"
  })
}

test "a screen that's out of date can't move a bookmark back by finishing a chapter" {
  play(() => {
    Cast { book_id, bo, .. } = new_club()
    bo.send(Server.bookmarks.finish(book_id, 7))
    bo.send(Server.bookmarks.finish(book_id, 2))
    expect bo.send(Server.books.one(book_id)).finished == 7
  })
}

test "a bookmark stays inside its book" {
  play(() => {
    cast = new_club()
    Cast { book_id, bo, .. } = cast
    expect refusal(bo, Server.bookmarks.finish(book_id, 13)) == "The book has no such chapter."
    expect refusal(bo, Server.bookmarks.place(book_id, 13)) == "The book has no such chapter."

    bo.send(Server.bookmarks.finish(book_id, 10))
    expect cast.set_length(9) == "Someone has already read further than chapter 9."
    expect cast.set_length(10) is none
  })
}

test "someone who comes back to a shortened book finds their bookmark at its end" with test_tabs {
  play(() => {
    cast = new_club()
    Cast { club_id, book_id, ann, cy, .. } = cast
    cy.send(Server.bookmarks.finish(book_id, 12))
    cy.send(Server.membership.leave(club_id))
    expect cast.set_length(10) is none
    admit(ann, club_id, cy)

    tab = cy.open_tab("/books/{book_id}")
    expect tab.texts(css(".lane .number")) == ["10", "0", "0"]
    tab.click("Write about chapter 10")
    expect tab.texts(css("h1")) == ["Chapter 10"]
  })
}
