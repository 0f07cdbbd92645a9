import test_tabs { css }
import server/scenarios
import ./books
import ./comments
import ./helpers { advance, Cast, new_club }
import ./main { play }

with scenarios, test_tabs

test "other people's open comments are new until they've been shown" {
  play(() => {
    cast = new_club()
    cast.read_to(ann: 2, bo: 2, cy: 2)
    for chapter in [1, 2, 2, 3] { cast.write(cast.cy, chapter, "Cy's") }
    cast.write(cast.bo, 2, "Bo's")
    cast.ann.send(advance(cast.book_id, 2))

    tab = cast.bo.open_tab("/")
    expect tab.is_visible("3 new comments")
    tab.click("Emma")
    expect tab.texts(css(".badge")) == ["1 new", "2 new"]
    tab.click("Chapter 2")
    expect tab.texts(css(".badge")) == ["New", "New"]
    tab.click("Emma")
    expect tab.texts(css(".badge")) == ["1 new"]

    cast.write(cast.cy, 2, "Another")
    tab.click("Chapter 2")
    expect tab.texts(css(".badge")) == ["New"]
  })
}

test "comments stay new while they're sealed, or behind the spoiler warning" {
  play(() => {
    cast = new_club()
    cast.write(cast.bo, 1, "Bo's")
    own_id = cast.cy.send(Server.comments.write(cast.book_id, 1, "Cy's"))
    cast.cy.send(Server.unread.mark_read(cast.book_id, own_id))

    cast.allow_stragglers(1)
    cast.read_to(ann: 1, bo: 1)
    cast.ann.send(advance(cast.book_id, 1, ["Cy"]))
    tab = cast.cy.open_tab("/books/{cast.book_id}/chapters/1")
    expect cast.cy.send(Server.books.one(cast.book_id)).new_comment_count == 1
    tab.click("Show the comments anyway")
    expect cast.cy.send(Server.books.one(cast.book_id)).new_comment_count == 0
  })
}

test "a screen that's out of date can't make a comment new again" {
  play(() => {
    Cast { book_id, bo, cy, .. } = new_club()
    older_id = bo.send(Server.comments.write(book_id, 0, "First"))
    newer_id = bo.send(Server.comments.write(book_id, 0, "Second"))
    for id in [newer_id, older_id] { cy.send(Server.unread.mark_read(book_id, id)) }
    expect cy.send(Server.books.one(book_id)).new_comment_count == 0
  })
}
