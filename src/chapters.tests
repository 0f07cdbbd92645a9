import calls { Edit }
import test_tabs { css }
import server/scenarios { becomes_true, wait }
import ./account
import ./comments
import ./helpers { advance, Cast, new_club, new_reader }
import ./main { play }
import ./membership

with scenarios, test_tabs

test "comments that were sealed appear on an open screen when the line reaches them" {
  play(() => {
    cast = new_club()
    cast.read_to(ann: 3, bo: 3, cy: 3)
    cast.write(cast.cy, 3, "Poor Harriet")
    tab = cast.bo.open_tab("/books/{cast.book_id}")
    tab.click("Write about chapter 3")
    tab.type("Your comment", "Emma is a menace")
    tab.click("Seal it")
    expect tab.texts(css(".words")) == ["Emma is a menace"]
    expect not tab.received_text().contains("Harriet")

    cast.ann.send(advance(cast.book_id, 3))
    expect becomes_true(5s, () => tab.texts(css(".words")) == ["Poor Harriet", "Emma is a menace"])
    expect tab.texts(css(".byline b")) == ["Cy", "Bo (you)"]
    expect tab.is_visible("Post") and tab.count(css(".seal")) == 0
  })
}

test "the list counts everyone's open comments, and only your own sealed ones" {
  play(() => {
    cast = new_club()
    cast.read_to(ann: 2, bo: 2, cy: 2)
    cast.ann.send(advance(cast.book_id, 2))
    for chapter in [0, 2, 2, 3, 5] { cast.write(cast.cy, chapter, "Cy's") }
    for chapter in [2, 3, 3] { cast.write(cast.bo, chapter, "Bo's") }

    tab = cast.bo.open_tab("/books/{cast.book_id}")
    expect tab.texts(css(".open-chapters a")) == ["Before we begin", "Chapter 1", "Chapter 2"]
    expect tab.texts(css(".open-chapters li > small")) == ["1 comment", "No comments", "3 comments"]
    expect tab.attribute(css(".open-chapters li:last-child .faces"), "aria-label") == "Cy and Bo"
    expect tab.count(css(".sealed-chapters li")) == 10
    expect tab.texts(css(".written a")) == ["3"] and tab.texts(css(".written small")) == ["2 yours"]
    expect tab.has_text(css("main"), "You have 2 sealed comments waiting")
  })
}

test "two writers who share a name are both listed" {
  play(() => {
    cast = new_club()
    cast.write(cast.bo, 0, "Hello")
    cast.write(new_reader(cast.ann, cast.club_id, "Di"), 0, "Hi")
    _ = cast.bo.send(Server.account.rename(Edit.of("Bo", "Di")))
    expect cast.ann.send(Server.chapters.contents(cast.book_id))[0].writers == ["Di (2)", "Di"]
  })
}

test "a straggler is warned before they see comments on a chapter that they haven't finished" {
  play(() => {
    cast = new_club()
    cast.allow_stragglers(1)
    cast.read_to(ann: 2, bo: 2, cy: 1)
    cast.ann.send(advance(cast.book_id, 2, ["Cy"]))
    for chapter in [1, 2] { cast.write(cast.bo, chapter, "On {chapter}") }

    tab = cast.cy.open_tab("/books/{cast.book_id}/chapters/1")
    expect tab.texts(css(".words")) == ["On 1"]
    tab.click("Next chapter")
    expect tab.is_visible("Spoilers ahead") and tab.count(css(".words")) == 0
    tab.click(each("Show the comments anyway", "I finished chapter 2"))
    expect tab.texts(css(".words")) == ["On 2"]
  })
}

test "a writer edits a comment, which says so only if it was open, and then deletes it" {
  play(() => {
    (cast, chapter) = (new_club(), each(0, 1))
    cast.write(cast.bo, chapter, "Helo")
    tab = cast.bo.open_tab("/books/{cast.book_id}/chapters/{chapter}")
    tab.click("Options for Bo's comment")
    tab.click("Edit")
    tab.type("Edit your comment", " ")
    tab.click("Save")
    expect tab.is_visible("Write a comment of up to 4,000 characters.")
    tab.type("Edit your comment", "Hello")
    tab.click("Save")
    expect tab.texts(css(".words")) == ["Hello"]
    expect tab.has_text(css(".byline"), "edited") == (chapter == 0)

    tab.click("Options for Bo's comment")
    tab.click("Delete")
    tab.click("Delete it")
    expect tab.count(css(".words")) == 0
  })
}

test "saving a comment unchanged doesn't mark it as edited" {
  play(() => {
    Cast { book_id, bo, .. } = new_club()
    id = bo.send(Server.comments.write(book_id, 0, "Hello"))
    _ = bo.send(Server.comments.rewrite(book_id, id, Edit.of("Hello", "Hello")))
    expect not bo.send(Server.chapters.conversation(book_id, 0))[0].posts[0].is_edited
  })
}

test "replies go under their comment, and keep their place if it's deleted" {
  play(() => {
    cast = new_club()
    cast.read_to(ann: 1, bo: 1, cy: 1)
    cast.ann.send(advance(cast.book_id, 1))
    cast.write(cast.bo, 1, "First")
    cast.write(cast.cy, 1, "Second")

    tab = cast.ann.open_tab("/books/{cast.book_id}/chapters/1")
    tab.click("Reply to Bo")
    tab.type("Your reply", "Agreed")
    tab.click("Post reply")
    expect tab.texts(css(".words")) == ["First", "Agreed", "Second"]

    tab.click("Options for Bo's comment")
    expect not tab.is_visible("Edit")
    tab.click("Delete")
    tab.click("Delete it")
    expect tab.is_visible("The comment that began this has been deleted.")
    tab.click("Reply to Ann")
    tab.type("Your reply", "Still")
    tab.click("Post reply")
    expect tab.texts(css(".words")) == ["Agreed", "Still", "Second"]
    expect tab.texts(css(".reply .words")) == ["Agreed", "Still"]
  })
}

test "a comment is saved once, whatever the network does" {
  play(() => {
    Cast { book_id, bo, .. } = new_club()
    tab = bo.open_tab("/books/{book_id}/chapters/0")
    tab.type("Your comment", "Hello")
    tab.set_network(each(:lost_request(1), :lost_reply(1), :repeat(5s)))
    tab.click("Post")
    wait(45s)
    expect tab.texts(css(".words")) == ["Hello"] and tab.value("Your comment") == ""
  })
}

test "the arrows go from chapter to chapter, and stop at the book's ends" {
  play(() => {
    Cast { book_id, bo, .. } = new_club()
    tab = bo.open_tab("/books/{book_id}/chapters/1")
    tab.click("Previous chapter")
    expect tab.texts(css("h1")) == ["Before we begin"] and not tab.is_visible("Previous chapter")
    tab.visit("/books/{book_id}/chapters/11")
    tab.click("Next chapter")
    expect tab.texts(css("h1")) == ["Chapter 12"] and not tab.is_visible("Next chapter")
  })
}

test "an address beyond the book's end says so" {
  play(() => {
    Cast { book_id, bo, .. } = new_club()
    tab = bo.open_tab("/books/{book_id}/chapters/{each(-1, 13, 999)}")
    expect tab.is_visible("The book has no such chapter.")
  })
}

test "with one chapter left in a club of two, neither can tell that the other wrote there" {
  play(() => {
    cast = new_club()
    cast.read_to(ann: 12, bo: 12)
    cast.cy.send(Server.membership.leave(cast.club_id))
    cast.ann.send(advance(cast.book_id, 11))
    tab = cast.ann.open_tab("/books/{cast.book_id}")
    before = tab.screen()

    for _ in 0..3 { cast.write(cast.bo, 12, "What an ending!") }
    tab.reload()
    expect tab.screen() == before
  })
}
