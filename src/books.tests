import test_tabs { css, in_row }
import server/scenarios { becomes_true, kill, start, wait }
import ./account { joined, signed_in }
import ./bookmarks
import ./chapters
import ./comments
import ./helpers { advance, Cast, emma, id_of, new_club, only_host, refusal }
import ./main { play }
import ./membership

with scenarios

test "the host adds the next book, and the last one goes on the shelf" with test_tabs {
  play(() => {
    Cast { club_id, ann, bo, .. } = new_club()
    tab = ann.open_tab("/clubs/{club_id}")
    tab.click("Add a book")
    tab.type("Title", "Dracula")
    tab.type("Chapters", "0")
    tab.click("Start reading")
    expect tab.is_visible("Enter a number of chapters from 1 to 500.")
    tab.type("Chapters", "27")
    tab.click("claret")
    tab.click("Start reading")
    expect tab.texts(css("h1")) == ["Dracula"] and tab.count(css(".cover.cloth-claret")) == 1

    reader = bo.open_tab("/")
    expect reader.texts(css(".club-card h3")) == ["Dracula"]
    reader.click("Tuesdays")
    expect reader.texts(css(".now-reading h3")) == ["Dracula"]
    expect reader.texts(css(".shelf h3")) == ["Emma"]
    expect not reader.is_visible("Add a book")
  })
}

test "the host corrects a book" with test_tabs {
  play(() => {
    Cast { book_id, ann, .. } = new_club()
    tab = ann.open_tab("/books/{book_id}")
    tab.click("Edit book")
    tab.type("Chapters", "55")
    tab.click("Save")
    expect tab.is_visible("Jane Austen · 55 chapters")
  })
}

test "a sealed comment doesn't stop the host from correcting the title" {
  play(() => {
    cast = new_club()
    cast.write(cast.bo, 12, "Sealed")
    retitled = BookDetails { ..emma(), title: "Persuasion" }
    expect cast.ann.send(Server.books.correct(cast.book_id, Edit.of(emma(), retitled))) == retitled
  })
}

test "a reader can't add or correct a book, and a stranger can't see it" with test_tabs {
  play(() => {
    Cast { club_id, book_id, bo, .. } = new_club()
    expect not bo.open_tab("/books/{book_id}").is_visible("Edit book")
    expect refusal(bo, Server.books.add(club_id, emma())) == only_host
    expect refusal(bo, Server.books.correct(book_id, Edit.of(emma(), emma(13)))) == only_host
    for stranger in [joined("Mal"), signed_in("admin")] {
      expect refusal(stranger, Server.books.one(book_id)) == "That book isn't in any of your clubs."
    }
  })
}

// ## Comments past the end

const no_such_chapter = "The book has no such chapter."

test "a host can't tell that a sealed comment is past the end, and it opens if its chapter returns"
    with test_tabs {
  play(() => {
    cast = new_club()
    Cast { club_id, book_id, ann, bo, cy } = cast
    cast.read_to(ann: 11, bo: 11)
    cy.send(Server.membership.leave(club_id))
    ann.send(advance(book_id, 11))

    expect cast.set_length(11) is none
    anns = ann.open_tab("/books/{book_id}")
    with_nothing_written = anns.screen()
    expect cast.set_length(12) is none

    cast.write(bo, 12, "What an ending!")
    expect cast.set_length(11) is none
    anns.reload()
    expect anns.screen() == with_nothing_written
    expect refusal(ann, Server.chapters.conversation(book_id, 12)) == no_such_chapter

    bos = bo.open_tab("/books/{book_id}")
    bos.click("Chapter 12, past the end")
    expect bos.texts(css(".words")) == ["What an ending!"]
    expect bos.has_text(css(".seal"), "Past the end. The book now ends at chapter 11")

    expect cast.set_length(12) is none
    bos.reload()
    expect bos.has_text(css(".seal"), "Sealed.") and bos.is_visible("Seal it")
    expect cast.texts_for(ann, 12) == []
    for reader in [ann, bo] { reader.send(Server.bookmarks.finish(book_id, 12)) }
    ann.send(advance(book_id, 12))
    expect cast.texts_for(ann, 12) == ["What an ending!"]
  })
}

test "120 chapters can be corrected to 12, and what was written past that stays sealed"
    with test_tabs {
  play(() => {
    cast = new_club()
    Cast { club_id, book_id, ann, bo, cy } = cast
    expect cast.set_length(120) is none
    cast.write(bo, 100, "Hundred")
    ann.send(Server.membership.remove(club_id, id_of(bo)))
    cast.write(cy, 3, "Three")
    id = cy.send(Server.comments.write(book_id, 90, "Ninty"))
    expect cast.set_length(12) is none

    for chapter in [13, 90] {
      expect refusal(cy, Server.comments.write(book_id, chapter, "More")) == no_such_chapter
    }

    expect refusal(cy, Server.comments.reply(book_id, id, "More")) == no_such_chapter

    tab = cy.open_tab("/books/{book_id}")
    expect tab.has_text(css("main"), "You have 1 sealed comment waiting")
    expect tab.count(css(".sealed-chapters li")) == 12
      and tab.texts(css(".past-the-end a")) == ["90"]
    tab.click("Chapter 90, past the end")
    expect not tab.is_visible("Seal it") and not tab.is_visible("Previous chapter")
    tab.click("Options for Cy's comment")
    tab.click("Edit")
    tab.type("Edit your comment", "Ninety")
    tab.click("Save")
    expect tab.texts(css(".words")) == ["Ninety"]
    tab.click("Options for Cy's comment")
    tab.click("Delete")
    tab.click("Delete it")
    expect tab.texts(css("h1")) == ["Emma"] and tab.count(css(".past-the-end")) == 0
    tab.close()

    for reader in [ann, cy] { reader.send(Server.bookmarks.finish(book_id, 12)) }
    ann.send(advance(book_id, 12))
    if each(false, true) {
      kill()
      start([])
    }

    for reader in [ann, cy] {
      expect cast.texts_for(reader, 3) == ["Three"]
      contents = reader.send(Server.chapters.contents(book_id))
      expect contents.size == 13 and contents.sum(chapter => chapter.comment_count) == 1
      expect refusal(reader, Server.chapters.conversation(book_id, 100)) == no_such_chapter
    }

    expect cast.set_length(11) == "The line is already past chapter 11."
  })
}

test "a comment that's edited while it's past the end opens as new, and isn't marked as edited"
    with test_tabs {
  play(() => {
    cast = new_club()
    Cast { book_id, ann, bo, cy, .. } = cast
    id = bo.send(Server.comments.write(book_id, 12, "Helo"))
    expect cast.set_length(10) is none
    _ = bo.send(Server.comments.rewrite(book_id, id, Edit.of("Helo", "Hello")))
    expect cast.set_length(12) is none
    cast.read_to(ann: 12, bo: 12, cy: 12)
    ann.send(advance(book_id, 12))

    tab = cy.open_tab("/")
    expect tab.is_visible("1 new comment")
    tab.visit("/books/{book_id}/chapters/12")
    expect tab.texts(css(".words")) == ["Hello"] and not tab.has_text(css(".byline"), "edited")
  })
}

test "a reader stays on a chapter that's past the end until they've deleted all that they wrote"
    with test_tabs {
  play(() => {
    cast = new_club()
    for text in ["First", "Second"] { cast.write(cast.bo, 12, text) }
    tab = cast.bo.open_tab("/books/{cast.book_id}/chapters/12")
    expect cast.set_length(11) is none
    expect becomes_true(5s, () => tab.has_text(css(".seal"), "Past the end."))
    expect tab.is_visible("Previous chapter") and not tab.is_visible("Seal it")

    for (text, heading) in [("First", "Chapter 12"), ("Second", "Emma")] {
      tab.click(in_row(text, "Options for Bo's comment"))
      tab.click("Delete")
      tab.click("Delete it")
      expect tab.texts(css("h1")) == [heading]
    }
  })
}

test "a reader is taken back to the book if it's shortened while they confirm their last deletion"
    with test_tabs {
  play(() => {
    cast = new_club()
    id = cast.bo.send(Server.comments.write(cast.book_id, 12, "First"))
    cast.bo.send(Server.comments.reply(cast.book_id, id, "Second"))
    tab = cast.bo.open_tab("/books/{cast.book_id}/chapters/12")
    for (text, length, heading) in [("First", 12, "Chapter 12"), ("Second", 11, "Emma")] {
      tab.click(in_row(text, "Options for Bo's comment"))
      tab.click("Delete")
      expect cast.set_length(length) is none
      wait(5s)
      tab.click("Delete it")
      expect tab.texts(css("h1")) == [heading]
    }
  })
}
