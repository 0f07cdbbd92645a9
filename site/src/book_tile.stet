// How a book looks in a list.
import ../../share/direction { isolated }
import ../../src/books { BookDetails, BookView }
import ../../src/schedules { CheckpointView }
import ./bookmark_card
import ./line_card
import ./schedule { ChaptersLeft }
import ./track

pub view BookTile(book: BookView, next_checkpoint: CheckpointView? = none) {
  <div class="tile">
    <Cover details={book.details}/>
    <div>
      <h3><a href="/books/{book.id}">{isolated(book.details.title)}</a></h3>
      <p class="muted">{byline(book.details)}</p>
      <div class="pages" aria-hidden="true">
        <div class="read" style.width="{track.percent(book, book.finished)}%"></div>
        <div class="opened" style.width="{track.percent(book, book.line)}%"></div>
      </div>
      <dl>
        <div><dt>"The line"</dt><dd>{line_card.position(book)}</dd></div>
        <div><dt>"You"</dt><dd>{bookmark_card.progress(book)}</dd></div>
      </dl>
      if next_checkpoint is some(checkpoint) { <ChaptersLeft book={book} next={checkpoint}/> }
      if book.new_comment_count > 0 {
        <span class="badge primary">
          {book.new_comment_count.with_noun("new comment", "new comments")}
        </span>
      }
    </div>
  </div>
}

// A cloth-bound cover, which is as wide as the CSS variable --cover-width.
pub view Cover(details: BookDetails) {
  <div class="cover cloth-{details.cloth.name}" aria-hidden="true">
    <b>{isolated(details.title)}</b>
    <i>{isolated(details.author)}</i>
  </div>
}

pub fn byline(details: BookDetails) -> Text {
  length = details.chapter_count.with_noun("chapter", "chapters")
  if details.author.is_blank() { length } else { "{isolated(details.author)} · {length}" }
}
