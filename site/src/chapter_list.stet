// A book's chapters, with the line drawn between the open ones and the sealed ones.
import icons { Icon }
import ../../src/books { BookView }
import ../../src/chapters { ChapterSummary }
import ./chapter_status { status_of }
import ./names { Faces }

pub view ChapterList(book: BookView, contents: List<ChapterSummary>) {
  live sealed = contents.filter(it => status_of(book, it.number) is :sealed)
  live past_the_end = contents.filter(it => status_of(book, it.number) is :past_the_end)

  <section class="stack">
    <h2>"The conversation"</h2>
    <ol class="open-chapters">
      for chapter in contents if status_of(book, chapter.number) is :open {
        <OpenChapter book={book} chapter={chapter}/>
      }
    </ol>
    if book.line < book.details.chapter_count {
      <h3 class="eyebrow the-line"><Icon name={icons.lock}/>"The line"</h3>
      <p class="muted">{waiting(@sealed.sum(chapter => chapter.comment_count))}</p>
      <ol class="sealed-chapters">
        for chapter in @sealed {
          <SealedChapter book={book} chapter={chapter}/>
        }
      </ol>
    }
    if not @past_the_end.is_empty() {
      <h3 class="eyebrow">"Past the end"</h3>
      <p class="muted">
        "The book has been shortened since you wrote on these chapters. Your comments there stay sealed."
      </p>
      <ol class="past-the-end">
        for chapter in @past_the_end {
          <SealedChapter book={book} chapter={chapter}/>
        }
      </ol>
    }
  </section>
}

view OpenChapter(book: BookView, chapter: ChapterSummary) {
  <li class.no-comments={chapter.comment_count == 0}>
    <a href="/books/{book.id}/chapters/{chapter.number}">{chapter_title(chapter.number)}</a>
    <small>
      if chapter.comment_count == 0 {
        "No comments"
      } else {
        {chapter.comment_count.with_noun("comment", "comments")}
      }
    </small>
    if chapter.new_count > 0 { <span class="badge primary">"{chapter.new_count} new"</span> }
    if not chapter.writers.is_empty() { <Faces names={chapter.writers}/> }
  </li>
}

view SealedChapter(book: BookView, chapter: ChapterSummary) {
  <li class.written={chapter.comment_count > 0}>
    <a
      href="/books/{book.id}/chapters/{chapter.number}"
      aria-label="Chapter {chapter.number}, {status_of(book, chapter.number).label}"
    >
      "{chapter.number}"
    </a>
    if chapter.comment_count > 0 { <small>"{chapter.comment_count} yours"</small> }
  </li>
}

pub fn chapter_title(number: Int) -> Text {
  if number == 0 { "Before we begin" } else { "Chapter {number}" }
}

fn waiting(own_count: Int) -> Text {
  if own_count == 0 {
    return "Pick a chapter to write about. Only you will see it until the line gets there."
  }

  "You have {own_count.with_noun("sealed comment", "sealed comments")} waiting beyond the line. Pick a chapter to add another."
}
