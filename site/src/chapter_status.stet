// Where a chapter stands. Comments on one that's past the end of a shortened book stay sealed too.
import ../../src/books { BookView }

pub table ChapterStatus | label: Str {
  open                  | "open"
  sealed                | "sealed"
  past_the_end          | "past the end"
}

pub fn status_of(book: BookView, chapter: Int) -> ChapterStatus {
  if chapter <= book.line { return :open }
  if chapter <= book.details.chapter_count { :sealed } else { :past_the_end }
}
