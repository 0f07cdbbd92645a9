// What a reader sees of the talk about a book. The `for` loops here aren't given the State, so
// that secrecy.stet can prove that two runs of them agree.
import server/backend { User }
import ./access { VisibleComment }
import ./books
import ./records { CommentText }
import ./shown_names
import ./state { State }
import ./unread

pub data Post {
  key id: Text,
  writer: Text,
  is_yours: Bool,
  text: CommentText,
  written_at: Moment,
  is_edited: Bool,
  is_new: Bool,
  hearts_from: List<Text>,
  has_your_heart: Bool,
}

// A comment and its replies, the oldest first. `id` is that comment's, even if it has been deleted.
pub data Thread { key id: Text, posts: List<Post> = [] }

// A chapter that's past the book's end is only there for someone who wrote on it.
export query conversation(user: User, db: State, book_id: Text, chapter: Int) -> List<Thread> {
  book = access.book(db, user, book_id)
  comments = access.visible_comments(db, user, book_id).filter(it => it.comment.chapter == chapter)
  if comments.is_empty() { books.check_has_chapter(book, chapter) }
  threads_of(
    comments.map(
      it => (it.comment.thread_id else it.id, post_of(db, user, book.club_id, book_id, it))
    )
  )
}

// Each post comes with its thread's id.
fn threads_of(take posts: List<(Text, Post)>) -> List<Thread> {
  var threads = Map<Text, Thread>()
  for (id, post) in take posts { threads.get_or_insert(id, Thread { id }).posts.push(post) }
  threads.values().sorted_by(thread => thread.id[..])
}

fn post_of(db: State, user: User, club_id: Str, book_id: Str, visible: VisibleComment) -> Post {
  VisibleComment { id, writer_id, comment } = visible
  Post {
    id,
    writer: shown_names.of(db, club_id, writer_id),
    is_yours: writer_id == user.id,
    text: comment.text,
    written_at: comment.written_at,
    is_edited: comment.is_edited,
    is_new: unread.is_new(db, user, book_id, visible),
    hearts_from: db.hearts.keys_in(:under(id))
      .map(((_, giver_id)) => shown_names.of(db, club_id, giver_id)),
    has_your_heart: db.hearts.has((id, user.id)),
  }
}

// This counts only what the user can see, so beyond the line it's just their own comments.
pub data ChapterSummary { key number: Int, comment_count: Int, new_count: Int, writers: List<Text> }

// The list begins with chapter 0, and ends with any past the book's end that the user wrote on.
export query contents(user: User, db: State, book_id: Text) -> List<ChapterSummary> {
  book = access.book(db, user, book_id)
  entries = access.visible_comments(db, user, book_id)
    .map(it => entry_of(db, user, book.club_id, book_id, it))
  summaries_of(book.details.chapter_count, entries)
}

// What a chapter's summary needs to know of a comment.
data Entry { chapter: Int, writer_id: Text, writer: Text, is_new: Bool }

fn entry_of(db: State, user: User, club_id: Str, book_id: Str, visible: VisibleComment) -> Entry {
  Entry {
    chapter: visible.comment.chapter,
    writer_id: visible.writer_id,
    writer: shown_names.of(db, club_id, visible.writer_id),
    is_new: unread.is_new(db, user, book_id, visible),
  }
}

fn summaries_of(chapter_count: Int, take entries: List<Entry>) -> List<ChapterSummary> {
  var by_chapter = Map<Int, List<Entry>>()
  for entry in take entries { by_chapter.get_or_insert(entry.chapter, []).push(entry) }

  var chapters = List<ChapterSummary>()
  for number in 0..=chapter_count {
    chapters.push(summary_of(number, by_chapter.swap_remove(number) else []))
  }

  for number in by_chapter.keys().sorted() { chapters.push(summary_of(number, by_chapter[number])) }

  chapters
}

fn summary_of(number: Int, entries: [Entry]) -> ChapterSummary {
  ChapterSummary {
    number,
    comment_count: entries.size,
    new_count: entries.count(entry => entry.is_new),
    writers: Map.of(entries, entry => (entry.writer_id, entry.writer)).values(),
  }
}
