// What a reader sees of the talk about a book.
import server/backend { User }
import ./access { VisibleComment }
import ./account
import ./books
import ./records { CommentText }
import ./state { State }
import ./unread

pub data Post {
  key id: Text,
  writer: Text,
  is_yours: Bool,
  text: CommentText,
  written_at: Moment,
  is_edited: Bool,
  is_new: Bool,
  hearts_from: List<Text>,
  has_your_heart: Bool,
}

// A comment and its replies, the oldest first. `id` is that comment's, even if it has been deleted.
pub data Thread { key id: Text, posts: List<Post> = [] }

export query conversation(user: User, db: State, book_id: Text, chapter: Int) -> List<Thread> {
  books.check_has_chapter(access.book(db, user, book_id), chapter)
  var threads = Map<Text, Thread>()
  for visible in access.visible_comments(db, user, book_id) {
    if visible.comment.chapter != chapter { continue }
    id = visible.comment.thread_id else visible.id
    threads.get_or_insert(id, Thread { id }).posts.push(post_of(db, user, book_id, visible))
  }

  threads.values().sorted_by(thread => thread.id[..])
}

fn post_of(db: State, user: User, book_id: Str, visible: VisibleComment) -> Post {
  VisibleComment { id, writer_id, comment } = visible
  Post {
    id,
    writer: account.name_of(db, writer_id),
    is_yours: writer_id == user.id,
    text: comment.text,
    written_at: comment.written_at,
    is_edited: comment.is_edited,
    is_new: unread.is_new(db, user, book_id, visible),
    hearts_from: db.hearts.keys_in(:under(id))
      .map(((_, giver_id)) => account.name_of(db, giver_id)),
    has_your_heart: db.hearts.has((id, user.id)),
  }
}

// This counts only what the user can see, so beyond the line it's just their own comments.
pub data ChapterSummary { key number: Int, comment_count: Int, new_count: Int, writers: List<Text> }

// `chapters` begins with chapter 0, and `sealed_count` includes the user's own.
pub data Contents { chapters: List<ChapterSummary>, sealed_count: Int }

export query contents(user: User, db: State, book_id: Text) -> Contents {
  book = access.book(db, user, book_id)
  var by_chapter = Map<Int, List<VisibleComment>>()
  for visible in access.visible_comments(db, user, book_id) {
    by_chapter.get_or_insert(visible.comment.chapter, []).push(visible)
  }

  var chapters = List<ChapterSummary>()
  for number in 0..=book.details.chapter_count {
    chapters.push(summary_of(db, user, book_id, number, by_chapter.swap_remove(number) else []))
  }

  Contents { chapters, sealed_count: access.sealed_count(db, user, book_id) }
}

fn summary_of(
  db: State,
  user: User,
  book_id: Str,
  number: Int,
  comments: [VisibleComment],
) -> ChapterSummary {
  var writers = List<Text>()
  for id in Set.of(comments.map(it => it.writer_id)) { writers.push(account.name_of(db, id)) }
  new_count = comments.count(visible => unread.is_new(db, user, book_id, visible))
  ChapterSummary { number, comment_count: comments.size, new_count, writers }
}
