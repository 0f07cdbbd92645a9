// The comments on one chapter.
import icons { Icon }
import router
import ../../share/direction { isolated }
import ../../src/bookmarks
import ../../src/books { BookView }
import ../../src/chapters
import ../../src/unread
import ./chapter_list { chapter_title }
import ./chapter_status { status_of }
import ./comment_forms { NewCommentForm }
import ./layout { Shell }
import ./posts { PostView, ThreadView }

view ChapterScreen(id: Text, chapter: Int) at "/books/{id}/chapters/{chapter}" in Shell {
  live book = await Server.books.one(id)
  live threads = await Server.chapters.conversation(id, chapter)
  live posts = @threads.flat_map(thread => thread.posts)
  live status = status_of(@book, chapter)

  // Someone who has been left behind may read an open chapter's comments, but not by accident.
  var is_revealed = false
  live is_veiled =
    chapter > @book.finished and not @is_revealed and @posts.any(post => not post.is_yours)

  live newest_unread = @posts.filter(post => post.is_new).map(post => post.id).max()

  task mark_read {
    run while not @is_veiled
    restart on @newest_unread

    if @newest_unread is some(comment_id) { await Server.unread.mark_read(id, comment_id) }
  }

  // A chapter past the end goes with its last comment.
  fn leave_if_gone(deleted_id: Str) {
    if @status is :past_the_end and @posts.all(post => post.id == deleted_id) {
      router.replace("/books/{id}")
    }
  }

  <title>"{chapter_title(chapter)} · {isolated(@book.details.title)}"</title>
  <main class="flow narrow">
    <Heading book={@book} chapter={chapter}/>
    match @status {
      :open => if @posts.is_empty() {
        <p class="empty">"Nobody has written anything here yet. You could start."</p>
      }
      :sealed => <Seal heading="Sealed.">
        "Only you can see what you write here until the line reaches this chapter. Then everyone's comments open at once."
      </Seal>
      :past_the_end => <Seal heading="Past the end.">
        "The book now ends at chapter {@book.details.chapter_count}, so what you wrote here stays sealed, and only you can see it. You can edit or delete it."
      </Seal>
    }
    if @is_veiled {
      <Veil book_id={id} chapter={chapter} on.lift={@is_revealed = true}/>
    } else {
      for thread in @threads {
        <ThreadView book_id={id} thread={thread} is_open={@status is :open}>
          view entry(post) {
            <PostView
              book={@book}
              post={post}
              is_open={@status is :open}
              on.delete={leave_if_gone(post.id)}
            />
          }
        </ThreadView>
      }
    }
    if @status is not :past_the_end {
      <NewCommentForm book_id={id} chapter={chapter} is_sealed={@status is :sealed}/>
    }
  </main>
}

view Heading(book: BookView, chapter: Int) {
  <div class="chapter-heading">
    <hgroup>
      <p class="eyebrow"><a href="/books/{book.id}">{isolated(book.details.title)}</a></p>
      <h1>{chapter_title(chapter)}</h1>
    </hgroup>
    if 0 <= chapter - 1 <= book.details.chapter_count {
      <a
        class="button icon"
        href="/books/{book.id}/chapters/{chapter - 1}"
        aria-label="Previous chapter"
      >
        <Icon name={icons.chevron_left}/>
      </a>
    }
    if chapter < book.details.chapter_count {
      <a
        class="button icon"
        href="/books/{book.id}/chapters/{chapter + 1}"
        aria-label="Next chapter"
      >
        <Icon name={icons.chevron_right}/>
      </a>
    }
  </div>
}

view Seal(heading: Str, children: view()) {
  <p class="seal">
    <Icon name={icons.lock}/>
    <span><b>"{heading} "</b>children()</span>
  </p>
}

view Veil(book_id: Text, chapter: Int, on.lift) {
  <div class="card empty">
    <Icon name={icons.eye_off}/>
    <h2>"Spoilers ahead"</h2>
    <p>"The club is talking about chapter {chapter}, and you haven't finished it yet."</p>
    <div class="row">
      <button on.click={await Server.bookmarks.finish(book_id, chapter)}>
        "I finished chapter {chapter}"
      </button>
      <button class="ghost" on.click={on.lift()}>"Show the comments anyway"</button>
    </div>
  </div>
}
