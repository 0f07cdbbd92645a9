// A thread of comments, and what can be done with each.
import calls
import icons { Icon }
import widgets/dialog
import widgets/menus
import widgets/relative_time { RelativeTime }
import ../../share/direction { isolated }
import ../../src/books { BookView }
import ../../src/chapters { Post, Thread }
import ../../src/comments
import ./comment_forms { CommentEditor, ReplyForm }
import ./names { Face, listed, Name }

// `entry` draws each of its posts.
pub view ThreadView(book_id: Text, thread: Thread, is_open: Bool, entry: view(Post)) {
  var is_replying = false

  first = thread.posts.first() else return

  <div class="card thread">
    if first.id != thread.id {
      <p class="muted">"The comment that began this has been deleted."</p>
    }
    for post in thread.posts {
      <div class.reply={post.id != thread.id}>entry(post)</div>
    }
    if @is_replying {
      <div class="reply">
        <ReplyForm book_id={book_id} to={first} on.close={@is_replying = false}/>
      </div>
    } else if is_open {
      <button
        class="ghost small"
        aria-label="Reply to {isolated(first.writer)}"
        on.click={@is_replying = true}
      >
        <Icon name={icons.reply}/>"Reply"
      </button>
    }
  </div>
}

// `on.delete` is called once the comment has been deleted from its menu.
pub view PostView(book: BookView, post: Post, is_open: Bool, on.delete) {
  var is_editing = false

  // A comment is marked as read as soon as it's shown, but keeps its badge until the reader leaves.
  var arrived_new = post.is_new

  <article class="post">
    <Face name={post.writer}/>
    <div class="byline">
      <Name name={post.writer} is_you={post.is_yours}/>
      <small>
        <RelativeTime at={post.written_at} is_past={true}/>
        if post.is_edited { " · edited" }
      </small>
      if @arrived_new { <span class="badge primary">"New"</span> }
    </div>
    <div class="actions">
      if is_open { <HeartButton book_id={book.id} post={post}/> }
      if post.is_yours or book.is_host {
        <PostMenu
          book_id={book.id}
          post={post}
          on.rewrite={@is_editing = true}
          on.delete={await on.delete()}
        />
      }
    </div>
    <div class="body">
      if @is_editing {
        <CommentEditor book_id={book.id} post={post} on.close={@is_editing = false}/>
      } else {
        <p class="words" dir="auto">{post.text}</p>
      }
    </div>
  </article>
}

view HeartButton(book_id: Text, post: Post) {
  <button
    class="ghost small heart"
    aria-label="Heart for {isolated(post.writer)}'s comment"
    aria-pressed={post.has_your_heart}
    data-tip={if not post.hearts_from.is_empty() { listed(post.hearts_from) }}
    on.click={await Server.comments.set_heart(book_id, post.id, not post.has_your_heart)}
  >
    <Icon name={icons.heart}/>
    if not post.hearts_from.is_empty() { <span>"{post.hearts_from.size}"</span> }
  </button>
}

view PostMenu(book_id: Text, post: Post, on.rewrite, on.delete) {
  live decision = calls.deciding_on(post.text)

  fn delete() {
    if await dialog.confirm("Delete this comment?", accept: "Delete it", is_destructive: true) {
      await Server.comments.delete(book_id, post.id, @decision.seen)
      await on.delete()
    }
  }

  <menus.Menu aria-label="Options for {isolated(post.writer)}'s comment" class="ghost icon small">
    view label() { <Icon name={icons.ellipsis}/> }
    if post.is_yours {
      <menus.MenuItem on.click={on.rewrite()}>"Edit"</menus.MenuItem>
    }
    <menus.MenuItem on.click={await delete()}>"Delete"</menus.MenuItem>
  </menus.Menu>
}
