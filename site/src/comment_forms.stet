// The forms in which people write.
import editing { Draft }
import icons { Icon }
import ../../src/chapters { Post }
import ../../src/comments
import ./layout { FormButtons }

pub view NewCommentForm(book_id: Text, chapter: Int, is_sealed: Bool) {
  <form
    class="writing"
    key="{book_id}/{chapter}"
    on.submit={
      _ = await Server.comments.write(book_id, chapter, form)
      form.reset()
    }
  >
    <div>
      <textarea
        name="text"
        aria-label="Your comment"
        placeholder={prompt(chapter)}
        required
      ></textarea>
    </div>
    <div class="row">
      <button class="primary">
        if is_sealed { <Icon name={icons.lock}/>"Seal it" } else { "Post" }
      </button>
      <small>
        if chapter == 0 {
          "No spoilers here, please."
        } else {
          "Leave out anything that happens after chapter {chapter}."
        }
      </small>
    </div>
  </form>
}

fn prompt(chapter: Int) -> Text {
  if chapter == 0 { "Say hello, or what you're hoping for." } else { "What did you make of it?" }
}

pub view ReplyForm(book_id: Text, to: Post, on.close) {
  <form
    class="writing"
    on.submit={
      await Server.comments.reply(book_id, to.id, form)
      on.close()
    }
  >
    <div><textarea name="text" aria-label="Your reply" required autofocus></textarea></div>
    <FormButtons submit="Post reply" on.cancel={on.close()}/>
  </form>
}

pub view CommentEditor(book_id: Text, post: Post, on.close) {
  var draft = Draft.of(post.text)

  <form
    class="writing"
    edits={edit @draft}
    key={post.id}
    on.submit={
      await Server.comments.rewrite(book_id, post.id, form)
      on.close()
    }
  >
    <div>
      <textarea aria-label="Edit your comment" value={edit @draft} required autofocus></textarea>
    </div>
    <FormButtons submit="Save" on.cancel={on.close()}/>
  </form>
}
