// Where a reader records how far they've got.
import icons { Icon }
import widgets/dialog
import ../../src/bookmarks
import ../../src/books { BookView }
import ../../src/schedules { CheckpointView }
import ./layout { FormButtons }
import ./schedule { ChaptersLeft }

pub view BookmarkCard(book: BookView, next_checkpoint: CheckpointView?) {
  live next = book.finished + 1
  var is_moving = false

  <section class="card stack bookmark">
    <hgroup>
      <h2 class="eyebrow">"Your bookmark"</h2>
      <p class="figure">{progress(book)}</p>
    </hgroup>
    if next_checkpoint is some(checkpoint) { <ChaptersLeft book={book} next={checkpoint}/> }
    <div class="row">
      if @next <= book.details.chapter_count {
        <button class="primary" on.click={await Server.bookmarks.finish(book.id, @next)}>
          <Icon name={icons.check}/>"I finished chapter {@next}"
        </button>
      }
      <button aria-label="Move bookmark" on.click={@is_moving = true}>"Move"</button>
    </div>
    if book.finished > 0 {
      <a href="/books/{book.id}/chapters/{book.finished}">"Write about chapter {book.finished}"</a>
    }
    if @is_moving { <MoveDialog book={book} on.close={@is_moving = false}/> }
  </section>
}

pub fn progress(book: BookView) -> Text {
  if book.finished == 0 { return "Not started" }
  if book.finished >= book.details.chapter_count { return "Finished" }
  "Finished chapter {book.finished} of {book.details.chapter_count}"
}

view MoveDialog(book: BookView, on.close) {
  <dialog.Dialog aria-label="Your place in the book" on.close={on.close()}>
    // allow(unchecked-edit): Nobody else moves this bookmark, and its reader says where it belongs.
    <form
      on.submit={
        await Server.bookmarks.place(book.id, form)
        on.close()
      }
    >
      <h2>"Move your bookmark"</h2>
      <label>
        "The last chapter you finished"
        <select name="chapter" value={book.finished}>
          <option value="0">"None yet"</option>
          for chapter in 1..=book.details.chapter_count {
            <option value={chapter}>"Chapter {chapter}"</option>
          }
        </select>
      </label>
      <FormButtons submit="Save" on.cancel={on.close()}/>
    </form>
  </dialog.Dialog>
}
