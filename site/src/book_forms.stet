// The host's forms for adding a book and correcting one.
import editing { Draft }
import router
import widgets/dialog
import ../../src/books { BookDetails, BookView, Cloth }
import ./layout { Field, FormButtons }

pub view AddBookDialog(club_id: Text, on.close) {
  var draft = Draft<BookDetails>.blank()

  <dialog.Dialog aria-label="The next book" on.close={on.close()}>
    <form
      edits={edit @draft}
      key={club_id}
      on.submit={
        id = await Server.books.add(club_id, form)
        router.push("/books/{id}")
      }
    >
      <h2>"What will you read?"</h2>
      <BookFields details={edit @draft}/>
      <FormButtons submit="Start reading" on.cancel={on.close()}/>
    </form>
  </dialog.Dialog>
}

pub view EditBookDialog(book: BookView, on.close) {
  var draft = Draft.of(book.details)

  <dialog.Dialog aria-label="The book's details" on.close={on.close()}>
    <form
      edits={edit @draft}
      key={book.id}
      on.submit={
        await Server.books.correct(book.id, form)
        on.close()
      }
    >
      <h2>"Edit the book"</h2>
      <BookFields details={edit @draft}/>
      <FormButtons submit="Save" on.cancel={on.close()}/>
    </form>
  </dialog.Dialog>
}

view BookFields(edit details: Draft<BookDetails>) {
  <Field label="Title" value={edit @details.title} required autofocus/>
  <Field label="Author" value={edit @details.author}/>
  <Field label="Chapters" inputmode="numeric" value={edit @details.chapter_count} required/>
  <fieldset>
    <legend>"Cover"</legend>
    <div class="row">
      for cloth in Cloth.all {
        <input
          type="radio"
          class="swatch cloth-{cloth.name}"
          name="cloth"
          aria-label={cloth.name}
          value={cloth}
          checked={edit @details.cloth}
        />
      }
    </div>
  </fieldset>
}
