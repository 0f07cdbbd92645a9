// The host's form for adding, moving and removing checkpoints.
import editing { Draft }
import icons { Icon }
import widgets/dialog
import ../../src/books { BookView }
import ../../src/schedules { Entry }
import ./layout { Field, FormButtons }

pub view ScheduleDialog(book: BookView, entries: List<Entry>, on.close) {
  var draft = Draft.of(entries)

  <dialog.Dialog aria-label="The book's schedule" on.close={on.close()}>
    <form
      edits={edit @draft}
      key={book.id}
      on.submit={
        await Server.schedules.save(book.id, form)
        on.close()
      }
    >
      <h2>"When is each part due?"</h2>
      <p class="muted">
        "Until a chapter is due, the line waits for everyone. You can always put one later, but bringing it forward takes 72 hours' notice. Times are in your own zone."
      </p>
      for i, entry in @draft {
        <div class="entry" role="group" aria-label="Checkpoint {i + 1}">
          <Field label="Chapter" inputmode="numeric" value={edit @draft[i].chapter} required/>
          <Field label="Due" type="datetime-local" value={edit @draft[i].due_at} required/>
          <button
            type="button"
            class="ghost icon"
            aria-label="Remove checkpoint {i + 1}"
            on.click={_ = @draft.remove(i)}
          >
            <Icon name={icons.x}/>
          </button>
        </div>
      }
      <div>
        <button type="button" on.click={@draft.add().id.set(Random.below(1 << 50))}>
          <Icon name={icons.plus}/>"Add a checkpoint"
        </button>
      </div>
      <FormButtons submit="Save" on.cancel={on.close()}/>
    </form>
  </dialog.Dialog>
}
