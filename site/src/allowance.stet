// How many stragglers the line may leave behind. Everyone sees it, and the host can change it.
import editing { Draft }
import widgets/dialog
import ../../src/books { BookView }
import ../../src/line
import ./layout { Field, FormButtons }

pub view AllowanceRow(book: BookView, is_waiting_for_date: Bool) {
  live stragglers = book.stragglers_allowed.with_noun("reader", "readers")
  var is_changing = false

  <div class="row allowance">
    <small>
      match book.stragglers_allowed {
        0 => "It waits for everyone."
        _ if is_waiting_for_date => "Once a chapter is due, it may leave {@stragglers} behind."
        else => "It may leave {@stragglers} behind."
      }
    </small>
    if book.is_host {
      <button class="link end" on.click={@is_changing = true}>"Change"</button>
    }
    if @is_changing {
      <AllowanceDialog book={book} on.close={@is_changing = false}/>
    }
  </div>
}

view AllowanceDialog(book: BookView, on.close) {
  var draft = Draft.of(book.stragglers_allowed)

  <dialog.Dialog aria-label="Stragglers" on.close={on.close()}>
    <form
      edits={edit @draft}
      key={book.id}
      on.submit={
        await Server.line.allow_stragglers(book.id, form)
        on.close()
      }
    >
      <h2>"How many may the line leave behind?"</h2>
      <p class="muted">
        "You can open a chapter while this many readers haven't finished it, unless it has a date that's still to come. Each of them has a pass, in case they want the club to wait."
      </p>
      <Field
        label="Stragglers allowed"
        type="number"
        min="0"
        value={edit @draft}
        required
        autofocus
      />
      <FormButtons submit="Save" on.cancel={on.close()}/>
    </form>
  </dialog.Dialog>
}
