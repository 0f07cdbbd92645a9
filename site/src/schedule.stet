// A book's checkpoints, as the whole club sees them.
import icons { Icon }
import locale
import ../../src/books { BookView }
import ../../src/schedules { CheckpointView }
import ./schedule_form { ScheduleDialog }

// The rest are folded away, so that a long schedule doesn't bury the conversation.
const shown_at_first = 5

pub view ScheduleList(book: BookView, checkpoints: List<CheckpointView>) {
  var is_editing = false
  live may_edit = book.is_host and book.line < book.details.chapter_count
  live fold = min(shown_at_first, checkpoints.size)

  if checkpoints.is_empty() and not @may_edit { return }

  <section class="stack schedule">
    <div class="row">
      <h2>"Schedule"</h2>
      if @may_edit {
        <button class="end" on.click={@is_editing = true}>
          <Icon name={icons.calendar_days}/>
          if checkpoints.is_empty() { "Set dates" } else { "Change dates" }
        </button>
      }
    </div>
    if checkpoints.is_empty() {
      <p class="muted">
        "There are no dates. Set some, and readers who are behind will be reminded."
      </p>
    } else {
      <Rows checkpoints={checkpoints[..@fold]}/>
    }
    if checkpoints.size > @fold {
      <details>
        <summary>
          {(checkpoints.size - @fold).with_noun("later checkpoint", "later checkpoints")}
        </summary>
        <Rows checkpoints={checkpoints[@fold..]}/>
      </details>
    }
    if @is_editing {
      <ScheduleDialog
        book={book}
        entries={checkpoints.map(checkpoint => checkpoint.entry)}
        on.close={@is_editing = false}
      />
    }
  </section>
}

view Rows(checkpoints: List<CheckpointView>) {
  <ol class="list">
    for checkpoint in checkpoints key checkpoint.entry.id {
      <li>
        <div>
          <b>"Through chapter {checkpoint.entry.chapter}"</b>
          <small>{due_text(checkpoint)}</small>
        </div>
        if checkpoint.is_due { <span class="badge warning">"Due"</span> }
      </li>
    }
  </ol>
}

// How far the user still has to read.
pub view ChaptersLeft(book: BookView, next: CheckpointView) {
  live left = next.entry.chapter - book.finished

  <p class="next-checkpoint" class.warning={next.is_due and @left > 0}>
    <Icon name={icons.flag}/>
    <span>
      if @left > 0 {
        "{@left.with_noun("chapter", "chapters")} left to the next checkpoint, chapter {next.entry.chapter}"
      } else {
        "You've reached the next checkpoint, chapter {next.entry.chapter}"
      }
      <small>{due_text(next)}</small>
    </span>
  </p>
}

fn due_text(checkpoint: CheckpointView) -> Text {
  time = locale.date_time(checkpoint.entry.due_at, :full)
  if checkpoint.is_due { "Fell due on {time}" } else { "Due on {time}" }
}
