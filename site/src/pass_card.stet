// A reader's own pass, and the notice that everyone sees while one holds the line.
import calls { Seen }
import icons { Icon }
import locale
import widgets/dialog
import ../../src/books { BookView }
import ../../src/passes { Passes, Prospect, UsedPass }
import ./names { listed }

pub view PassCard(book: BookView, passes: Passes) {
  action use_pass(seen_line: Int, prospect: Prospect) {
    skip if running

    var detail: Text =
      "Chapter {seen_line + 1} and the rest will stay sealed for three days. {ending(prospect)} "
    if warning(prospect) is some(text) { detail.add("{text} ") }
    detail.add("This is your only pass for the book, and you can't take it back.")
    if await dialog.confirm("Use your pass?", detail: detail, accept: "Hold the line") {
      // allow(unchecked-edit): This is where the question said the line was, whatever came since.
      await Server.passes.use(book.id, Seen.of(seen_line))
    }
  }

  if passes.used.first_where(pass => pass.is_yours) is some(pass) {
    <Ticket status={if pass.is_holding { "Holding the line" } else { "Used" }}>
      <p class="muted">
        if pass.is_holding {
          "The club is waiting while you catch up."
        } else {
          "You'll get another with the next book."
        }
      </p>
    </Ticket>
  } else if passes.may_use {
    <Ticket status="Not used yet">
      <p class="muted">
        "Falling behind? Once in each book, you can hold the line for three days while you catch up."
      </p>
      <p>{ending(passes.prospect)}</p>
      if warning(passes.prospect) is some(text) { <p class="alert warning">{text}</p> }
      <button on.click={use_pass(book.line, passes.prospect)}>
        <Icon name={icons.ticket}/>"Use my pass"
      </button>
    </Ticket>
  }
}

fn ending(prospect: Prospect) -> Text {
  "If you use your pass now, it will end on {locale.date_time(prospect.ends_at, :full)}."
}

fn warning(prospect: Prospect) -> Text? {
  checkpoint = try prospect.ends_before
  due = locale.date_time(checkpoint.due_at, :full)
  "That's before chapter {checkpoint.chapter} is due, on {due}, so you may want to keep it."
}

view Ticket(status: Str, children: view()) {
  <section class="card stack ticket">
    <hgroup>
      <h2 class="eyebrow">"Your pass"</h2>
      <p class="figure">{status}</p>
    </hgroup>
    children()
  </section>
}

pub view HoldNotice(holding: List<UsedPass>) {
  last = holding.last() else return

  <p role="status" class="alert warning">
    "Held for {listed(holding.map(pass => pass.name))} until {locale.date_time(last.ends_at, :full)}."
  </p>
}
