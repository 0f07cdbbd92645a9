// Where the line is and what it's waiting for, with the host's controls.
import calls { Seen }
import icons { Icon }
import locale
import widgets/dialog
import ../../src/books { BookView }
import ../../src/line { Move, Outlook }
import ../../src/passes { UsedPass }
import ./allowance { AllowanceRow }
import ./names { listed }
import ./pass_card { HoldNotice }
import ./times { TimeAgo }

pub view LineCard(book: BookView, outlook: Outlook, holding: List<UsedPass>) {
  <section class="card stack line-card">
    <hgroup>
      <h2 class="eyebrow">"The line"</h2>
      <p class="figure">{position(book)}</p>
      if book.line_moved_at is some(moved_at) {
        <p><small>"Moved " <TimeAgo at={moved_at}/></small></p>
      }
    </hgroup>
    if book.line == book.details.chapter_count {
      <p role="status">"Every chapter is open. Say whatever you like."</p>
    } else {
      if holding.is_empty() {
        <NextMove book={book} outlook={outlook}/>
      } else {
        <HoldNotice holding={holding}/>
      }
      if outlook.waiting_until is some(due_at) {
        <WaitNotice book={book} outlook={outlook} due_at={due_at}/>
      }
      <AllowanceRow book={book} is_waiting_for_date={outlook.waiting_until is not none}/>
    }
  </section>
}

view NextMove(book: BookView, outlook: Outlook) {
  if outlook.moves.last() is some(furthest) {
    <p role="status" class="success">"The club is ready for {chapters(book, furthest)}."</p>
    if book.is_host {
      <AdvanceControls book={book} moves={outlook.moves} furthest={furthest}/>
    } else {
      <p class="muted">"It's the host's move."</p>
    }
  } else if outlook.waiting_until is none {
    <p role="status">
      "Chapter {book.line + 1} can open once {outlook.readers_missing.with_noun("more reader has", "more readers have")} finished it."
    </p>
  }
}

view WaitNotice(book: BookView, outlook: Outlook, due_at: Moment) {
  live due = locale.date_time(due_at, :full)

  if outlook.moves.last() is some(furthest) {
    <p class="muted waiting">
      "Chapter {furthest.through + 1} waits until {@due}, unless everyone finishes it first."
    </p>
  } else {
    <p role="status" class="waiting">
      "The line is waiting until {@due}, unless everyone finishes chapter {book.line + 1} first."
      if outlook.readers_missing > 0 {
        " Even on that date, {outlook.readers_missing.with_noun("more reader", "more readers")} will need to have finished it."
      }
    </p>
  }
}

view AdvanceControls(book: BookView, moves: List<Move>, furthest: Move) {
  var chosen: Int? = none
  live move = moves.first_where(it => it.through == @chosen) else furthest

  action advance(agreed: Move) {
    skip if running

    detail = "{who_is_left(agreed)} The line can't be moved back."
    if await dialog.confirm(
      "Open {chapters(book, agreed)}?",
      detail: detail,
      accept: "Move the line",
    ) {
      // allow(unchecked-edit): This is the move that the question spelled out, whatever came since.
      await Server.line.advance(book.id, Seen.of(agreed))
    }
  }

  if moves.size > 1 {
    <select aria-label="How far to open" value={Int(@move.through)} on.change={@chosen = value}>
      for option in moves {
        <option value={option.through}>{summary(option)}</option>
      }
    </select>
  }
  <button class="primary" on.click={advance(@move)}>
    <Icon name={icons.lock_open}/>"Open {chapters(book, @move)}"
  </button>
}

pub fn position(book: BookView) -> Text {
  if book.line == 0 { return "Before chapter 1" }
  if book.line == book.details.chapter_count { return "At the end" }
  "After chapter {book.line}"
}

// Names the chapters that a move would open.
fn chapters(book: BookView, move: Move) -> Text {
  first = book.line + 1
  if move.through <= first { "chapter {move.through}" } else { "chapters {first}–{move.through}" }
}

fn who_is_left(move: Move) -> Text {
  who = if move.left_behind.is_empty() { "Nobody" } else { listed(move.left_behind) }
  "{who} will be left behind."
}

fn summary(move: Move) -> Text {
  if move.left_behind.is_empty() { return "Through chapter {move.through}" }
  "Through chapter {move.through}, leaving {move.left_behind.size} behind"
}
