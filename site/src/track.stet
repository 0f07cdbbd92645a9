// The book drawn from left to right, with a lane for each reader.
import icons { Icon }
import ../../src/bookmarks { Reader }
import ../../src/books { BookView }
import ../../src/passes { UsedPass }
import ../../src/schedules { CheckpointView }
import ./names { Face, Name }
import ./times { TimeAgo }

pub view Track(
  book: BookView,
  readers: List<Reader>,
  holding: List<UsedPass>,
  checkpoints: List<CheckpointView>,
) {
  <section class="stack">
    <h2>"Where everyone is"</h2>
    <div class="track" class.scheduled={not checkpoints.is_empty()}>
      <SealedZone book={book}/>
      <Marks book={book} checkpoints={checkpoints}/>
      <ol>
        for reader in readers {
          <Lane
            book={book}
            reader={reader}
            is_holding={holding.any(pass => pass.reader_id == reader.id)}
          />
        }
      </ol>
    </div>
  </section>
}

// The line, and the shading over the chapters beyond it. The line's card says the same in words.
view SealedZone(book: BookView) {
  live open = percent(book, book.line)

  <div class="zones" aria-hidden="true">
    <div class="sealed" style.width="{100.0 - @open}%">
      <span class="ribbon">"{book.line}"</span>
      if @open <= 60.0 { <small><Icon name={icons.lock}/>"Sealed"</small> }
    </div>
  </div>
}

// The schedule says the same in words. Only the next checkpoint is labeled, since 60 wouldn't fit.
view Marks(book: BookView, checkpoints: List<CheckpointView>) {
  <div class="zones" aria-hidden="true">
    for i, checkpoint in checkpoints key checkpoint.entry.id {
      <div
        class="mark"
        class.next={i == 0}
        class.due={checkpoint.is_due}
        style.width="{percent(book, checkpoint.entry.chapter)}%"
      >
        if i == 0 {
          <span class="flag"><Icon name={icons.flag}/>"{checkpoint.entry.chapter}"</span>
        }
      </div>
    }
  </div>
}

view Lane(book: BookView, reader: Reader, is_holding: Bool) {
  <li
    class="lane"
    class.holding={is_holding}
    class.yours={reader.is_you}
    class.behind={reader.finished < book.line}
  >
    <div class="who">
      <Face name={reader.name} class="wide-only"/>
      <div>
        <Name name={reader.name} is_you={reader.is_you}/>
        <small>
          if is_holding {
            "using a pass"
          } else if reader.moved_at is some(moved_at) {
            "bookmark moved " <TimeAgo at={moved_at}/>
          } else {
            "not started"
          }
        </small>
      </div>
    </div>
    <div class="pages">
      <div class="read" style.width="{percent(book, reader.finished)}%"></div>
    </div>
    <span class="sr-only">"Chapters finished:"</span>
    <span class="number">"{reader.finished}"</span>
  </li>
}

// How far through the book a chapter ends.
pub fn percent(book: BookView, chapter: Int) -> F64 {
  min(100.0, 100.0 * F64(chapter) / F64(book.details.chapter_count))
}
