// A book's screen, where its readers spend most of their time.
import icons { Icon }
import ../../share/direction { isolated }
import ../../src/bookmarks
import ../../src/books { BookView }
import ../../src/chapters
import ../../src/line
import ../../src/passes
import ../../src/schedules
import ./book_forms { EditBookDialog }
import ./book_tile { byline, Cover }
import ./bookmark_card { BookmarkCard }
import ./chapter_list { ChapterList }
import ./layout { Shell }
import ./line_card { LineCard }
import ./pass_card { PassCard }
import ./schedule { ScheduleList }
import ./track { Track }

view BookScreen(id: Text) at "/books/{id}" in Shell {
  live book = await Server.books.one(id)
  live readers = await Server.bookmarks.everyone(id)
  live outlook = await Server.line.outlook(id)
  live passes = await Server.passes.for_book(id)
  live checkpoints = await Server.schedules.for_book(id)
  live contents = await Server.chapters.contents(id)
  live holding = @passes.used.filter(pass => pass.is_holding)

  <title>{isolated(@book.details.title)}</title>
  <main class="flow">
    <Heading book={@book}/>
    <div class="with-side">
      <aside class="stack">
        <BookmarkCard book={@book} next_checkpoint={@checkpoints.first()}/>
        <LineCard book={@book} outlook={@outlook} holding={@holding}/>
        <PassCard book={@book} passes={@passes}/>
      </aside>
      <div class="stack sections">
        <Track book={@book} readers={@readers} holding={@holding} checkpoints={@checkpoints}/>
        <ScheduleList book={@book} checkpoints={@checkpoints}/>
        <ChapterList book={@book} contents={@contents}/>
      </div>
    </div>
  </main>
}

view Heading(book: BookView) {
  var is_editing = false

  <div class="book-heading">
    <Cover details={book.details}/>
    <hgroup>
      <p class="eyebrow"><a href="/clubs/{book.club_id}">{isolated(book.club_name)}</a></p>
      <h1>{isolated(book.details.title)}</h1>
      <p>{byline(book.details)}</p>
    </hgroup>
    if book.is_host {
      <button class="ghost" aria-label="Edit book" on.click={@is_editing = true}>
        <Icon name={icons.pencil}/><span class="wide-only">"Edit"</span>
      </button>
    }
    if @is_editing {
      <EditBookDialog book={book} on.close={@is_editing = false}/>
    }
  </div>
}
