// A club's own screen.
import icons { Icon }
import ../../share/direction { isolated }
import ../../src/activity
import ../../src/clubs { ClubView }
import ../../src/line_mail
import ../../src/schedules { CheckpointView, NextCheckpoint }
import ../../src/takeovers
import ./book_forms { AddBookDialog }
import ./book_tile { BookTile }
import ./club_menu { ClubMenu }
import ./invitation_link { InvitationLink }
import ./layout { Shell }
import ./member_list { MemberList }
import ./takeover_requests { AskToTakeOver, TakeoverRequests }

view ClubScreen(id: Text) at "/clubs/{id}" in Shell {
  live club = await Server.clubs.one(id)
  live activities = await Server.activity.for_club(id)
  live requests = await Server.takeovers.for_club(id)
  live upcoming = await Server.schedules.next_in_club(id)

  <title>{isolated(@club.name)}</title>
  <main class="flow">
    <header>
      <hgroup>
        <p class="eyebrow"><a href="/">"Your clubs"</a></p>
        <h1>{isolated(@club.name)}</h1>
      </hgroup>
      <ClubMenu club={@club}/>
    </header>
    <TakeoverRequests club={@club} requests={@requests}/>
    <div class="with-side">
      <Books club={@club} upcoming={@upcoming}/>
      <aside class="stack">
        <MemberList club={@club} activities={@activities}/>
        if @club.invitation_code is some(code) { <InvitationLink club_id={id} code={code}/> }
        <MailSwitch club={@club}/>
        if not @club.is_host and not @requests.any(request => request.is_yours) {
          <AskToTakeOver club_id={id}/>
        }
      </aside>
    </div>
  </main>
}

view Books(club: ClubView, upcoming: List<NextCheckpoint>) {
  var is_adding = false

  <div class="stack">
    <div class="row">
      <h2>"Now reading"</h2>
      if club.is_host {
        <button class="end" class.primary={club.books.is_empty()} on.click={@is_adding = true}>
          <Icon name={icons.plus}/>"Add a book"
        </button>
      }
    </div>
    if club.books.first() is some(book) {
      <div class="card now-reading">
        <BookTile book={book} next_checkpoint={next_for(upcoming, book.id)}/>
      </div>
    } else {
      <div class="empty">
        <Icon name={icons.book_open}/>
        <p>
          if club.is_host {
            "Add the club's first book, and send your friends the invitation link."
          } else {
            "The host hasn't chosen a book yet."
          }
        </p>
      </div>
    }
    if club.books.size > 1 {
      <h2 class="shelf-heading">"On the shelf"</h2>
      <div class="shelf">
        for book in club.books[1..] {
          <BookTile book={book} next_checkpoint={next_for(upcoming, book.id)}/>
        }
      </div>
    }
    if @is_adding {
      <AddBookDialog club_id={club.id} on.close={@is_adding = false}/>
    }
  </div>
}

fn next_for(upcoming: [NextCheckpoint], book_id: Str) -> CheckpointView? {
  upcoming.first_where(next => next.book_id == book_id)?.checkpoint
}

view MailSwitch(club: ClubView) {
  live is_wanted = Server.line_mail.set_wanted.pending_for(club.id)?.is_wanted else club.wants_mail

  <label>
    <input
      type="checkbox"
      role="switch"
      checked={@is_wanted}
      on.change={Server.line_mail.set_wanted(club.id, checked)}
    />
    "Email me about checkpoints and when the line moves"
  </label>
}
