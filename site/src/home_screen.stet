// The first screen lists the clubs that someone is in.
import icons { Icon }
import router
import widgets/dialog
import ../../share/direction { isolated }
import ../../src/clubs { ClubView }
import ./book_tile { BookTile }
import ./layout { Field, FormButtons, Shell }
import ./names { Faces }

view HomeScreen() at "/" in Shell {
  live my_clubs = await Server.clubs.mine()
  var is_starting = false

  <title>"Your clubs"</title>
  <main class="flow">
    <header>
      <h1>"Your clubs"</h1>
      <button class.primary={@my_clubs.is_empty()} on.click={@is_starting = true}>
        <Icon name={icons.plus}/>"Start a club"
      </button>
    </header>
    if @my_clubs.is_empty() {
      <div class="empty">
        <Icon name={icons.library_big}/>
        <h2>"You aren't in a club yet"</h2>
        <p>"Start one and invite your friends, or ask a host for their invitation link."</p>
      </div>
    }
    <div class="club-cards">
      for club in @my_clubs { <Card club={club}/> }
    </div>
    if @is_starting { <StartClubDialog on.close={@is_starting = false}/> }
  </main>
}

view Card(club: ClubView) {
  <article class="card stack club-card">
    <header class="row">
      <h2><a href="/clubs/{club.id}">{isolated(club.name)}</a></h2>
      <Faces names={club.members.map(member => member.name)}/>
    </header>
    if club.books.first() is some(book) {
      <BookTile book={book}/>
    } else {
      <p class="muted">"No book has been chosen yet."</p>
    }
  </article>
}

view StartClubDialog(on.close) {
  <dialog.Dialog aria-label="A new club" on.close={on.close()}>
    <form
      on.submit={
        id = await Server.clubs.start(form)
        router.push("/clubs/{id}")
      }
    >
      <h2>"A new club"</h2>
      <p class="muted">"You'll be its host, who chooses the books and moves the line."</p>
      <Field label="Club name" name="name" required autocomplete="off" autofocus/>
      <FormButtons submit="Start the club" on.cancel={on.close()}/>
    </form>
  </dialog.Dialog>
}
