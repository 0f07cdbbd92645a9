// What can be done to a club as a whole.
import editing { Draft }
import icons { Icon }
import router
import widgets/dialog
import widgets/menus
import ../../share/direction { isolated }
import ../../src/clubs { ClubView }
import ../../src/membership
import ./layout { Field, FormButtons }

pub view ClubMenu(club: ClubView) {
  var is_renaming = false

  <menus.Menu aria-label="Club menu" class="ghost icon">
    view label() { <Icon name={icons.ellipsis}/> }
    if club.is_host {
      <menus.MenuItem on.click={@is_renaming = true}>"Rename the club"</menus.MenuItem>
      if club.books.is_empty() {
        <menus.MenuItem on.click={delete(club)}>"Delete the club"</menus.MenuItem>
      }
    } else {
      <menus.MenuItem on.click={leave(club)}>"Leave the club"</menus.MenuItem>
    }
  </menus.Menu>
  if @is_renaming {
    <RenameDialog club={club} on.close={@is_renaming = false}/>
  }
}

// These actions are outside the view, which goes as soon as its club is no longer theirs.
action leave(club: ClubView) {
  skip if running

  detail = "Your comments stay, and your sealed ones will open with their chapters."
  if await dialog.confirm(
    "Leave {isolated(club.name)}?",
    detail: detail,
    accept: "Leave",
    is_destructive: true,
  ) {
    await Server.membership.leave(club.id)
    router.replace("/")
  }
}

action delete(club: ClubView) {
  skip if running

  if await dialog.confirm("Delete {isolated(club.name)}?", accept: "Delete", is_destructive: true) {
    await Server.clubs.delete(club.id)
    router.replace("/")
  }
}

view RenameDialog(club: ClubView, on.close) {
  var draft = Draft.of(club.name)

  <dialog.Dialog aria-label="The club's name" on.close={on.close()}>
    <form
      edits={edit @draft}
      key={club.id}
      on.submit={
        await Server.clubs.rename(club.id, form)
        on.close()
      }
    >
      <h2>"Rename the club"</h2>
      <Field label="Club name" value={edit @draft} required autofocus/>
      <FormButtons submit="Save" on.cancel={on.close()}/>
    </form>
  </dialog.Dialog>
}
