// The link that a host sends to new readers.
import browser
import icons { Icon }
import widgets/dialog
import widgets/toasts
import ../../src/invitations

pub view InvitationLink(club_id: Text, code: Text) {
  var origin = ""
  live link: Text = "{@origin}/join/{code}"

  // The server draws this view too, and only the browser knows the site's address.
  task read_origin { @origin = window.origin }

  fn copy_link() {
    if await Clipboard.write(@link) {
      toasts.show("The link has been copied.", kind: :success)
    } else {
      toasts.show("That didn't work. Select the link and copy it yourself.", kind: :warning)
    }
  }

  fn replace_link() {
    detail = "The old link will stop working. Everyone who has joined stays in the club."
    if await dialog.confirm("Replace the link?", detail: detail, accept: "Replace it") {
      await Server.invitations.replace_link(club_id)
    }
  }

  <section class="card stack">
    <h2>"Invite readers"</h2>
    <p class="muted">"Anyone who has this link can join."</p>
    <input aria-label="Invitation link" readonly value={@link}/>
    <div class="row">
      <button on.click={await copy_link()}>
        <Icon name={icons.link}/>"Copy link"
      </button>
      <button class="ghost" on.click={await replace_link()}>"Replace link"</button>
    </div>
  </section>
}
