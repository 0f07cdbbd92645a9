// Who is in a club, and the link that brings more.
import avatar { Avatar }
import browser
import icons { Icon }
import locale
import widgets/dialog
import widgets/toasts
import ../../src/clubs { ClubView, Member }
import ../../src/invitations
import ./names

pub view MemberList(club: ClubView) {
  <section class="card stack">
    <h2>{club.members.size.with_noun("reader", "readers")}</h2>
    <ul class="list members">
      for member in club.members { <MemberRow member={member}/> }
    </ul>
  </section>
}

view MemberRow(member: Member) {
  <li>
    <Avatar name={member.name}/>
    <div>
      <b>{names.with_you(member.name, member.is_you)}</b>
      <small>"Joined {locale.moment_date(member.joined_at)}"</small>
    </div>
    if member.is_host { <span class="badge primary">"Host"</span> }
  </li>
}

pub view InvitationLink(club_id: Text, code: Text) {
  var origin = ""
  live link: Text = "{@origin}/join/{code}"

  // The server draws this view too, and only the browser knows the site's address.
  task read_origin { @origin = window.location.origin }

  fn copy_link() {
    if await Clipboard.write(@link) {
      toasts.show("The link has been copied.", kind: :success)
    } else {
      toasts.show("That didn't work. Select the link and copy it yourself.", kind: :warning)
    }
  }

  fn replace_link() {
    detail = "The old link will stop working. Everyone who has joined stays in the club."
    if await dialog.confirm("Replace the link?", detail: detail, accept: "Replace it") {
      await Server.invitations.replace_link(club_id)
    }
  }

  <section class="card stack">
    <h2>"Invite readers"</h2>
    <p class="muted">"Anyone who has this link can join."</p>
    <input aria-label="Invitation link" readonly value={@link}/>
    <div class="row">
      <button on.click={await copy_link()}>
        <Icon name={icons.link}/>"Copy link"
      </button>
      <button class="ghost" on.click={await replace_link()}>"Replace link"</button>
    </div>
  </section>
}
