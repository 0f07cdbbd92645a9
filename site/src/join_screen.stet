// Where an invitation link leads. A visitor signs in first, and then comes back here.
import icons { Icon }
import router
import ../../share/direction { isolated }
import ../../src/invitations
import ./layout { Shell }

view JoinScreen(code: Text) at "/join/{code}" in Shell {
  live invitation = await Server.invitations.preview(code)

  <title>"Join {isolated(@invitation.club_name)}"</title>
  <main class="flow narrow">
    <div class="card stack announcement">
      <Icon name={icons.mail_open}/>
      <p class="eyebrow">"You're invited to read with"</p>
      <h1>{isolated(@invitation.club_name)}</h1>
      <p class="muted">
        "Hosted by {isolated(@invitation.host_name)} · {@invitation.reader_count.with_noun("reader", "readers")}"
      </p>
      <button
        class="primary"
        on.click={
          id = await Server.invitations.accept(code)
          router.replace("/clubs/{id}")
        }
      >
        "Join the club"
      </button>
    </div>
  </main>
}
