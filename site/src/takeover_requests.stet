// Asking to take over from the host, and the requests that the whole club sees.
import locale
import widgets/dialog
import ../../share/direction { isolated }
import ../../src/clubs { ClubView }
import ../../src/takeovers { Request }
import ./names { Name }

pub view TakeoverRequests(club: ClubView, requests: List<Request>) {
  if requests.is_empty() { return }

  <section class="card stack">
    <h2>"Asking to take over as host"</h2>
    <ul class="list takeovers">
      for request in requests { <RequestRow club={club} request={request}/> }
    </ul>
  </section>
}

view RequestRow(club: ClubView, request: Request) {
  fn take_over() {
    detail = "You'll choose the books and move the line, and the host will be an ordinary reader."
    if await dialog.confirm(
      "Take over {isolated(club.name)}?",
      detail: detail,
      accept: "Become the host",
    ) {
      await Server.takeovers.take_over(club.id)
    }
  }

  <li>
    <div>
      <Name name={request.name} is_you={request.is_yours}/>
      <small>
        if request.is_due { "Fell due on " } else { "Falls due on " }
        "{locale.date_time(request.due_at, :full)}"
      </small>
    </div>
    if club.is_host {
      <button
        aria-label="Decline {isolated(request.name)}'s request"
        on.click={await Server.takeovers.decline(club.id, request.reader_id)}
      >
        "Decline"
      </button>
    } else if request.is_yours and request.is_due {
      <button class="primary" on.click={await take_over()}>"Take over"</button>
    }
  </li>
}

pub view AskToTakeOver(club_id: Text) {
  fn ask() {
    detail = "The whole club will see that you asked, and the host will be emailed. Unless they decline, you can take over in 14 days."
    if await dialog.confirm("Ask to take over as host?", detail: detail, accept: "Ask") {
      await Server.takeovers.ask(club_id)
    }
  }

  <p class="muted">
    "Has the host gone? "
    <button class="link" on.click={await ask()}>"Ask to take over"</button>
  </p>
}
