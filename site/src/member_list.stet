// Who is in a club, and when each was last active.
import icons { Icon }
import locale
import widgets/dialog
import widgets/menus
import ../../share/direction { isolated }
import ../../src/activity { Activity }
import ../../src/clubs { ClubView, Member }
import ../../src/membership
import ./names { Face, Name }
import ./times { TimeAgo }

const quiet_after = 336h

pub view MemberList(club: ClubView, activities: List<Activity>) {
  <section class="card stack">
    <h2>{club.members.size.with_noun("reader", "readers")}</h2>
    <ul class="list members">
      for member in club.members {
        last_active_at = activities.first_where(it => it.reader_id == member.id)?.last_active_at
        <MemberRow club={club} member={member} last_active_at={last_active_at}/>
      }
    </ul>
    <small>"Until a sealed comment opens, only its writer sees it count as activity."</small>
  </section>
}

// The time comes from another query, so for someone who has just joined it can be a moment late.
view MemberRow(club: ClubView, member: Member, last_active_at: Moment?) {
  <li>
    <Face name={member.name}/>
    <div>
      <Name name={member.name} is_you={member.is_you}/>
      <small>"Joined {locale.moment_date(member.joined_at)}"</small>
      if last_active_at is some(at) { <LastActive at={at}/> }
    </div>
    if member.is_host { <span class="badge primary">"Host"</span> }
    if club.is_host and not member.is_you { <MemberMenu club_id={club.id} member={member}/> }
  </li>
}

view LastActive(at: Moment) {
  <div class="row">
    <small class="active">"Active " <TimeAgo at={at}/></small>
    if is_quiet(at, times.now) { <span class="badge quiet">"Quiet"</span> }
  </div>
}

fn is_quiet(last_active_at: Moment, now: Moment) -> Bool { now - last_active_at >= quiet_after }

expect is_quiet(Moment.epoch(), Moment.epoch() + 336h)
expect not is_quiet(Moment.epoch(), Moment.epoch() + 336h - 1ms)
expect not is_quiet(Moment.epoch() + 336h, Moment.epoch())

view MemberMenu(club_id: Text, member: Member) {
  fn make_host() {
    detail = "They'll choose the books and move the line, and you'll be an ordinary reader."
    if await dialog.confirm(
      "Make {isolated(member.name)} the host?",
      detail: detail,
      accept: "Hand over",
    ) {
      await Server.membership.make_host(club_id, member.id)
    }
  }

  fn remove() {
    detail = "Their comments stay. The invitation link will be replaced, so that they can't rejoin."
    if await dialog.confirm(
      "Remove {isolated(member.name)}?",
      detail: detail,
      accept: "Remove",
      is_destructive: true,
    ) {
      await Server.membership.remove(club_id, member.id)
    }
  }

  <menus.Menu aria-label="Manage {isolated(member.name)}" class="ghost icon small">
    view label() { <Icon name={icons.ellipsis}/> }
    <menus.MenuItem on.click={await make_host()}>"Make them the host"</menus.MenuItem>
    <menus.MenuItem on.click={await remove()}>"Remove from the club"</menus.MenuItem>
  </menus.Menu>
}
