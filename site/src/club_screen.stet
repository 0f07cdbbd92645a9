// A club's own screen.
import ../../src/clubs
import ./club_menu { ClubMenu }
import ./layout { Shell }
import ./member_list { InvitationLink, MemberList }

view ClubScreen(id: Text) at "/clubs/{id}" in Shell {
  live club = await Server.clubs.one(id)

  <title>{@club.name}</title>
  <main class="flow">
    <header>
      <hgroup>
        <p class="eyebrow"><a href="/">"Your clubs"</a></p>
        <h1>{@club.name}</h1>
      </hgroup>
      <ClubMenu club={@club}/>
    </header>
    <div class="with-side">
      <aside class="stack">
        <MemberList club={@club}/>
        if @club.invitation_code is some(code) { <InvitationLink club_id={id} code={code}/> }
      </aside>
    </div>
  </main>
}
