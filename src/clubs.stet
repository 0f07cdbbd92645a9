// Starting a club, and what its readers see of it.
import server/backend { Tx, User }
import ./access
import ./state { Club, State }

pub type ClubName = state.ClubName

pub data ClubCard { key id: Text, name: Text }

export query mine(user: User, db: State) -> List<ClubCard> {
  access.own_clubs(db, user).map(((id, club)) => ClubCard { id, name: club.name })
}

export mutation start(user: User, edit db: State, edit tx: Tx, name: ClubName) -> Text {
  id = tx.new_id()
  db.clubs.insert(id, Club { name, host_id: user.id })
  id
}
