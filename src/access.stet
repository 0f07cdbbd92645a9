// Who may see and do what. Queries and mutations get their rows from these functions, and don't
// test the user themselves.
import server/backend { User }
import ./state { Club, State }

pub fn own_clubs(db: State, user: User) -> List<(Text, Club)> {
  db.clubs.all().to_list().filter(((_, club)) => club.host_id == user.id)
}
