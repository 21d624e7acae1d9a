// Who may see and do what. Queries and mutations get their rows from these functions, and don't
// test the user themselves.
import server/backend { User }
import ./roles
import ./state { Farm, FarmId, State }

// The farms that this user may open.
pub fn farms_of(db: State, user: User) -> List<(FarmId, Farm)> {
  if roles.is_trimmer(user.role) { db.farms.all().to_list() } else { [] }
}
