// Who may see and do what. Queries and mutations get their rows from these functions, and don't
// test the user themselves.
import server/backend { User }
import ./roles
import ./state { Area, State }

// Returns the areas that the user works in, with their ids, in the order of their names.
pub fn areas(db: State, user: User) -> List<(Text, Area)> {
  by_name = db.areas.all_by(it => it.name).to_list()
  by_name.filter(((_, area)) => roles.is_coordinator(user.role) or area.team.has(user.id))
}
