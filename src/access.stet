// Who may see and do what. Queries and mutations get their rows from these functions, and don't
// test the user themselves.
import server/backend { User }
import ./state { State }

// The ids of the people whom the user manages.
pub fn reports(db: State, user: User) -> List<Text> {
  db.managers.all_with_key(it => it.manager, user.id).keys()
}
