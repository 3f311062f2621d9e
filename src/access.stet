// Who may see and do what. Queries and mutations get their rows from these functions, and don't
// test the user themselves.
import calls
import server/backend { User }
import ./roles
import ./state { State }

// ## Managers

// The ids of the people whom the user manages.
pub fn reports(db: State, user: User) -> List<Text> {
  db.managers.all_with_key(it => it.manager, user.id).keys()
}

// The ids of the people who have asked to be the user's manager.
pub fn askers(db: State, user: User) -> List<Text> {
  db.requests.all().under(db.address_of(user.id)).keys().map(((_, manager_id)) => manager_id)
}

pub fn addresses_asked(db: State, user: User) -> List<Text> {
  db.requests.all_with_key(it => it.manager, user.id).keys().map(((address, _)) => address)
}

pub fn check_may_accept(db: State, user: User, manager_id: Str) {
  if manager_id == user.id or not db.has_asked(manager_id, user.id) {
    fail calls.not_found("That request is no longer open.")
  }

  if db.managers.has(user.id) {
    fail calls.invalid("You already have a manager. They have to step down first.")
  }
}

pub fn check_may_end(user: User, employee_id: Str, manager_id: Str) {
  if user.id == employee_id { fail calls.forbidden("You can't remove your own manager.") }
  if user.id != manager_id { roles.check_at_least(user.role, :staff) }
}
