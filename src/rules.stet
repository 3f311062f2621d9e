// What each rule in `State.rules` means. Each function looks at the rows that one change has added,
// edited or removed, and says whether its user was allowed to do that.
import server/saved_state { Tx }
import ./roles { Role }
import ./state { State }

fn is_staff(tx: Tx) -> Bool { tx.role >= Role.staff.rank() }

// ## Accounts and managers

pub fn accounts_are_own(before: State, after: State, tx: Tx) -> Bool {
  is_staff(tx) or after.names.all_changes(before.names, (id, _, _) => id == tx.user_id)
}

pub fn managers_are_accepted(before: State, after: State, tx: Tx) -> Bool {
  after.managers.all_changes(before.managers, (employee_id, _, new_manager) => {
    manager_id = new_manager else return true
    employee_id == tx.user_id and manager_id != employee_id
  })
}
