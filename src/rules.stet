// What each rule in `State.rules` means. Each function looks at the rows that one change has added,
// edited or removed, and says whether its user was allowed to do that.
import server/private_rows { Private }
import server/saved_state { Tx }
import ./records { Note }
import ./roles { Role }
import ./state { State }

fn is_staff(tx: Tx) -> Bool { tx.role >= Role.staff.rank() }

fn inside<T>(row: Private<T>) -> read T {
  from row

  row.read(private_rows.read_as(row.owner)) else never
}

// ## Accounts and managers

pub fn accounts_are_own(before: State, after: State, tx: Tx) -> Bool {
  if is_staff(tx) { return true }
  after.names.all_changes(before.names, (id, _, _) => id == tx.user_id)
    and after.addresses.all_changes(before.addresses, (id, _, _) => id == tx.user_id)
}

pub fn requests_are_own(before: State, after: State, tx: Tx) -> Bool {
  after.requests.all_changes(before.requests, (key, _, request) => {
    (address, manager_id) = key
    manager_id == tx.user_id or (request is none and before.addresses.get(tx.user_id) == address)
  })
}

pub fn managers_are_accepted(before: State, after: State, tx: Tx) -> Bool {
  after.managers.all_changes(before.managers, (employee_id, _, new_manager) => {
    manager_id = new_manager else return true
    employee_id == tx.user_id
      and manager_id != employee_id
      and before.has_asked(manager_id, employee_id)
  })
}

pub fn managers_are_not_dropped(before: State, after: State, tx: Tx) -> Bool {
  after.managers.all_changes(before.managers, (employee_id, old_manager, _) => {
    manager_id = old_manager else return true
    tx.user_id != employee_id and (tx.user_id == manager_id or is_staff(tx))
  })
}

// ## Notes and responses

pub fn notes_are_the_managers(before: State, after: State, tx: Tx) -> Bool {
  after.notes.all_changes(before.notes, (key, old_note, new_note) => {
    (employee_id, _) = key
    before.manages(tx.user_id, employee_id)
      and is_written_by(old_note, tx.user_id)
      and is_written_by(new_note, tx.user_id)
      and belongs_to(new_note, employee_id)
  })
}

pub fn responses_are_the_employees(before: State, after: State, tx: Tx) -> Bool {
  after.responses.all_changes(before.responses, (key, _, response) => {
    (employee_id, _) = key
    employee_id == tx.user_id and belongs_to(response, employee_id)
  })
}

pub fn answered_notes_stay(before: State, after: State) -> Bool {
  none_deleted = after.notes.all_changes(before.notes, (key, _, note) => {
    note is not none or not after.responses.has(key)
  })

  wording_is_kept = after.responses.all_changes(before.responses, (key, old_response, response) => {
    answered = inside(response else return true).answered
    if old_response is some(earlier) { return answered == inside(earlier).answered }
    after.notes.get(key) is some(note) and answered == inside(note).observation
  })

  none_deleted and wording_is_kept
}

// These two are true of a row that isn't there.
fn is_written_by(note: Private<Note>?, author_id: Str) -> Bool {
  inside(note else return true).author_id == author_id
}

fn belongs_to<T>(row: Private<T>?, owner_id: Str) -> Bool {
  (row else return true).owner == owner_id
}
