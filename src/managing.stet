// How someone becomes a manager, and stops being one.
import calls
import email { Email }
import server/backend { Tx, User }
import ./access
import ./account
import ./state { State }

// Someone who has asked to be the user's manager. Anyone can choose any name, so this has their
// address too, which they've shown is theirs.
pub data Asker { key id: Text, name: Text, email: Text }

// `sent` has the addresses of the people who haven't answered the user yet.
pub data Requests { received: List<Asker>, sent: List<Text> }

const max_waiting_requests = 100

export query requests(user: User, db: State) -> Requests {
  claim if succeeds {
    every asker in result.received { asker.email.bytes.is_ascii() }
  }

  received = access.askers(db, user)
    .map(id => Asker { id, name: account.name_of(db, id), email: db.address_of(id) })

  Requests { received, sent: access.addresses_asked(db, user) }
}

// This never looks for an account with that address, so it can't give away who has joined.
export mutation ask(user: User, edit db: State, address: Email) {
  if not access.may_become_manager(db, user.id) {
    fail calls.forbidden(
      "Your address has a character outside ASCII, which can look like someone else's, so you can't ask to manage anyone."
    )
  }

  if "{address}" == db.address_of(user.id) {
    fail calls.invalid("That's your own address. You can't be your own manager.", field: "address")
  }

  if access.reports(db, user).any(id => db.address_of(id) == "{address}") {
    fail calls.invalid("You're already their manager.", field: "address")
  }

  if access.addresses_asked(db, user).size >= max_waiting_requests {
    fail calls.invalid("You have too many requests waiting. Cancel one first.")
  }

  db.requests.put(("{address}", user.id), state.Request {})
}

export mutation cancel(user: User, edit db: State, address: Text) {
  db.requests.remove((address, user.id))
}

export mutation decline(user: User, edit db: State, manager_id: Text) {
  db.requests.remove((db.address_of(user.id), manager_id))
}

export mutation accept(user: User, edit db: State, manager_id: Text) {
  access.check_may_accept(db, user, manager_id)
  db.requests.remove((db.address_of(user.id), manager_id))
  db.managers.put(user.id, manager_id)
}

// This names the manager too, so that a screen that's out of date can't remove their successor.
export mutation end(user: User, edit db: State, edit tx: Tx, employee_id: Text, manager_id: Text) {
  access.check_may_end(user, employee_id, manager_id)
  if not db.manages(manager_id, employee_id) {
    fail calls.not_found("That manager has already stepped down or been removed.")
  }

  db.managers.remove(employee_id)

  // The replies that are kept in case a call is repeated may quote the notebook.
  tx.withhold_stored_responses(manager_id)
}
