// The people whom a user manages.
import server/backend { User }
import ./access
import ./account
import ./state { State }

pub data Report { key id: Text, name: Text }

export query list(user: User, db: State) -> List<Report> {
  access.reports(db, user).map(id => Report { id, name: account.name_of(db, id) })
}
