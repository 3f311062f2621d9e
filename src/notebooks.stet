// What an employee and their manager both read.
import time { Date, Year }
import server/backend { Now, ServerZone, User }
import ./access
import ./account
import ./entries { Entry }
import ./state { State }

// `years` are the ones that have notes or can be given some, latest first.
pub data Cover { name: Text, manager: Text?, is_own: Bool, today: Date, years: List<Int> }

export query cover(user: User, db: State, now: Now, zone: ServerZone, employee_id: Text) -> Cover {
  notebook = access.open(db, user, employee_id)
  today = zone.to_local(now).date
  var years = Set<Int>.of([today.year, today.year - 1])
  for (_, note) in notebook.notes(db) { years.add(note.year()) }

  Cover {
    name: account.name_of(db, employee_id),
    manager: db.managers.get(employee_id).map(id => account.name_of(db, id)),
    is_own: notebook.is_own(),
    today,
    years: years.into_list().sorted().reversed(),
  }
}

export query notes(user: User, db: State, employee_id: Text, year: Year) -> List<Entry> {
  entries.of_year(db, access.open(db, user, employee_id), year)
}
