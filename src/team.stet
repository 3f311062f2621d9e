// One year of every notebook that a user can open.
import time { Date, Year }
import server/backend { Now, ServerZone, User }
import ../share/assessment { Assessment, assess }
import ./access { Notebook }
import ./account
import ./notebooks { ListedReview }
import ./state { State }

pub table Stage | label: Str {
  not_started   | "Not started"
  drafted       | "Draft"
  signed        | "Signed"
  acknowledged  | "Acknowledged"
}

// `review` is the newest signed review of the year.
pub data Glance {
  key id: Text,
  name: Text,
  address: Text,
  assessed: Assessment,
  last_note: Date?,
  stage: Stage,
  review: ListedReview?,
}

pub data Overview { today: Date, year: Year, manager: Text?, own: Glance, reports: List<Glance> }

// Without a `year`, this gives the current one.
export query overview(user: User, db: State, now: Now, zone: ServerZone, year: Year?) -> Overview {
  today = zone.to_local(now).date
  shown = year else today.year

  Overview {
    today,
    year: shown,
    manager: db.managers.get(user.id).map(id => account.name_of(db, id)),
    own: glance(db, access.open(db, user, user.id), shown, today),
    reports: access.reports(db, user)
      .map(id => glance(db, access.open(db, user, id), shown, today)),
  }
}

pub fn glance(db: State, notebook: Notebook, year: Year, today: Date) -> Glance {
  spec counted = notebook.notes(db)
    .filter(((_, note)) => note.observation.date.year == year and not note.is_withdrawn)

  claim result.id == notebook.employee_id and result.address == db.addresses.row(result.id)
  claim result.assessed == assess(counted.map(((_, note)) => note.evidence()), year, today)

  // Without this, the proof only passes after a long search.
  prove identical(notebook.counted_notes(db, year), counted)

  evidence = notebook.counted_notes(db, year).map(((_, note)) => note.evidence())
  newest = notebook.newest_reviews(db)
  review = newest.get(year).map(((id, verdict)) => notebooks.as_listed(db, notebook, id, verdict))

  Glance {
    id: notebook.employee_id,
    name: account.name_of(db, notebook.employee_id),
    address: db.address_of(notebook.employee_id),
    assessed: assess(evidence, year, today),
    last_note: evidence.map(it => it.observation.date).max(),
    stage: stage(db, notebook, year, review),
    review,
  }
}

fn stage(db: State, notebook: Notebook, year: Year, review: ListedReview?) -> Stage {
  if not notebook.draft(db, year).is_blank() { return :drafted }
  match review {
    some(newest) => if newest.is_acknowledged { :acknowledged } else { :signed }
    none => :not_started
  }
}
