// What's waiting for a user, and what other people have done lately in the notebooks that they
// read.
import time { Year }
import server/backend { Now, ServerZone, User }
import ./access { Notebook }
import ./account
import ./notebooks
import ./reviews { max_reviews_a_year }
import ./state { State }

pub type Happening = noted | edited | withdrew | responded | signed | acknowledged

// `id` is the note's or the review's.
pub data NewsItem {
  what: Happening,
  who: Text,
  at: Moment,
  employee_id: Text,
  year: Year,
  id: Text,
  words: Text,
}

pub type Errand =
  | acknowledge(year: Int, review_id: Text)
  | sign(year: Int, employee_id: Text, name: Text)

const news_size = 8

export query latest(user: User, db: State) -> List<NewsItem> {
  var items = from_managers(db, access.open(db, user, user.id))
  for id in access.reports(db, user) { items += from_employee(db, access.open(db, user, id)) }
  items.sort_by(item => item.at)
  items.reverse()
  items.truncate(news_size)
  items
}

fn from_managers(db: State, notebook: Notebook) -> List<NewsItem> {
  employee_id = notebook.employee_id
  notes = notebook.notes(db).map(((id, note)) => NewsItem {
    what: if note.is_withdrawn { :withdrew } else if note.is_edited { :edited } else { :noted },
    who: account.name_of(db, note.author_id),
    at: note.saved_at,
    employee_id,
    year: note.year(),
    id,
    words: note.observation.text,
  })

  reviews = notebook.reviews(db).map(((id, review)) => NewsItem {
    what: :signed,
    who: account.name_of(db, review.signer_id),
    at: review.signed_at,
    employee_id,
    year: review.year,
    id,
    words: review.summary,
  })

  notes + reviews
}

fn from_employee(db: State, notebook: Notebook) -> List<NewsItem> {
  employee_id = notebook.employee_id
  who = account.name_of(db, employee_id)
  responses = notebook.notes(db).filter_map(((id, note)) => {
    response = try notebook.response(db, id)
    (at, words) = (response.saved_at, response.text)
    some(NewsItem { what: :responded, who, at, employee_id, year: note.year(), id, words })
  })

  acknowledgments = notebook.reviews(db).filter_map(((id, review)) => {
    acknowledgment = try notebook.acknowledgment(db, id)
    (at, words) = (acknowledgment.saved_at, acknowledgment.comment)
    some(NewsItem { what: :acknowledged, who, at, employee_id, year: review.year, id, words })
  })

  responses + acknowledgments
}

export query errands(user: User, db: State, now: Now, zone: ServerZone) -> List<Errand> {
  last_year = zone.to_local(now).date.year - 1
  var waiting = to_acknowledge(db, access.open(db, user, user.id))
  for id in access.reports(db, user) {
    if awaits_review(db, access.open(db, user, id), last_year) {
      waiting.push(:sign(last_year, id, account.name_of(db, id)))
    }
  }

  waiting
}

// The claims spell out the limits, so that a slip in the code's own is noticed.
fn awaits_review(db: State, notebook: Notebook, year: Int) -> Bool {
  spec signed = notebook.reviews(db).filter(((_, review)) => review.year == year)
  spec can_sign = not notebook.counted_notes(db, year).is_empty() and signed.size < 12

  // Nobody is reminded of a review that they couldn't sign.
  claim can_sign or not result

  // Otherwise the reminder lasts until a review has seen some of the year's last quarter.
  claim if can_sign {
    result == (every (_, review) in signed {
      (review.signed_on.year, review.signed_on.month) <= (year, 9)
    })
  }

  if notebook.counted_notes(db, year).is_empty() { return false }
  listed = notebooks.reviews_of_year(db, notebook, year)
  listed.size < max_reviews_a_year and listed.all(review => review.is_partial)
}

fn to_acknowledge(db: State, notebook: Notebook) -> List<Errand> {
  var waiting = List<Errand>()
  for year, (id, _) in notebook.newest_reviews(db) {
    if notebook.acknowledgment(db, id) is none { waiting.push(:acknowledge(year, id)) }
  }

  waiting
}
