// What an employee and their manager both read.
import codec
import json { Json }
import sha256
import time { Date, Year }
import server/backend { Now, ServerZone, User }
import ../share/assessment { Fit }
import ../share/entry { Entry }
import ../share/marks { Mark, Proposal }
import ../share/scores { Score }
import ./access { Notebook }
import ./account
import ./entries
import ./records { Verdict }
import ./rules { saved_review }
import ./state { State }

// `years` are the ones that have notes or a signed review, or can be given notes, latest first.
pub data Cover {
  id: Text,
  name: Text,
  address: Text,
  manager: Text?,
  is_own: Bool,
  today: Date,
  years: List<Int>,
}

export query cover(user: User, db: State, now: Now, zone: ServerZone, employee_id: Text) -> Cover {
  claim succeeds == (user.id == employee_id or db.manages(user.id, employee_id))
  claim if succeeds {
    result.id == employee_id and result.address == db.addresses.row(employee_id)
  }

  // No signed review is out of reach: its year is offered here, and `one_year` lists it.
  claim if succeeds {
    every id: Text {
      if saved_review(db, employee_id, id) is some(review) { result.years.has(review.year) }
    }
  }

  notebook = access.open(db, user, employee_id)
  today = zone.to_local(now).date
  var years: List<Int> = [today.year, today.year - 1]
  years += notebook.notes(db).map(((_, note)) => Int(note.year()))
  years += notebook.reviews(db).map(((_, review)) => Int(review.year))
  prove every id: Text {
    if saved_review(db, employee_id, id) is some(review) { years.has(review.year) }
  }

  years.sort()
  years.dedup()

  Cover {
    id: employee_id,
    name: account.name_of(db, employee_id),
    address: db.address_of(employee_id),
    manager: db.managers.get(employee_id).map(id => account.name_of(db, id)),
    is_own: notebook.is_own(),
    today,
    years: years.reversed(),
  }
}

// `result`, `fit` and `signer` are as it was signed with them.
pub data ListedReview {
  key id: Text,
  rating: Mark,
  result: Score?,
  fit: Fit?,
  signer: Text,
  signed_on: Date,
  is_partial: Bool,
  is_acknowledged: Bool,
}

// The fingerprint stands for all that a signature depends on, which is too long to send back.
pub data NotebookYear {
  entries: List<Entry>,
  reviews: List<ListedReview>,
  draft: Proposal,
  fingerprint: Text,
}

data Basis { entries: List<Entry>, review_count: Int, draft: Proposal }

Basis is Json

export query one_year(user: User, db: State, employee_id: Text, year: Year) -> NotebookYear {
  claim succeeds == (user.id == employee_id or db.manages(user.id, employee_id))
  claim if succeeds {
    every entry in result.entries { entry.evidence.observation.date.year == year }
  }

  claim if succeeds {
    every id: Text {
      if saved_review(db, employee_id, id)?.year == year {
        any listed in result.reviews { listed.id == id }
      }
    }
  }

  read_year(db, access.open(db, user, employee_id), year)
}

pub fn read_year(db: State, notebook: Notebook, year: Year) -> NotebookYear {
  claim result.entries == entries.of_year(db, notebook, year)
  claim result.reviews == reviews_of_year(db, notebook, year)

  (notes, draft) = (entries.of_year(db, notebook, year), notebook.draft(db, year))
  reviews = reviews_of_year(db, notebook, year)
  nameless = notes.map(entry => entry.without_name())
  basis = json.encode(Basis { entries: nameless, review_count: reviews.size, draft })
  NotebookYear { entries: notes, reviews, draft, fingerprint: codec.hex(sha256.sha256(basis)) }
}

// The newest comes first.
pub fn reviews_of_year(db: State, notebook: Notebook, year: Int) -> List<ListedReview> {
  claim every (id, review) in notebook.reviews(db) {
    review.year != year or (any listed in result { listed.id == id })
  }

  signed = notebook.reviews(db).filter(((_, review)) => review.year == year)
  signed.reversed().map(((id, review)) => as_listed(db, notebook, id, review))
}

pub fn as_listed(db: State, notebook: Notebook, id: Str, review: Verdict) -> ListedReview {
  ListedReview {
    id,
    rating: review.rating,
    result: review.result,
    fit: review.fit,
    signer: account.name_as_signed(db, review.signer_id, review.signer_name),
    signed_on: review.signed_on,
    is_partial: review.is_partial(),
    is_acknowledged: notebook.acknowledgment(db, id) is not none,
  }
}
