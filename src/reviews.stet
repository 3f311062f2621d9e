// Drafting a review, signing it, and reading one that's signed.
import calls { Edit, Seen }
import time { Date, Year }
import server/backend { Now, ServerZone, Tx, User }
import server/private_rows { Private }
import ../share/entry { Entry }
import ../share/footing
import ../share/marks { Mark, Proposal, Summary }
import ./access { Notebook }
import ./account
import ./calendar
import ./entries
import ./notebooks
import ./records { Acknowledgment, KeptNote, Review, ReviewDraft }
import ./rules
import ./state { State }
import ../share/assessment { ReviewFigures }

// Each review copies a year's notes, so there has to be some limit.
pub const max_reviews_a_year = 12

export mutation save_draft(
  user: User,
  edit db: State,
  employee_id: Text,
  year: Year,
  change: Edit<Proposal>,
) -> Proposal {
  notebook = access.open_as_manager(db, user, employee_id)
  check_has_notes(db, notebook, year)
  proposal = change.over(notebook.draft(db, year))
  db.drafts.put(notebook.draft_key(year), Private(user.id, ReviewDraft { proposal }))
  proposal
}

export mutation discard_draft(
  user: User,
  edit db: State,
  employee_id: Text,
  year: Year,
  seen: Seen<Proposal>,
) {
  notebook = access.open_as_manager(db, user, employee_id)
  seen.check_unchanged(notebook.draft(db, year))
  db.drafts.remove(notebook.draft_key(year))
}

// `seen` is the fingerprint of the year as the manager saw it. Returns the review's id.
export mutation sign(
  user: User,
  edit db: State,
  edit tx: Tx,
  zone: ServerZone,
  employee_id: Text,
  year: Year,
  seen: Seen<Text>,
  proposal: Proposal,
) -> Text {
  claim if succeeds {
    rules.saved_review(db, employee_id, result) is some(saved)
      and saved.year == year
      and saved.rating == proposal.rating
      and saved.summary == proposal.summary
      and (saved.reason is none or saved.reason == proposal.reason)
  }

  notebook = access.open_as_manager(db, user, employee_id)
  current = notebooks.read_year(db, notebook, year)
  seen.check_unchanged(
    current.fingerprint,
    message: "This year has changed since you saw it. Look it over, and sign again.",
  )
  if current.reviews.size >= max_reviews_a_year {
    fail calls.invalid("A year can't have more than {max_reviews_a_year} signed reviews.")
  }

  check_has_notes(db, notebook, year)
  notes = notes_to_keep(db, notebook, year, are_withdrawn: false)
  withdrawn = notes_to_keep(db, notebook, year, are_withdrawn: true)
  (rating, summary) = (proposal.final_rating(), proposal.summary)

  (id, signed_on) = (tx.new_id(), calendar.today(zone, tx.now))
  figures = records.figures_at_signing(notes, year, signed_on, rating)
  reason = footing.final_reason(figures.fit, proposal.reason)
  review = Review {
    year,
    rating,
    summary,
    signer_id: user.id,
    signed_on,
    signed_at: tx.now,
    notes,
    figures,
    withdrawn,
    reason,
    employee_name: db.names.get(employee_id),
    signer_name: db.names.get(user.id),
  }

  spec written = review
  db.reviews.insert(notebook.key(id), notebook.seal(review))

  // The rules about a new review aren't proved without this.
  prove identical(rules.saved_review(db, employee_id, id), some(written))

  db.drafts.remove(notebook.draft_key(year))
  id
}

fn check_has_notes(db: State, notebook: Notebook, year: Year) {
  if notebook.counted_notes(db, year).is_empty() {
    fail calls.invalid("A review needs at least one note from {year}.")
  }
}

fn notes_to_keep(db: State, notebook: Notebook, year: Year, are_withdrawn: Bool) -> List<KeptNote> {
  claim result == rules.notes_of_year(db, notebook.employee_id, year, are_withdrawn)

  notes = notebook.notes(db).filter(
    ((_, note)) => note.observation.date.year == year and note.is_withdrawn == are_withdrawn
  )

  kept = notes.map(((id, note)) => KeptNote {
    id,
    note,
    response: notebook.response(db, id),
    author_name: db.names.get(note.author_id),
  })

  // The rule makes a walk of its own, which finds the same notes and responses.
  spec wanted = rules.notes_of_year(db, notebook.employee_id, year, are_withdrawn)
  prove identical(notebook.notes(db), rules.saved_notes(db, notebook.employee_id))
  prove kept.size == wanted.size
  prove every i in 0..kept.size {
    kept[i].id == wanted[i].id and kept[i].note == wanted[i].note
  }

  prove every i in 0..kept.size { kept[i].response == wanted[i].response }

  kept
}

export mutation acknowledge(user: User, edit db: State, now: Now, id: Text, comment: Summary) {
  notebook = access.open(db, user, user.id)
  _ = notebook.review(db, id)
  if db.acknowledgments.has(notebook.key(id)) {
    fail calls.invalid("You've already acknowledged this review.")
  }

  db.acknowledgments.insert(
    notebook.key(id),
    notebook.seal(Acknowledgment { comment, saved_at: now }),
  )
}

pub data ShownAcknowledgment { comment: Text, on: Date }

// `entries` are the notes that counted. `replaced_by` is the id of that year's newest review,
// unless it's this one. An address never changes, so a review doesn't have to keep its people's.
pub data SignedReview {
  year: Year,
  rating: Mark,
  summary: Text,
  reason: Text?,
  employee: Text,
  employee_address: Text,
  signer: Text,
  signer_address: Text,
  signed_on: Date,
  entries: List<Entry>,
  withdrawn: List<Entry>,
  figures: ReviewFigures,
  acknowledgment: ShownAcknowledgment?,
  replaced_by: Text?,
}

export query signed(
  user: User,
  db: State,
  zone: ServerZone,
  employee_id: Text,
  id: Text,
) -> SignedReview {
  claim succeeds
    == ((user.id == employee_id or db.manages(user.id, employee_id))
      and rules.saved_review(db, employee_id, id) is not none)

  // It's sent as it was saved, whatever the notebook or the arithmetic says by now.
  claim if succeeds {
    rules.saved_review(db, employee_id, id) is some(saved)
      and result.figures == saved.figures
      and (result.year, result.rating, result.signed_on)
        == (saved.year, saved.rating, saved.signed_on)
      and result.summary == saved.summary
      and result.reason == saved.reason
      and result.employee == account.name_as_signed(db, employee_id, saved.employee_name)
      and result.signer == account.name_as_signed(db, saved.signer_id, saved.signer_name)
      and result.employee_address == db.addresses.row(employee_id)
      and result.signer_address == db.addresses.row(saved.signer_id)
      and result.entries == entries.as_kept(db, saved.notes)
      and result.withdrawn == entries.as_kept(db, saved.withdrawn)
  }

  notebook = access.open(db, user, employee_id)
  review = notebook.review(db, id)
  newest = notebook.newest_reviews(db)
  newest_id = newest.get(review.year)?.0

  SignedReview {
    year: review.year,
    rating: review.rating,
    summary: review.summary,
    reason: review.reason,
    employee: account.name_as_signed(db, employee_id, review.employee_name),
    employee_address: db.address_of(employee_id),
    signer: account.name_as_signed(db, review.signer_id, review.signer_name),
    signer_address: db.address_of(review.signer_id),
    signed_on: review.signed_on,
    entries: entries.as_kept(db, review.notes),
    withdrawn: entries.as_kept(db, review.withdrawn),
    figures: review.figures,
    acknowledgment: notebook.acknowledgment(db, id)
      .map(it => ShownAcknowledgment { comment: it.comment, on: zone.to_local(it.saved_at).date }),
    replaced_by: if newest_id == id { none } else { newest_id },
  }
}
