// What each rule in `State.rules` means. Each function looks at the rows that one change has added,
// edited or removed, and says whether its user was allowed to do that.
import time { Date }
import server/private_rows { Private }
import server/saved_state { Tx }
import ./records { KeptNote, Note, Response, Review, figures_at_signing }
import ./roles { Role }
import ./state { State }

fn is_staff(tx: Tx) -> Bool { tx.role >= Role.staff.rank() }

// A rule can't see the server's time zone. The mutations' own claims say which day it is exactly.
fn may_be_today(date: Date, tx: Tx) -> Bool {
  -1 <= time.days_between(time.date(tx.now), date) <= 1
}

fn inside<T>(row: Private<T>) -> read T {
  from row

  row.read(private_rows.read_as(row.owner)) else never
}

pub spec fn saved_note(db: State, employee_id: Text, id: Text) -> Note? {
  copy inside(try db.notes.row((employee_id, id)))
}

pub spec fn saved_response(db: State, employee_id: Text, note_id: Text) -> Response? {
  copy inside(try db.responses.row((employee_id, note_id)))
}

pub spec fn saved_review(db: State, employee_id: Text, id: Text) -> Review? {
  copy inside(try db.reviews.row((employee_id, id)))
}

// ## Accounts

pub fn accounts_are_own(before: State, after: State, tx: Tx) -> Bool {
  if is_staff(tx) { return true }
  after.names.all_changes(before.names, (id, _, _) => id == tx.user_id)
    and after.addresses.all_changes(before.addresses, (id, _, _) => id == tx.user_id)
}

// Staff name someone by inviting them, and remove the name with the invitation.
pub fn names_are_own_once_joined(before: State, after: State, tx: Tx) -> Bool {
  after.names.all_changes(before.names, (id, _, _) => {
    id == tx.user_id or tx.members.get(id)?.invited != false
  })
}

// Otherwise a change of name would change the reviews that kept none.
pub fn names_on_joining_are_kept(before: State, after: State, tx: Tx) -> Bool {
  are_saved = after.names.all_changes(before.names, (id, old_name, _) => {
    id != tx.user_id or old_name is none or after.joined_as.has(id)
  })

  are_true = after.joined_as.all_changes(before.joined_as, (id, old_name, name) => {
    id == tx.user_id and old_name is none and name == before.names.get(id)
  })

  are_saved and are_true
}

// Otherwise strangers could fill the server. The admin from ADMIN_EMAIL adds themselves, as staff.
pub fn accounts_are_added_by_staff(before: State, after: State, tx: Tx) -> Bool {
  if is_staff(tx) { return true }
  after.addresses.all_changes(before.addresses, (_, old_address, _) => old_address is not none)
}

// Whoever could change their address could ask under another person's, or accept their requests.
pub fn addresses_are_fixed(before: State, after: State, tx: Tx) -> Bool {
  after.addresses.all_changes(before.addresses, (id, old_address, address) => {
    old_address is none or address == old_address or (address is none and id != tx.user_id)
  })
}

// The admin from ADMIN_EMAIL adds themselves, and isn't invited.
pub fn invitations_are_to_ascii(before: State, after: State, tx: Tx) -> Bool {
  after.addresses.all_changes(before.addresses, (id, _, address) => {
    id == tx.user_id or (address else return true).bytes.is_ascii()
  })
}

// ## Managers

// Any other address could look just like that of someone whom the employee trusts.
pub fn new_managers_are_from_ascii(before: State, after: State) -> Bool {
  in_requests = after.requests.all_changes(before.requests, (key, _, request) => {
    request is none or is_from_ascii(after, key.1)
  })

  in_managers = after.managers.all_changes(before.managers, (_, _, manager_id) => {
    is_from_ascii(after, manager_id else return true)
  })

  in_requests and in_managers
}

fn is_from_ascii(db: State, user_id: Str) -> Bool {
  db.addresses.get(user_id) is some(address) and address.bytes.is_ascii()
}

pub fn requests_are_own(before: State, after: State, tx: Tx) -> Bool {
  after.requests.all_changes(before.requests, (key, _, request) => {
    (address, manager_id) = key
    manager_id == tx.user_id or (request is none and before.addresses.get(tx.user_id) == address)
  })
}

pub fn managers_are_accepted(before: State, after: State, tx: Tx) -> Bool {
  after.managers.all_changes(before.managers, (employee_id, _, new_manager) => {
    manager_id = new_manager else return true
    employee_id == tx.user_id
      and manager_id != employee_id
      and before.has_asked(manager_id, employee_id)
  })
}

pub fn managers_are_not_dropped(before: State, after: State, tx: Tx) -> Bool {
  after.managers.all_changes(before.managers, (employee_id, old_manager, _) => {
    manager_id = old_manager else return true
    tx.user_id != employee_id and (tx.user_id == manager_id or is_staff(tx))
  })
}

// ## Notes

pub fn notes_are_the_managers(before: State, after: State, tx: Tx) -> Bool {
  after.notes.all_changes(before.notes, (key, old_note, new_note) => {
    (employee_id, _) = key
    before.manages(tx.user_id, employee_id)
      and is_written_by(old_note, tx.user_id)
      and is_written_by(new_note, tx.user_id)
      and belongs_to(new_note, employee_id)
  })
}

// These two are true of a row that isn't there.
fn is_written_by(note: Private<Note>?, author_id: Str) -> Bool {
  inside(note else return true).author_id == author_id
}

fn belongs_to<T>(row: Private<T>?, owner_id: Str) -> Bool {
  (row else return true).owner == owner_id
}

// Otherwise a mark that's given in hindsight could pass for one that was given at the time.
pub fn marks_are_dated_truly(before: State, after: State, tx: Tx) -> Bool {
  after.notes.all_changes(before.notes, (_, old_row, new_row) => {
    note = inside(new_row else return true)
    if old_row is some(earlier) and has_same_date_and_mark(inside(earlier), note) {
      return note.marked_on == inside(earlier).marked_on
    }

    may_be_today(note.marked_on, tx)
  })
}

fn has_same_date_and_mark(was: Note, note: Note) -> Bool {
  was.observation.date == note.observation.date and was.observation.mark == note.observation.mark
}

// The rule above makes `marked_on` the day on which the date was given.
pub fn dates_are_from_this_year_or_last(before: State, after: State) -> Bool {
  after.notes.all_changes(before.notes, (_, old_row, new_row) => {
    note = inside(new_row else return true)
    date = note.observation.date
    if old_row is some(earlier) and inside(earlier).observation.date == date { return true }
    date.year >= note.marked_on.year - 1
  })
}

pub fn edits_are_shown(before: State, after: State) -> Bool {
  after.notes.all_changes(before.notes, (_, old_row, new_row) => {
    (some(earlier), some(later)) = (old_row, new_row) else return true
    (was, note) = (inside(earlier), inside(later))
    note.is_edited == (was.is_edited or note.observation != was.observation)
  })
}

// Otherwise December's words could pass for March's.
pub fn edits_are_dated_truly(before: State, after: State, tx: Tx) -> Bool {
  after.notes.all_changes(before.notes, (_, old_row, new_row) => {
    (some(earlier), some(later)) = (old_row, new_row) else return true
    (was, note) = (inside(earlier), inside(later))
    if note.observation == was.observation { return note.edited_on == was.edited_on }
    note.edited_on is some(date) and may_be_today(date, tx)
  })
}

// Otherwise an edit could restart a note's seven days.
pub fn notes_keep_their_first_day(before: State, after: State, tx: Tx) -> Bool {
  after.notes.all_changes(before.notes, (_, old_row, new_row) => {
    note = inside(new_row else return true)
    if old_row is some(earlier) { return note.written_on == inside(earlier).written_on }
    note.written_on is some(date) and may_be_today(date, tx)
  })
}

// Otherwise February's mark could be changed in December without a trace of what it was.
pub fn originals_are_kept(before: State, after: State, tx: Tx) -> Bool {
  after.notes.all_changes(before.notes, (_, old_row, new_row) => {
    note = inside(new_row else return true)
    was = inside(old_row else return note.original is none)
    if was.original is not none or has_same_date_and_mark(was, note) {
      return note.original == was.original
    }

    original = note.original else return may_be_in_first_week(was, tx)
    original.date == was.observation.date and original.mark == was.observation.mark
  })
}

// This is the seven days, with a day either side for the time zone.
fn may_be_in_first_week(note: Note, tx: Tx) -> Bool {
  written_on = note.written_on else return false
  -1 <= time.days_between(written_on, time.date(tx.now)) <= 8
}

// A note leaves its year by being deleted, or by being redated into another.
pub fn notes_stay_in_their_year(before: State, after: State, tx: Tx) -> Bool {
  after.notes.all_changes(before.notes, (key, old_row, new_row) => {
    was = inside(old_row else return true)
    if new_row is some(later) and inside(later).observation.date.year == was.observation.date.year {
      return true
    }

    may_be_in_first_week(was, tx) and not before.responses.has(key)
  })
}

// Like any note, one that's withdrawn can be deleted while the rule above lets it go.
pub fn withdrawals_are_final(before: State, after: State) -> Bool {
  after.notes.all_changes(before.notes, (_, old_row, new_row) => {
    (some(earlier), some(later)) = (old_row, new_row) else return true
    (was, note) = (inside(earlier), inside(later))
    if was.is_withdrawn { return note == was }
    not note.is_withdrawn or note.observation == was.observation
  })
}

// ## Responses

pub fn responses_are_the_employees(before: State, after: State, tx: Tx) -> Bool {
  after.responses.all_changes(before.responses, (key, _, response) => {
    (employee_id, _) = key
    employee_id == tx.user_id and belongs_to(response, employee_id)
  })
}

pub fn responses_keep_their_first_wording(before: State, after: State) -> Bool {
  after.responses.all_changes(before.responses, (key, old_response, response) => {
    answered = inside(response else return true).answered
    if old_response is some(earlier) { return answered == inside(earlier).answered }
    after.notes.get(key) is some(note) and answered == inside(note).observation
  })
}

// Otherwise what I said about one wording could be shown as my answer to another.
pub fn responses_answer_the_note_as_it_stands(before: State, after: State) -> Bool {
  after.responses.all_changes(before.responses, (key, _, response) => {
    wording = inside(response else return true).last_answered()
    after.notes.get(key) is some(note) and wording == inside(note).observation
  })
}

// ## Reviews

pub fn drafts_are_own(before: State, after: State, tx: Tx) -> Bool {
  after.drafts.all_changes(before.drafts, (key, _, draft) => {
    (manager_id, _, _) = key
    manager_id == tx.user_id and belongs_to(draft, manager_id)
  })
}

pub fn reviews_are_signed_for_good(before: State, after: State, tx: Tx) -> Bool {
  after.reviews.all_changes(before.reviews, (key, old_review, new_review) => {
    (employee_id, _) = key
    review = new_review else return false
    old_review is none
      and before.manages(tx.user_id, employee_id)
      and review.owner == employee_id
      and inside(review).signer_id == tx.user_id
      and may_be_today(inside(review).signed_on, tx)
  })
}

pub fn reviews_hold_their_notes(before: State, after: State) -> Bool {
  after.reviews.all_changes(before.reviews, (key, _, new_review) => {
    (employee_id, _) = key
    review = inside(new_review else return true)
    review.notes == notes_of_year(before, employee_id, review.year, are_withdrawn: false)
      and review.withdrawn == notes_of_year(before, employee_id, review.year, are_withdrawn: true)
  })
}

// This doesn't share its code with signing, so that a slip in one is caught by the other.
pub fn notes_of_year(
  db: State,
  employee_id: Str,
  year: Int,
  are_withdrawn: Bool,
) -> List<KeptNote> {
  // No note is left out of its year's review, whoever wrote it and whether or not it counts.
  claim every (id, note) in saved_notes(db, employee_id) {
    if note.observation.date.year == year and note.is_withdrawn == are_withdrawn {
      any kept in result { kept.id == id and kept.note == note }
    }
  }

  // And none is parted from its response, or from its author's name.
  claim every kept in result { kept.response == saved_response(db, employee_id, kept.id) }
  claim every kept in result { kept.author_name == db.names.row(kept.note.author_id) }

  saved_notes(db, employee_id)
    .filter(
      ((_, note)) => note.observation.date.year == year and note.is_withdrawn == are_withdrawn
    )
    .map(((id, note)) => KeptNote {
      id,
      note,
      response: db.responses.get((employee_id, id)).map(it => copy inside(it)),
      author_name: db.names.get(note.author_id),
    })
}

pub fn saved_notes(db: State, employee_id: Str) -> List<(Text, Note)> {
  db.notes.all().under(employee_id).to_list().map(((key, row)) => (key.1, copy inside(row)))
}

// Its notes' authors are left to `reviews_hold_their_notes`.
pub fn reviews_keep_their_names(before: State, after: State) -> Bool {
  after.reviews.all_changes(before.reviews, (key, _, new_review) => {
    (employee_id, _) = key
    review = inside(new_review else return true)
    review.employee_name == before.names.get(employee_id)
      and review.signer_name == before.names.get(review.signer_id)
  })
}

pub fn reviews_keep_true_figures(before: State, after: State) -> Bool {
  after.reviews.all_changes(before.reviews, (_, _, new_review) => {
    review = inside(new_review else return true)
    review.figures == figures_at_signing(review.notes, review.year, review.signed_on, review.rating)
  })
}

// The rule above makes this the true finding, and a reason's type keeps it from being blank.
pub fn red_ratings_have_reasons(before: State, after: State) -> Bool {
  after.reviews.all_changes(before.reviews, (_, _, new_review) => {
    review = inside(new_review else return true)
    is_red = review.figures.fit is some(:off | :leans_on_recent_weeks | :rests_on_recent_weeks)
    (review.reason is not none) == is_red
  })
}

pub fn acknowledgments_are_final(before: State, after: State, tx: Tx) -> Bool {
  after.acknowledgments.all_changes(before.acknowledgments, (key, old_row, new_row) => {
    (employee_id, _) = key
    old_row is none and employee_id == tx.user_id and belongs_to(new_row, employee_id)
  })
}
