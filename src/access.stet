// Who may see and do what. Queries and mutations get their rows from these functions, and don't
// test the user themselves.
import calls
import time { Year }
import server/backend { Staff, User }
import server/private_rows { Private, Reader }
import ../share/marks { Proposal }
import ./records { Acknowledgment, Note, Response, Review, Verdict }
import ./roles
import ./rules
import ./state { State }

// ## Managers

// The ids of the people whom the user manages.
pub fn reports(db: State, user: User) -> List<Text> {
  db.managers.all_with_key(it => it.manager, user.id).keys()
}

// An address outside ASCII can look just like someone else's. Staff can't invite one, but an older
// account may have one, and so may the admin from ADMIN_EMAIL.
pub fn may_become_manager(db: State, id: Str) -> Bool { db.address_of(id).bytes.is_ascii() }

// The ids of the people who have asked to be the user's manager, and may be.
pub fn askers(db: State, user: User) -> List<Text> {
  asked =
    db.requests.all().under(db.address_of(user.id)).keys().map(((_, manager_id)) => manager_id)
  asked.filter(id => may_become_manager(db, id))
}

pub fn addresses_asked(db: State, user: User) -> List<Text> {
  db.requests.all_with_key(it => it.manager, user.id).keys().map(((address, _)) => address)
}

pub fn check_may_accept(db: State, user: User, manager_id: Str) {
  // The rules would hold if this refused everyone.
  claim succeeds
    == (manager_id != user.id
      and db.has_asked(manager_id, user.id)
      and (db.addresses.row(manager_id) is some(address) and address.bytes.is_ascii())
      and db.managers.row(user.id) is none)

  is_open = db.has_asked(manager_id, user.id) and may_become_manager(db, manager_id)
  if manager_id == user.id or not is_open {
    fail calls.not_found("That request is no longer open.")
  }

  if db.managers.has(user.id) {
    fail calls.invalid("You already have a manager. They have to step down first.")
  }
}

pub fn check_may_end(user: User, employee_id: Str, manager_id: Str) {
  if user.id == employee_id { fail calls.forbidden("You can't remove your own manager.") }
  if user.id != manager_id { roles.check_at_least(user.role, :staff) }
}

// This is besides the test of their ranks, which the accounts make for themselves.
pub fn may_disable(db: State, staff: Staff, id: Str) -> Bool { not db.manages(id, staff.id) }

// ## Notebooks

// An employee's notebook, opened by someone who may read it. Only `open` can make one, and nothing
// else can look inside a notebook's rows.
pub check Notebook {
  pub readonly employee_id: Text,
  pub readonly user_id: Text,
  reader: Reader,
  draft_reader: Reader,
}

pub fn open(db: State, user: User, employee_id: Str) -> Notebook {
  claim succeeds == (user.id == employee_id or db.manages(user.id, employee_id))
  claim if succeeds {
    result.employee_id == employee_id and result.user_id == user.id
  }

  claim if succeeds {
    result.reader.owner == employee_id and result.draft_reader.owner == user.id
  }

  if user.id != employee_id and not db.manages(user.id, employee_id) {
    fail calls.not_found("Only an employee and their manager can open a notebook.")
  }

  Notebook {
    employee_id,
    user_id: user.id,
    reader: private_rows.read_as(employee_id),
    draft_reader: private_rows.read_as(user.id),
  }
}

pub fn open_as_manager(db: State, user: User, employee_id: Str) -> Notebook {
  notebook = open(db, user, employee_id)
  if notebook.is_own() { fail calls.forbidden("Only your manager can do that.") }
  notebook
}

pub fn Notebook.is_own(self) -> Bool { @user_id == @employee_id }

pub fn Notebook.key(self, id: Str) -> (Text, Text) { (@employee_id, id) }

// Every note, with its id, in the order that they were written.
pub fn Notebook.notes(self, db: State) -> List<(Text, Note)> {
  claim every (id, note) in result { @saved_note(db, id) == note }
  claim every id: Text {
    if @saved_note(db, id) is some(note) { result.has((id, note)) }
  }

  claim result.size == db.notes.count_under(@employee_id)

  db.notes.all().under(@employee_id).to_list().map(((key, row)) => (key.1, copy @inside(row)))
}

spec fn Notebook.saved_note(self, db: State, id: Text) -> Note? {
  row = try db.notes.row((@employee_id, id))
  copy (try row.read(@reader))
}

pub fn Notebook.counted_notes(self, db: State, year: Int) -> List<(Text, Note)> {
  claim result == @notes(db)
    .filter(((_, note)) => note.observation.date.year == year and not note.is_withdrawn)

  @notes(db).filter(((_, note)) => note.year() == year and not note.is_withdrawn)
}

pub fn Notebook.note(self, db: State, id: Str) -> Note {
  @unseal(db.notes.get(@key(id))) else fail calls.not_found("That note has been deleted.")
}

// The page asks this too, so it offers only what the server would allow.
pub fn Notebook.may_change(self, note: Note) -> Bool {
  not @is_own() and note.author_id == @user_id
}

pub fn Notebook.note_to_change(self, db: State, id: Str) -> Note {
  note = @note(db, id)
  if not @may_change(note) { fail calls.forbidden("Only its author can change a note.") }
  note
}

pub fn Notebook.response(self, db: State, note_id: Str) -> Response? {
  @unseal(db.responses.get(@key(note_id)))
}

// Every signed review, with its id, in the order that they were signed.
pub fn Notebook.reviews(self, db: State) -> List<(Text, Verdict)> {
  claim every id: Text {
    if rules.saved_review(db, @employee_id, id) is some(review) {
      result.has((id, review.verdict()))
    }
  }

  keys = db.reviews.all().under(@employee_id).keys()
  keys.map(key => (key.1, db.reviews.read(key, row => @inside(row).verdict()) else never))
}

// The review that stands for each year, with its id. The years are in the order that they were
// first signed.
pub fn Notebook.newest_reviews(self, db: State) -> Map<Int, (Text, Verdict)> {
  var newest = Map<Int, (Text, Verdict)>()
  for (id, review) in take @reviews(db) {
    year = review.year
    newest[year] = (id, review)
  }

  newest
}

pub fn Notebook.review(self, db: State, id: Str) -> Review {
  @unseal(db.reviews.get(@key(id))) else fail calls.not_found("There's no such review.")
}

pub fn Notebook.acknowledgment(self, db: State, review_id: Str) -> Acknowledgment? {
  @unseal(db.acknowledgments.get(@key(review_id)))
}

pub fn Notebook.draft_key(self, year: Year) -> (Text, Text, Int) { (@user_id, @employee_id, year) }

// The user's own draft of that year's review, which is blank if they have none.
pub fn Notebook.draft(self, db: State, year: Year) -> Proposal {
  stored = db.drafts.get(@draft_key(year)) else return Proposal {}
  stored.read(@draft_reader)?.proposal else panic("a draft is saved under its owner's id")
}

pub fn Notebook.seal<T>(self, take row: T) -> Private<T> { Private(@employee_id, row) }

fn Notebook.unseal<T: Copy>(self, stored: Private<T>?) -> T? { copy @inside(try stored) }

fn Notebook.inside<T>(self, row: Private<T>) -> read T {
  from row

  row.read(@reader) else panic("a notebook's rows are saved under their owner's id")
}
