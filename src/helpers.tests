// The people whom most scenes are about.
import calls { Edit, ExportCall, Seen }
import email { Email }
import test_tabs { BrowserTab }
import time { Year }
import server/scenarios { TestClient, move_clock }
import ../share/entry { Entry }
import ../share/marks { Mark, Observation, Proposal, Reason, Summary, Words }
import ../share/scores { day, observed }
import ./account { UserName, signed_in }
import ./managing
import ./notebooks
import ./notes
import ./people { invited }
import ./responses
import ./reviews
import ./roles { Role }

pub data Colleague { client: TestClient, id: Text, address: Email }

pub fn address_of(name: Str) -> Email { Email.read("{name}@example.com") else never }

// Someone whom the admin has invited, and who has signed in.
pub fn colleague(name: Str, role: Role = :member) -> Colleague {
  (client, _) = invited(name, role)

  // They ask for their id themselves, so that access.tests knows that it's theirs.
  Colleague { client, id: client.send(Server.account.my_id()), address: address_of(name) }
}

// `Server.FILE.NAME(…)` makes the call that the page would. This sends it and returns the result,
// or fails as it would on the page. A client's `post_call` returns the whole reply.
pub fn Colleague.send<T: Owned>(self, call: ExportCall<T>) -> T { @client.send(call) }

pub fn Colleague.open_tab(self, path: Str) -> BrowserTab { @client.open_tab(path) }

pub fn start_managing(manager: Colleague, employee: Colleague) {
  manager.send(Server.managing.ask(employee.address))
  employee.send(Server.managing.accept(manager.id))
}

pub fn Colleague.step_down(self, employee: Colleague) {
  @send(Server.managing.end(employee.id, @id))
}

// Mia manages Eli.
pub fn mia_and_eli() -> (Colleague, Colleague) {
  (mia, eli) = (colleague("Mia"), colleague("Eli"))
  start_managing(mia, eli)
  (mia, eli)
}

// Moves on to a time of that day, in UTC, and signs them in again, since sessions run out.
pub fn Colleague.on(self, date: Str, at: Duration = 9h) -> Colleague {
  move_clock(day(date).start_of_day() + at - Clock.now())
  @signed_in_again()
}

pub fn Colleague.signed_in_again(self) -> Colleague {
  Colleague { ..self, client: signed_in(@address.local_part) }
}

// Returns what the person is told when the server refuses their call.
pub fn Colleague.refusal<T: Owned>(self, call: ExportCall<T>) -> Text {
  _ = @client.send(call) catch error { return error.message }
  "It wasn't refused."
}

pub fn Colleague.name(self) -> UserName { @send(Server.account.my_name()) }

pub fn Colleague.rename(self, name: UserName) {
  expect @send(Server.account.change_name(Edit.of(@name(), name))) == name
}

// Adds a note, and returns its id.
pub fn Colleague.note(self, about: Colleague, date: Str, mark: Mark = 3) -> Text {
  @send(Server.notes.add(about.id, observed(date, mark)))
}

// A scene starts on March 1, 2027, so most notes are about the year that has just ended.
pub fn Colleague.entries(self, about: Colleague, year: Year = 2026) -> List<Entry> {
  @send(Server.notebooks.one_year(about.id, year)).entries
}

pub fn Colleague.entry(self, about: Colleague, id: Str, year: Year = 2026) -> Entry {
  copy (@entries(about, year).first_where(it => it.id == id) else panic("it isn't in that year"))
}

pub fn Colleague.withdraw(self, about: Colleague, id: Str, year: Year = 2026) {
  @send(Server.notes.withdraw(about.id, Seen.of(@entry(about, id, year))))
}

pub fn Colleague.delete(self, about: Colleague, id: Str, year: Year = 2026) {
  @send(Server.notes.delete(about.id, Seen.of(@entry(about, id, year))))
}

// The call that replaces the latest note.
pub fn rewriting(about: Colleague, observation: Observation) -> ExportCall<Observation> {
  entry = copy about.entries(about)[0]
  Server.notes.update(about.id, entry.id, Edit.of(entry.evidence.observation, observation))
}

pub const not_your_notebook = "Only an employee and their manager can open a notebook."

// The call that responds to the latest note.
pub fn responding(employee: Colleague, text: Words, year: Year = 2026) -> ExportCall<()> {
  entry = copy employee.entries(employee, year)[0]
  Server.responses.add(entry.id, Seen.of(entry.evidence.observation), text)
}

// The call that saves a draft, from a form that began with `over`.
pub fn drafting(
  about: Colleague,
  draft: Proposal,
  year: Year = 2026,
  over: Proposal = Proposal {},
) -> ExportCall<Proposal> {
  Server.reviews.save_draft(about.id, year, Edit.of(over, draft))
}

pub fn Colleague.save_draft(self, about: Colleague, draft: Proposal, year: Year = 2026) {
  _ = @send(drafting(about, draft, year))
}

// The call that signs a year as the manager would see it now.
pub fn signing(
  manager: Colleague,
  about: Colleague,
  rating: Mark? = 4,
  summary: Summary = "A good year",
  year: Year = 2026,
  reason: Reason = "The notes miss a lot",
) -> ExportCall<Text> {
  seen = Seen.of(manager.send(Server.notebooks.one_year(about.id, year)).fingerprint)
  Server.reviews.sign(about.id, year, seen, Proposal { rating, summary, reason })
}

pub fn notebook_path(about: Colleague, year: Year = 2026) -> Text { "/notebooks/{about.id}/{year}" }

pub fn review_tab_path(about: Colleague, year: Year = 2026) -> Text {
  "{notebook_path(about, year)}?tab=review"
}

pub fn signed_review_path(about: Colleague, id: Str) -> Text { "/reviews/{about.id}/{id}" }

pub fn Colleague.open_notebook(self, about: Colleague, year: Year = 2026) -> BrowserTab {
  @open_tab(notebook_path(about, year))
}

pub fn Colleague.open_review_tab(self, about: Colleague, year: Year = 2026) -> BrowserTab {
  @open_tab(review_tab_path(about, year))
}
