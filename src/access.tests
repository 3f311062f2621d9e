import calls { Edit, Seen }
import server/access_test { Customer }
import server/request_search
import server/scenarios { stored_rows }
import ../share/marks { Observation, Proposal }
import ../share/scores { observed }
import ./account { signed_in }
import ./helpers { Colleague, colleague, drafting, responding, rewriting, signing, start_managing }
import ./main { play }
import ./people { invited }
import ./managing
import ./notes
import ./reviews
import ./responses
import ./news

// This fails if a user can see or change what's another's, or use what's only for staff. It finds
// each export by itself.
test "each route keeps users apart" with scenarios {
  set_time_limit(5m)
  access_test.run(play, set_up_users, [
    :shared("/_calls/account/join"),
    :shared("/_calls/reset/*"),
  ])
}

// The rules are proved, so this is mainly a search for panics, and two seeds keep it quick.
test "no request breaks a rule or panics" with scenarios {
  set_time_limit(5m)
  request_search.run(play, each(1, 2), set_up_users)
}

// Drafting and signing take the right person, year and fingerprint, which that search seldom hits
// on among so many ids.
test "no request breaks a rule when a review is ready to sign" with scenarios {
  set_time_limit(5m)
  left_to_that_search: [Str] = [
    "POST /_calls/managing/decline",
    "POST /_calls/notes/withdraw",
    "POST /_calls/people/invite",
    "POST /_calls/people/set_disabled",
    "POST /_calls/people/set_role",
    "POST /_calls/people/withdraw",
    "POST /_calls/reset/set_password",
    "POST /_calls/responses/delete",
    "POST /_calls/responses/update",
    "POST /_calls/reviews/acknowledge",
  ]

  // A search passes even if a route never saves, so this checks that it does save drafts.
  var runs_with_a_draft = 0
  request_search.run(
    scene => play(() => {
      scene()
      if not stored_rows("drafts").is_empty() { runs_with_a_draft += 1 }
    }),
    each(1, 2, 3, 4),
    set_up_review,
    except: left_to_that_search,
  )

  expect runs_with_a_draft > 0
}

// This leaves no draft, so any that's there after a run was saved by a generated request.
fn set_up_review(name: Str) -> Customer {
  (manager, employee) = (colleague(name), colleague("employee-{name}"))
  start_managing(manager, employee)
  _ = manager.note(employee, "2026-05-01")
  draft = Proposal { rating: 4, reason: "A reason by {name}" }
  manager.save_draft(employee, draft)
  manager.send(Server.reviews.discard_draft(employee.id, 2026, Seen.of(draft)))
  _ = manager.send(signing(manager, employee))
  _ = manager.entries(employee)
  Customer { people: [manager.client, employee.client] }
}

// List what a lower role may use after `except`, so that a route that's added later is refused too.
const only_for_admins = """
  /_calls/people/* except /_calls/people/list /_calls/people/invite /_calls/people/withdraw
  /_calls/people/set_disabled
  """

// This is called for each of two teams, on one server. If the test can't make an export work, it
// prints a line to add here, and a release waits for that.
fn set_up_users(name: Str) -> Customer {
  (signed_out, admin) = (invited("old-{name}").0, signed_in("admin"))
  expect signed_out.post("/_calls/sign_out", "").status() == 204
  ((clerk, _), leaver) = (invited("clerk-{name}", :staff), colleague("left-{name}", :staff))

  (manager, employee) = (colleague(name), colleague("employee-{name}"))
  start_managing(leaver, manager)
  take_back_requests(manager, employee)
  start_managing(manager, employee)
  manager.step_down(employee)
  start_managing(manager, employee)
  take_back_a_note(manager, employee)
  fill_notebook(name, manager, employee)
  leave_an_errand(name, manager)
  manager.rename(account.UserName("{name} Novak"))

  // This replaces the manager's cookie, so they sign in again below.
  manager.send(Server.account.change_password("a-password", "a-password"))

  Customer {
    people: [signed_in(name), employee.client],
    staff: [copy admin, copy clerk],
    staff_only: ["/_calls/people/*"],
    refused: [(signed_out, "/_calls/account/my_name"), (clerk, only_for_admins)],
    leavers: [(leaver.client, admin.new_call(Server.people.set_disabled(leaver.id, true)))],
  }
}

fn fill_notebook(name: Str, manager: Colleague, employee: Colleague) {
  observation = Observation { ..observed("2027-02-01", 4), text: "A note by {name}" }
  _ = manager.send(Server.notes.add(employee.id, observation))
  employee.send(responding(employee, "A response to {name}", 2027))
  _ = manager.send(Server.notes.add(employee.id, observation))
  summary: marks.Summary = "A review by {name}"
  reason: marks.Reason = "A reason by {name}"
  id = manager.send(signing(manager, employee, summary: summary, year: 2027, reason: reason))
  _ = manager.send(Server.reviews.signed(employee.id, id))
  employee.send(Server.reviews.acknowledge(id, "A comment to {name}"))
  _ = manager.send(signing(manager, employee, summary: summary, year: 2027))

  draft = Proposal { rating: 3, summary, reason }
  saving = drafting(employee, draft, 2027)
  _ = manager.send(saving)
  manager.send(Server.reviews.discard_draft(employee.id, 2027, Seen.of(draft)))
  _ = manager.send(saving)
  _ = manager.note(employee, "2026-05-01")

  // A generated request can only sign with a fingerprint that's been read, and is still current.
  _ = (manager.entries(employee, 2026), manager.entries(employee, 2027))
}

fn leave_an_errand(name: Str, manager: Colleague) {
  report = colleague("report-{name}")
  start_managing(manager, report)
  _ = manager.note(report, "2026-05-01")
  _ = manager.send(Server.news.errands())
  _ = manager.entries(report)
}

fn take_back_requests(manager: Colleague, employee: Colleague) {
  manager.send(Server.managing.ask(employee.address))
  manager.send(Server.managing.cancel("{employee.address}"))
  manager.send(Server.managing.ask(employee.address))
  employee.send(Server.managing.decline(manager.id))
}

// These calls only work in a state that the tests wouldn't find by themselves.
fn take_back_a_note(manager: Colleague, employee: Colleague) {
  id = manager.note(employee, "2026-05-01")
  _ = manager.send(rewriting(employee, observed("2026-05-01", 2)))
  employee.send(responding(employee, "No"))
  seen = Seen.of(observed("2026-05-01", 2))
  _ = employee.send(Server.responses.update(id, seen, Edit<marks.Words>.of("No", "Not me")))
  manager.withdraw(employee, id)
  employee.send(Server.responses.delete(id, Seen<marks.Words>.of("Not me")))
  manager.delete(employee, id)
}
