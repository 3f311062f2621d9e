// These tests break each rule on purpose. The mutations never do, so nothing else would notice if a
// rule were weakened or removed.

import system
import server/members
import ../share/footing
import ../share/marks { DatedMark, Observation, Proposal, Words }
import ../share/scores { day, observed }
import ./records { Acknowledgment, Response, Review, ReviewDraft }
import ./state { database }

// Every change here is made at noon on this day, in UTC.
const today = day("2027-01-05")

fn note_by(author_id: Str, mark: Int = 3, owner: Str = "eli") -> Private<Note> {
  observation = observed("2026-05-01", mark)
  Private(owner, Note {
    author_id,
    observation,
    marked_on: today,
    saved_at: Moment.epoch(),
    is_edited: true,
    written_on: today,
    edited_on: today,
  })
}

fn response(text: Str, to_mark: Int = 3) -> Private<Response> {
  Private("eli", Response {
    text,
    answered: observed("2026-05-01", to_mark),
    saved_at: Moment.epoch(),
  })
}

fn review_by(signer_id: Str, notes: [KeptNote], rating: Int = 3) -> Private<Review> {
  (signed_on, signed_at) = (today, Moment.epoch())
  figures = figures_at_signing(notes, 2026, signed_on, rating)
  Private("eli", Review {
    year: 2026,
    rating,
    summary: "Fine",
    signer_id,
    signed_on,
    signed_at,
    notes,
    figures,
    reason: if footing.objection_to(figures.fit) is none { none } else { "It's deserved" },
  })
}

fn all_notes(db: State) -> List<KeptNote> { notes_of_year(db, "eli", 2026, are_withdrawn: false) }

fn acknowledgment(comment: Str) -> Private<Acknowledgment> {
  Private("eli", Acknowledgment { comment, saved_at: Moment.epoch() })
}

// Mia manages Eli, whose notebook has two notes of hers and one of Sam's. Sam has asked to manage
// Eli again, and Ann too.
fn sample_state() -> State {
  var sample = State {}
  sample.managers.put("eli", "mia")
  for id in ["ann", "eli", "mia", "sam"] { sample.addresses.put(id, "{id}@example.com") }
  for id in ["ann", "eli"] {
    sample.requests.put(("{id}@example.com", "sam"), state.Request {})
  }

  for id in ["mia", "sam"] { sample.notes.put(("eli", "by {id}"), note_by(id)) }
  sample.notes.put(("eli", "answered"), note_by("mia"))
  sample.responses.put(("eli", "answered"), response("No"))
  for id in ["read", "unread"] {
    sample.reviews.put(("eli", id), review_by("mia", all_notes(sample)))
  }

  sample.acknowledgments.put(("eli", "read"), acknowledgment("Unfair"))
  sample
}

fn is_allowed(user_id: Str, role: Role = :member, make_edit: fn(edit State)) -> Bool {
  passes(sample_state(), user_id, role, make_edit)
}

fn passes(before: State, user_id: Str, role: Role = :member, make_edit: fn(edit State)) -> Bool {
  var after = copy before
  var tx = saved_state.fake_tx(user_id, today.start_of_day() + 12h, role.rank())
  make_edit(edit after)
  saved_state.run_rules(before, after, edit tx)
  tx.broken_rule is none
}

test "only staff can set someone else's name or address" {
  expect not is_allowed("bo", db => db.addresses.put("ann", "bo@example.com"))
  expect is_allowed("ann", db => db.names.put("ann", "Ann"))
  expect not is_allowed("bo", db => db.names.put("ann", "Ann"))
  expect is_allowed("bo", :staff, db => db.names.put("ann", "Ann"))
}

test "once I've joined, nobody but me changes my name"
    with Fs, Disk, FileInfo, FileControl = system.FakeDisk.new() {
  (has_joined, role) = (each(true, false), each(Role.staff, Role.admin))
  var tx = saved_state.fake_tx("bo", today.start_of_day(), role.rank())
  with saved_state.Store = database.open(state.store_options) {
    password = if has_joined {
      members.hash_password("a-password", database)
    } else {
      members.no_password()
    }

    id = members.add_account(edit tx, "ann@example.com", password, database).id

    var before = State {}
    before.names.put(id, "Ann")
    var after = copy before
    if each(true, false) { after.names.put(id, "Anne") } else { after.names.remove(id) }
    saved_state.run_rules(before, after, edit tx)
    expect (tx.broken_rule is not none) == has_joined
  }
}

test "the name that I joined under is kept for good" {
  var before = sample_state()
  before.names.put("ann", "Ann")
  kept = each<state.UserName?>(none, "Ann", "Anne")
  expect passes(before, "ann", db => {
    db.names.put("ann", "Anne")
    if kept is some(name) { db.joined_as.put("ann", name) }
  }) == (kept == "Ann")

  expect not passes(before, "bo", :admin, db => db.joined_as.put("ann", "Ann"))

  before.joined_as.put("ann", "Annie")
  expect passes(before, "ann", db => db.names.put("ann", "Anne"))
  expect not passes(before, "ann", db => db.joined_as.put("ann", "Ann"))
  expect not passes(before, "ann", db => db.joined_as.remove("ann"))
}

test "an account keeps the address that it began with" {
  expect not is_allowed(each("ann", "bo"), :admin, db => db.addresses.put("ann", "mia@example.com"))
  expect not is_allowed("ann", :admin, db => db.addresses.remove("ann"))
  expect is_allowed("bo", :staff, db => db.addresses.remove("ann"))
}

test "only staff add an account" {
  expect not is_allowed("bo", db => db.add_person("bo", "Bo", "bo@example.com"))
  expect is_allowed(each("ann", "bo"), :staff, db => db.add_person("bo", "Bo", "bo@example.com"))
}

test "nobody is invited at an address outside ASCII" {
  expect not is_allowed("ann", :admin, db => db.add_person("bo", "Bo", "bö@example.com"))
  expect is_allowed("bo", :admin, db => db.add_person("bo", "Admin", "bö@example.com"))
}

test "nobody asks or is accepted from an address outside ASCII, but they keep their team" {
  var before = sample_state()
  for id in ["mia", "sam"] { before.addresses.put(id, "{id}@ex\u{430}mple.com") }
  expect not passes(before, "ann", db => db.managers.put("ann", "sam"))
  expect not passes(
    before,
    "sam",
    db => db.requests.put(("bo@example.com", "sam"), state.Request {}),
  )
  expect passes(before, "sam", db => db.requests.remove(("ann@example.com", "sam")))
  expect passes(before, "mia", db => db.notes.put(("eli", "new"), note_by("mia")))
  expect passes(before, "mia", db => db.managers.remove("eli"))
}

test "nobody asks or declines for someone else" {
  expect is_allowed("mia", db => db.requests.put(("ann@example.com", "mia"), state.Request {}))
  expect not is_allowed("ann", db => db.requests.put(("ann@example.com", "mia"), state.Request {}))
  expect is_allowed(each("ann", "sam"), db => db.requests.remove(("ann@example.com", "sam")))
  expect not is_allowed("eli", db => db.requests.remove(("ann@example.com", "sam")))
}

test "my manager asked, I accepted, and it isn't me" {
  expect is_allowed("ann", db => db.managers.put("ann", "sam"))
  expect not is_allowed(each("sam", "bo"), :admin, db => db.managers.put("ann", "sam"))
  for manager_id in ["ann", "mia"] {
    expect not is_allowed("ann", db => db.managers.put("ann", manager_id))
  }
}

test "a request counts in one direction, and only for whoever it was sent to" {
  expect not is_allowed("sam", db => db.managers.put("sam", "ann"))
  expect not is_allowed("bo", db => db.managers.put("bo", "sam"))
  expect not is_allowed("bo", :staff, db => {
    db.addresses.put("bo", "ann@example.com")
    db.managers.put("bo", "sam")
  })
}

test "my manager steps down, or other staff remove them" {
  expect is_allowed("mia", db => db.managers.remove("eli"))
  expect is_allowed("bo", :staff, db => db.managers.remove("eli"))
  expect not is_allowed("bo", db => db.managers.remove("eli"))
  expect not is_allowed("eli", :admin, db => db.managers.remove("eli"))
  expect not is_allowed("eli", db => db.managers.put("eli", "sam"))
}

test "only my manager changes notes, and only their own" {
  expect is_allowed("mia", db => db.notes.put(("eli", each("new", "by mia")), note_by("mia", 1)))
  expect is_allowed("mia", db => db.notes.remove(("eli", "by mia")))
  expect not is_allowed("mia", db => db.notes.put(("eli", "new"), note_by("sam")))
  expect not is_allowed("mia", db => db.notes.put(("eli", "new"), note_by("mia", owner: "ann")))
  expect not is_allowed("mia", db => db.notes.put(("eli", "by sam"), note_by("mia")))
  expect not is_allowed("mia", db => db.notes.remove(("eli", "by sam")))
  for id in ["eli", "sam"] {
    expect not is_allowed(id, :admin, db => db.notes.put(("eli", "new"), note_by(id)))
    expect not is_allowed(id, :admin, db => db.notes.put(("eli", "by sam"), note_by("sam", 5)))
  }
}

// Whether Mia may save `note` in place of `was`.
fn may_save(was: Note?, note: Note?) -> Bool {
  var before = sample_state()
  if was is some(saved) { before.notes.put(("eli", "edited"), Private("eli", saved)) }
  passes(before, "mia", db => match note {
    some(edited) => db.notes.put(("eli", "edited"), Private("eli", edited))
    none => db.notes.remove(("eli", "edited"))
  })
}

fn marked_in_may() -> Note {
  Note { ..inside(note_by("mia")), marked_on: day("2026-05-02"), is_edited: false, edited_on: none }
}

test "a new note, date or mark is marked today, give or take a time zone" {
  (was, observation) = each<(Note?, Observation)>(
    (none, observed("2026-05-01", 3)),
    (some(marked_in_may()), observed("2026-05-01", 1)),
    (some(marked_in_may()), observed("2026-04-30", 3)),
  )

  note = Note {
    ..marked_in_may(),
    observation,
    is_edited: was is not none,
    edited_on: was.map(_ => today),
  }

  dates = ["2026-05-02", "2027-01-03", "2027-01-04", "2027-01-05", "2027-01-06", "2027-01-07"]
  expect dates.filter(date => may_save(was, Note { ..note, marked_on: day(date) }))
    == ["2027-01-04", "2027-01-05", "2027-01-06"]
}

test "a note is only given a date from this year or last" {
  older = Note { ..inside(note_by("mia")), observation: observed("2025-12-31", 3) }
  expect not may_save(none, older)
  expect not may_save(older, Note { ..older, observation: observed("2025-12-30", 3) })
  expect may_save(older, Note { ..older, observation: observed("2026-01-01", 3) })
  expect may_save(older, Note { ..older, observation: observed("2025-12-31", 4) })
}

test "a reworded note keeps the day that it was marked, and says that it's edited" {
  was = marked_in_may()
  reworded = Note {
    ..was,
    observation: Observation { ..was.observation, text: "No" },
    is_edited: true,
    edited_on: today,
  }

  expect may_save(was, reworded)
  expect not may_save(was, Note { ..reworded, marked_on: today })
  expect not may_save(each(was, reworded), Note { ..reworded, is_edited: false })
}

test "an edit is dated today, give or take a time zone, and a withdrawal isn't an edit" {
  was = Note { ..inside(note_by("mia")), edited_on: each<Date?>(none, day("2026-06-01")) }
  edited = Note { ..was, observation: Observation { ..was.observation, quality: :craft } }
  dates = ["2027-01-03", "2027-01-04", "2027-01-05", "2027-01-06", "2027-01-07"]
  expect not may_save(was, edited)
  expect dates.filter(date => may_save(was, Note { ..edited, edited_on: day(date) }))
    == ["2027-01-04", "2027-01-05", "2027-01-06"]

  withdrawn = Note { ..was, is_withdrawn: true }
  expect may_save(was, withdrawn) and not may_save(was, Note { ..withdrawn, edited_on: today })
}

test "a note keeps the day that it was first written" {
  note = copy inside(note_by("mia"))
  older = Note { ..note, written_on: each<Date?>(none, day("2027-01-03"), day("2027-01-07")) }
  expect may_save(none, note) and not may_save(none, older)
  expect not may_save(older, note)
}

fn dated(date: Str, mark: Int) -> DatedMark { DatedMark { date: day(date), mark } }

test "a date or mark that's changed after seven days is kept, give or take a time zone" {
  written_on = each<Date?>(none, day("2026-12-27"), day("2026-12-28"))
  was = Note { ..inside(note_by("mia")), written_on }
  changed = Note { ..was, observation: each(observed("2026-05-01", 1), observed("2026-06-01", 3)) }
  expect may_save(was, changed) == (written_on == day("2026-12-28"))
  expect may_save(was, Note { ..changed, original: dated("2026-05-01", 3) })
  for made_up in [dated("2026-05-01", 1), dated("2026-06-01", 3)] {
    expect not may_save(was, Note { ..changed, original: made_up })
  }
}

test "an original is kept for good, and only a new date or mark makes one" {
  plain = copy inside(note_by("mia"))
  was = Note { ..plain, original: dated("2026-04-01", 2) }
  expect not may_save(each<Note?>(none, plain), was)

  later = each(
    Note { ..was, observation: observed("2026-04-01", 2) },
    Note { ..was, observation: observed("2026-05-01", 5) },
    Note { ..was, is_withdrawn: true },
  )
  expect may_save(was, later)
  for original in [none, some(dated("2026-05-01", 3))] {
    expect not may_save(was, Note { ..later, original })
  }
}

test "a note only leaves its year within seven days, give or take a time zone" {
  written_on = each<Date?>(none, day("2026-12-27"), day("2026-12-28"))
  was = Note { ..inside(note_by("mia")), written_on, original: dated("2026-04-01", 2) }
  may_leave = written_on == day("2026-12-28")
  expect may_save(was, none) == may_leave
  expect may_save(was, Note { ..was, observation: observed("2027-01-02", 3) }) == may_leave
  expect may_save(was, Note { ..was, observation: observed("2026-12-31", 3) })
}

test "a note with a response stays in its year, however new it is" {
  moved = Private("eli", Note { ..inside(note_by("mia")), observation: observed("2027-01-02", 3) })
  expect is_allowed("mia", db => db.notes.put(("eli", "by mia"), moved))
  expect not is_allowed("mia", db => db.notes.put(("eli", "answered"), moved))
}

test "a withdrawn note stays as it was" {
  standing = marked_in_may()
  withdrawn = Note { ..standing, is_withdrawn: true }
  reworded = Note {
    ..withdrawn,
    observation: Observation { ..standing.observation, text: "No" },
    is_edited: true,
    edited_on: today,
  }

  expect may_save(standing, withdrawn) and may_save(withdrawn, none)
  expect not may_save(withdrawn, standing)
  expect not may_save(withdrawn, reworded) and not may_save(standing, reworded)
  expect not may_save(withdrawn, Note { ..withdrawn, saved_at: withdrawn.saved_at + 1h })
}

test "only I can change my responses" {
  for id in ["eli", "mia"] {
    for note_id in ["answered", "by mia"] {
      expect is_allowed(id, db => db.responses.put(("eli", note_id), response("Yes")))
        == (id == "eli")
    }

    expect is_allowed(id, db => db.responses.remove(("eli", "answered"))) == (id == "eli")
  }
}

test "no change deletes a note from under a response, whether that's old, edited or new" {
  expect not is_allowed("mia", db => db.notes.remove(("eli", "answered")))

  // Only someone who managed themselves could change a note and its response at once.
  (id, has_response) = each(("answered", true), ("by mia", false))
  var before = sample_state()
  before.managers.put("eli", "eli")
  before.notes.put(("eli", id), note_by("eli"))
  expect passes(before, "eli", db => db.notes.remove(("eli", id))) == not has_response
  expect passes(before, "eli", db => db.responses.put(("eli", id), response("Yes")))
  expect not passes(before, "eli", db => {
    db.responses.put(("eli", id), response("Yes"))
    db.notes.remove(("eli", id))
  })
}

test "a response keeps the wording that it first answered" {
  expect not is_allowed("eli", db => db.responses.put(("eli", "no note"), response("Yes")))
  for note_id in ["answered", "by mia"] {
    expect not is_allowed(
      "eli",
      db => db.responses.put(("eli", note_id), response("Yes", to_mark: 5)),
    )
  }
}

test "my words are saved with the note as it stood then" {
  var before = sample_state()
  before.notes.put(("eli", "answered"), note_by("mia", 5))
  answered_again = each<Observation?>(none, observed("2026-05-01", 4), observed("2026-05-01", 5))
  edited = Private("eli", Response { ..inside(response("Yes")), answered_again })
  expect passes(before, "eli", db => db.responses.put(("eli", "answered"), edited))
    == (answered_again?.mark == 5)
}

test "a draft belongs to whoever wrote it" {
  (key_id, owner) = (each("mia", "sam"), each("mia", "eli"))
  draft = Private(owner, ReviewDraft { proposal: Proposal {} })
  expect is_allowed("mia", db => db.drafts.put((key_id, "eli", 2026), draft))
    == (key_id == "mia" and owner == "mia")
}

test "only my manager signs a review, and it's final" {
  notes = all_notes(sample_state())
  expect is_allowed("mia", db => db.reviews.put(("eli", "new"), review_by("mia", notes)))
  expect not is_allowed(
    each("mia", "sam"),
    db => db.reviews.put(("eli", "new"), review_by("sam", notes)),
  )
  expect not is_allowed("mia", db => db.reviews.put(("eli", "read"), review_by("mia", notes, 1)))
  expect not is_allowed(each("mia", "eli"), :admin, db => db.reviews.remove(("eli", "read")))
}

test "a review can't be backdated" {
  review = copy inside(review_by("mia", all_notes(sample_state())))
  backdated = Private("eli", Review { ..review, signed_on: day("2026-12-31") })
  expect not is_allowed("mia", db => db.reviews.put(("eli", "new"), backdated))
}

test "a review holds every note that counted, as it stood" {
  notes = all_notes(sample_state())
  expect notes.size == 3
  for doctored in [
    notes.filter(it => it.id != "by sam"),
    notes.map(it => KeptNote { ..it, response: none }),
  ] {
    expect not is_allowed("mia", db => db.reviews.put(("eli", "new"), review_by("mia", doctored)))
  }
}

test "a review counts no withdrawn note, and holds none from another year or notebook" {
  var before = sample_state()
  notes = all_notes(before)
  note = copy notes[0].note
  (key, stray) = each(
    (("eli", "withdrawn"), Note { ..note, is_withdrawn: true }),
    (("eli", "older"), Note { ..note, observation: observed("2025-12-31", 3) }),
    (("elias", "other"), note),
  )
  before.notes.put(key, Private(key.0, stray))

  extra: List<KeptNote> = [KeptNote { id: key.1, note: stray, response: none }]
  expect may_sign(before, notes, withdrawn: []) == (not stray.is_withdrawn)
  expect may_sign(before, notes, withdrawn: extra) == stray.is_withdrawn
  expect not may_sign(before, notes + extra, withdrawn: [])
  expect not may_sign(before, notes + extra, withdrawn: extra)
}

test "a review holds a withdrawn note's response too" {
  var before = sample_state()
  note = Note { ..inside(note_by("mia")), is_withdrawn: true }
  before.notes.put(("eli", "answered"), Private("eli", note))
  counted = all_notes(before)
  kept = KeptNote { id: "answered", note, response: copy inside(response("No")) }
  expect may_sign(before, counted, withdrawn: [kept])
  expect not may_sign(before, counted, withdrawn: [KeptNote { ..kept, response: none }])
}

fn may_sign(before: State, notes: [KeptNote], withdrawn: [KeptNote]) -> Bool {
  review = Private("eli", Review { ..inside(review_by("mia", notes)), withdrawn })
  passes(before, "mia", db => db.reviews.put(("eli", "new"), review))
}

test "a review keeps the names of its employee, its signer and its notes' authors" {
  var before = sample_state()
  for id in ["eli", "mia", "sam"] { before.names.put(id, "The real {id}") }
  notes = all_notes(before)
  review = Review {
    ..inside(review_by("mia", notes)),
    employee_name: "The real eli",
    signer_name: "The real mia",
  }

  expect passes(before, "mia", db => db.reviews.put(("eli", "new"), Private("eli", review)))

  name = each<Text?>(none, "The real mia", "The real eli")
  for doctored in [
    Review { ..review, employee_name: name },
    Review { ..review, signer_name: name },
    Review { ..review, notes: notes.map(it => KeptNote { ..it, author_name: name }) },
  ] {
    expect passes(before, "mia", db => db.reviews.put(("eli", "new"), Private("eli", doctored)))
      == (doctored == review)
  }
}

test "a review's figures are those of its notes" {
  notes = all_notes(sample_state())
  figures = each(
    figures_at_signing(notes[1..], 2026, today, 3),
    figures_at_signing(notes, 2026, day("2026-05-01"), 3),
    figures_at_signing(notes, 2026, today, 5),
  )

  // It has a reason if these figures call for one, so that only they can be at fault.
  reason: Words? = if footing.objection_to(figures.fit) is none { none } else { "It's deserved" }
  doctored = Private("eli", Review { ..inside(review_by("mia", notes)), figures, reason })
  expect not is_allowed("mia", db => db.reviews.put(("eli", "new"), doctored))
}

test "a review has a reason just if its rating needs one" {
  // In turn, the rating agrees, hangs on one note, is off, leans on December and rests on it.
  (date, mark, rating, is_needed) = each(
    ("2026-08-01", 3, 3, false),
    ("2026-08-01", 5, 4, false),
    ("2026-08-01", 3, 5, true),
    ("2026-12-20", 5, 5, true),
    ("2026-12-20", 5, 4, true),
  )

  var before = sample_state()
  note = Note { ..inside(note_by("mia")), observation: observed(date, mark) }
  before.notes.put(("eli", "later"), Private("eli", note))
  reason = each<Words?>(none, "It's deserved")
  review = Private("eli", Review { ..inside(review_by("mia", all_notes(before), rating)), reason })
  expect passes(before, "mia", db => db.reviews.put(("eli", "new"), review))
    == ((reason is not none) == is_needed)
}

test "only I acknowledge my review, and it's final" {
  fair = acknowledgment("Fair")
  expect is_allowed("eli", db => db.acknowledgments.put(("eli", "unread"), fair))
  expect not is_allowed("mia", db => db.acknowledgments.put(("eli", "unread"), fair))
  expect not is_allowed(each("eli", "mia"), db => db.acknowledgments.put(("eli", "read"), fair))
  expect not is_allowed("eli", db => db.acknowledgments.remove(("eli", "read")))
}
