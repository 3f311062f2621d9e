// What a manager does with their notes.
import calls { Edit, Seen }
import time { Date }
import server/backend { Now, ServerZone, Tx, User }
import ../share/entry { Entry }
import ../share/first_week { is_in_first_week }
import ../share/marks { DatedMark, Observation }
import ./access { Notebook }
import ./calendar
import ./entries
import ./records { Note }
import ./rules { saved_note, saved_response }
import ./state { State }

const max_notes_a_year = 500

// This spells out the seven days, so that a slip in the code's own count is noticed.
spec fn may_leave_year(db: State, employee_id: Text, id: Text, today: Date) -> Bool {
  written_on = saved_note(db, employee_id, id)?.written_on else return false
  written_on.day_number() <= today.day_number() <= written_on.day_number() + 7
    and saved_response(db, employee_id, id) is none
}

spec fn original_after(was: Note, edited: Observation, today: Date) -> DatedMark? {
  (date, mark) = (was.observation.date, was.observation.mark)
  is_in_time = was.written_on is some(first)
    and first.day_number() <= today.day_number() <= first.day_number() + 7
  if was.original is not none or is_in_time or (edited.date, edited.mark) == (date, mark) {
    return was.original
  }

  DatedMark { date, mark }
}

export mutation add(
  user: User,
  edit db: State,
  edit tx: Tx,
  now: Now,
  zone: ServerZone,
  employee_id: Text,
  observation: Observation,
) -> Text {
  claim if succeeds {
    saved_note(db, employee_id, result) is some(added)
      and added.observation == observation
      and added.marked_on == zone.to_local(now).date
      and added.written_on == zone.to_local(now).date
      and not added.is_withdrawn
  }

  notebook = access.open_as_manager(db, user, employee_id)
  today = calendar.today(zone, now)
  check_has_happened(observation.date, today)
  check_is_recent(observation.date, today)
  check_has_room(db, notebook, observation.date.year)

  id = tx.new_id()
  note = Note {
    author_id: user.id,
    observation,
    marked_on: today,
    saved_at: now,
    written_on: today,
  }

  spec written = note
  db.notes.insert(notebook.key(id), notebook.seal(note))

  // Without this, the proof only passes after a long search.
  prove identical(saved_note(db, employee_id, id), some(written))

  id
}

export mutation update(
  user: User,
  edit db: State,
  now: Now,
  zone: ServerZone,
  employee_id: Text,
  id: Text,
  change: Edit<Observation>,
) -> Observation {
  claim if succeeds {
    saved_note(old db, employee_id, id) is some(was)
      and saved_note(db, employee_id, id) is some(edited)
      and edited.observation == result
      and edited.marked_on
        == if (result.date, result.mark) == (was.observation.date, was.observation.mark) {
          was.marked_on
        } else {
          zone.to_local(now).date
        }
  }

  claim if succeeds and saved_note(old db, employee_id, id) is some(was) {
    result == was.observation
      or saved_note(db, employee_id, id)?.edited_on == zone.to_local(now).date
  }

  claim if succeeds and saved_note(old db, employee_id, id) is some(was) {
    result.date.year == was.observation.date.year
      or may_leave_year(old db, employee_id, id, zone.to_local(now).date)
  }

  claim if succeeds and saved_note(old db, employee_id, id) is some(was) {
    saved_note(db, employee_id, id)?.original
      == original_after(was, result, zone.to_local(now).date)
  }

  notebook = access.open_as_manager(db, user, employee_id)
  saved = notebook.note_to_change(db, id)
  if saved.is_withdrawn {
    fail calls.invalid("This note has been withdrawn, so it can't be edited.")
  }

  observation = change.over(saved.observation)
  if observation == saved.observation { return observation }

  today = calendar.today(zone, now)
  check_new_date(db, notebook, id, saved, observation.date, today)

  note = after_edit(saved, observation, now, today)
  spec written = note
  db.notes.put(notebook.key(id), notebook.seal(note))

  // The claim about the day of an edit isn't proved without this.
  prove identical(saved_note(db, employee_id, id), some(written))

  observation
}

fn after_edit(saved: Note, observation: Observation, now: Moment, today: Date) -> Note {
  earlier = saved.observation.dated_mark()
  is_remarked = observation.dated_mark() != earlier
  is_first_late_change =
    is_remarked and saved.original is none and not is_in_first_week(saved.written_on, today)

  Note {
    ..saved,
    observation,
    // Otherwise a mark that's lowered in December would pass for one that was given in March.
    marked_on: if is_remarked { today } else { saved.marked_on },
    saved_at: now,
    is_edited: true,
    edited_on: today,
    original: if is_first_late_change { some(earlier) } else { saved.original },
  }
}

export mutation delete(
  user: User,
  edit db: State,
  now: Now,
  zone: ServerZone,
  employee_id: Text,
  seen: Seen<Entry>,
) {
  claim if succeeds {
    may_leave_year(old db, employee_id, seen.value.id, zone.to_local(now).date)
  }

  id = seen.value.id
  notebook = access.open_as_manager(db, user, employee_id)
  saved = notebook.note_to_change(db, id)
  check_unchanged(seen, entries.current(db, notebook, id, saved))
  if reason_to_stay(db, notebook, id, saved, calendar.today(zone, now)) is some(reason) {
    advice = if saved.is_withdrawn { "" } else { " Withdraw it instead." }
    fail calls.invalid("{reason}, so it can't be deleted.{advice}")
  }

  db.notes.remove(notebook.key(id))
}

// The note stops counting, but it stays readable, and so does its response.
export mutation withdraw(
  user: User,
  edit db: State,
  now: Now,
  employee_id: Text,
  seen: Seen<Entry>,
) {
  id = seen.value.id
  notebook = access.open_as_manager(db, user, employee_id)
  saved = notebook.note_to_change(db, id)
  check_unchanged(seen, entries.current(db, notebook, id, saved))
  if saved.is_withdrawn { return }

  db.notes.put(notebook.key(id), notebook.seal(Note { ..saved, is_withdrawn: true, saved_at: now }))
}

fn check_unchanged(seen: Seen<Entry>, current: Entry) {
  Seen.of(seen.value.without_name()).check_unchanged(current.without_name())
}

// Why a note can't be deleted or redated into another year, or none if it can.
fn reason_to_stay(db: State, notebook: Notebook, id: Str, note: Note, today: Date) -> Text? {
  if db.responses.has(notebook.key(id)) { return "This note has a response" }
  if not is_in_first_week(note.written_on, today) {
    return "This note is past its first seven days"
  }

  none
}

// Refuses an edit that gives a saved note a date that it can't have.
fn check_new_date(db: State, notebook: Notebook, id: Str, saved: Note, date: Date, today: Date) {
  check_has_happened(date, today)
  if date != saved.observation.date { check_is_recent(date, today) }
  if date.year == saved.year() { return }

  if reason_to_stay(db, notebook, id, saved, today) is some(reason) {
    fail calls.invalid("{reason}, so its date has to stay in {saved.year()}.", field: "date")
  }

  check_has_room(db, notebook, date.year)
}

fn check_has_happened(date: Date, today: Date) {
  if date > today {
    fail calls.invalid("A note can't be dated in the future.", field: "date")
  }
}

fn check_is_recent(date: Date, today: Date) {
  if date.year < today.year - 1 {
    fail calls.invalid("Choose a date from this year or last year.", field: "date")
  }
}

fn check_has_room(db: State, notebook: Notebook, year: time.Year) {
  if notebook.notes(db).count(((_, note)) => note.year() == year) >= max_notes_a_year {
    fail calls.invalid("This notebook is full for {year}, with {max_notes_a_year} notes.")
  }
}
