// What an employee says back. These only ever open the user's own notebook.
import calls { Edit, Seen }
import server/backend { Now, User }
import ../share/marks { Observation, Words }
import ./access
import ./records { Response }
import ./state { State }

export mutation add(
  user: User,
  edit db: State,
  now: Now,
  note_id: Text,
  seen: Seen<Observation>,
  text: Words,
) {
  notebook = access.open(db, user, user.id)
  note = notebook.note(db, note_id)
  if notebook.response(db, note_id) is not none {
    fail calls.invalid("You've already responded to this note. Edit that response instead.")
  }

  seen.check_unchanged(note.observation)
  response = Response { text, answered: note.observation, saved_at: now }
  db.responses.insert(notebook.key(note_id), notebook.seal(response))
}

export mutation update(
  user: User,
  edit db: State,
  now: Now,
  note_id: Text,
  seen: Seen<Observation>,
  change: Edit<Words>,
) -> Words {
  notebook = access.open(db, user, user.id)
  saved = notebook.response(db, note_id) else fail calls.not_found(is_gone)
  text = change.over(saved.text)
  if text == saved.text { return text }

  wording = notebook.note(db, note_id).observation
  seen.check_unchanged(wording)
  answered_again = if wording == saved.answered { none } else { some(wording) }
  response = Response { ..saved, text, answered_again, saved_at: now }
  db.responses.put(notebook.key(note_id), notebook.seal(response))
  text
}

export mutation delete(user: User, edit db: State, note_id: Text, seen: Seen<Words>) {
  notebook = access.open(db, user, user.id)
  saved = notebook.response(db, note_id) else fail calls.not_found(is_gone)
  seen.check_unchanged(saved.text)
  db.responses.remove(notebook.key(note_id))
}

const is_gone = "That response has been deleted."
