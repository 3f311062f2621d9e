// Turns saved notes into the entries that the page is sent.
import time { Year }
import ../share/entry { Entry, ShownResponse }
import ./access { Notebook }
import ./account
import ./records { KeptNote, Note, Response }
import ./state { State }

spec fn shows(entry: Entry, id: Str, author: Str, note: Note, response: Response?) -> Bool {
  entry.id == id
    and entry.evidence.observation == note.observation
    and entry.evidence.marked_on == note.marked_on
    and entry.author == author
    and entry.written_on == note.written_on
    and entry.is_edited == note.is_edited
    and entry.edited_on == note.edited_on
    and entry.original
      == (if note.original is some(it)
          and (it.date, it.mark) != (note.observation.date, note.observation.mark) {
            note.original
          } else {
            none
          })
    and entry.is_withdrawn == note.is_withdrawn
    and entry.response?.text == response?.text
    and entry.response?.answered == response?.answered
    and entry.response?.answered_again == response?.answered_again
}

fn entry_for(id: Str, author: Str, note: Note, response: Response?) -> Entry {
  claim shows(result, id, author, note, response)

  Entry {
    id,
    author,
    evidence: note.evidence(),
    written_on: note.written_on,
    is_edited: note.is_edited,
    edited_on: note.edited_on,
    original: if note.original == note.observation.dated_mark() { none } else { note.original },
    is_withdrawn: note.is_withdrawn,
    response: response.map(it => shown_response(it)),
  }
}

fn shown_response(response: Response) -> ShownResponse {
  Response { text, answered, answered_again, saved_at } = response
  ShownResponse { text, answered, answered_again, saved_at }
}

pub fn current(db: State, notebook: Notebook, id: Str, note: Note) -> Entry {
  claim shows(result, id, account.name_of(db, note.author_id), note, notebook.response(db, id))

  entry = entry_for(id, account.name_of(db, note.author_id), note, notebook.response(db, id))
  Entry { ..entry, may_change: notebook.may_change(note), may_respond: notebook.is_own() }
}

pub fn of_year(db: State, notebook: Notebook, year: Year) -> List<Entry> {
  // The page is sent each of the year's notes once, as it's saved, and no others.
  claim is_permutation(
    result,
    notebook.notes(db)
      .filter(((_, note)) => note.observation.date.year == year)
      .map(((id, note)) => current(db, notebook, id, note)),
  )

  notes = notebook.notes(db).filter(((_, note)) => note.year() == year)
  latest_first(notes.map(((id, note)) => current(db, notebook, id, note)))
}

pub fn as_kept(db: State, notes: [KeptNote]) -> List<Entry> {
  claim is_permutation(result, notes.map(kept => kept_entry(db, kept)))

  latest_first(notes.map(kept => kept_entry(db, kept)))
}

// A review's notes depend on nothing else that's saved than what it calls people.
pub proof fn kept_alike(first: State, second: State, notes: [KeptNote]) {
  require every id: Text, name: Text? {
    account.name_as_signed(first, id, name) == account.name_as_signed(second, id, name)
  }

  claim identical(as_kept(first, notes), as_kept(second, notes))

  prove identical(
    notes.map(kept => kept_entry(first, kept)),
    notes.map(kept => kept_entry(second, kept)),
  )
}

fn kept_entry(db: State, kept: KeptNote) -> Entry {
  spec as_signed = account.name_as_signed(db, kept.note.author_id, kept.author_name)
  claim shows(result, kept.id, as_signed, kept.note, kept.response)

  author = account.name_as_signed(db, kept.note.author_id, kept.author_name)
  entry_for(kept.id, author, kept.note, kept.response)
}

fn latest_first(entries: [Entry]) -> List<Entry> {
  entries.sorted_by(entry => entry.evidence.observation.date).reversed()
}
