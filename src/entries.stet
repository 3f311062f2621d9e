// Notes as the page is sent them.
import time { Year }
import ../share/assessment { Evidence }
import ./access { Notebook }
import ./account
import ./records { Note }
import ./state { State }

pub data Entry { key id: Text, author: Text, evidence: Evidence, is_edited: Bool, may_change: Bool }

pub fn current(db: State, notebook: Notebook, id: Str, note: Note) -> Entry {
  Entry {
    id,
    author: account.name_of(db, note.author_id),
    evidence: Evidence { observation: note.observation, marked_on: note.marked_on },
    is_edited: note.is_edited,
    may_change: notebook.may_change(note),
  }
}

// The latest date comes first.
pub fn of_year(db: State, notebook: Notebook, year: Year) -> List<Entry> {
  notebook.notes(db)
    .filter(((_, note)) => note.year() == year)
    .map(((id, note)) => current(db, notebook, id, note))
    .sorted_by(entry => entry.evidence.observation.date)
    .reversed()
}
