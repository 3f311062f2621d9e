// Notes as the page is sent them.
import time { Year }
import ../share/assessment { Evidence }
import ../share/marks { Observation, Words }
import ./access { Notebook }
import ./account
import ./records { Note, Response }
import ./state { State }

pub data ShownResponse { text: Words, answered: Observation, saved_at: Moment }

pub data Entry {
  key id: Text,
  author: Text,
  evidence: Evidence,
  is_edited: Bool,
  is_withdrawn: Bool,
  response: ShownResponse?,
  may_change: Bool,
}

pub fn current(db: State, notebook: Notebook, id: Str, note: Note) -> Entry {
  Entry {
    id,
    author: account.name_of(db, note.author_id),
    evidence: Evidence { observation: note.observation, marked_on: note.marked_on },
    is_edited: note.is_edited,
    is_withdrawn: note.is_withdrawn,
    response: notebook.response(db, id).map(it => shown_response(it)),
    may_change: notebook.may_change(note),
  }
}

fn shown_response(response: Response) -> ShownResponse {
  ShownResponse { text: response.text, answered: response.answered, saved_at: response.saved_at }
}

// The latest date comes first.
pub fn of_year(db: State, notebook: Notebook, year: Year) -> List<Entry> {
  notebook.notes(db)
    .filter(((_, note)) => note.year() == year)
    .map(((id, note)) => current(db, notebook, id, note))
    .sorted_by(entry => entry.evidence.observation.date)
    .reversed()
}
