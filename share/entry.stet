// A note as the page is sent it.
import time { Date }
import ./assessment { Evidence }
import ./marks { DatedMark, Observation, Words }

pub data ShownResponse {
  text: Words,
  answered: Observation,
  answered_again: Observation?,
  saved_at: Moment,
}

// `original` is only sent while it differs from the note's present date and mark.
pub data Entry {
  key id: Text,
  author: Text,
  evidence: Evidence,
  written_on: Date?,
  is_edited: Bool,
  edited_on: Date?,
  original: DatedMark?,
  is_withdrawn: Bool,
  response: ShownResponse?,
  may_change: Bool = false,
  may_respond: Bool = false,
}

// What's compared to tell if a screen is out of date. A new name isn't a change to a note.
pub fn Entry.without_name(self) -> Entry { Entry { ..self, author: "" } }
