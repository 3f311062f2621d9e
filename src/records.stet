// What a notebook holds.
import time { Date }
import ../share/marks { Observation, Words }

// `marked_on` is the last day on which its date or its mark was set.
pub data Note {
  author_id: Text,
  observation: Observation,
  marked_on: Date,
  saved_at: Moment,
  is_edited: Bool = false,
  is_withdrawn: Bool = false,
} where observation.date <= marked_on

pub fn Note.year(self) -> time.Year { @observation.date.year }

// `answered` is the note as it stood when the employee responded. Without it, a manager could turn
// "I agree" into a confession by rewriting the note.
pub data Response { text: Words, answered: Observation, saved_at: Moment }
