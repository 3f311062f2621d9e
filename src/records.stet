// What a notebook holds.
import time { Date }
import ../share/marks { Observation }

// `marked_on` is the last day on which its date or its mark was set.
pub data Note {
  author_id: Text,
  observation: Observation,
  marked_on: Date,
  saved_at: Moment,
  is_edited: Bool = false,
} where observation.date <= marked_on

pub fn Note.year(self) -> time.Year { @observation.date.year }
