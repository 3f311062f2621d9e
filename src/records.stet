// What a notebook holds.
import time { Date }
import ../share/assessment { Evidence }
import ../share/marks { Mark, Observation, Proposal, Summary, Words }

// `marked_on` is the last day on which its date or its mark was set.
pub data Note {
  author_id: Text,
  observation: Observation,
  marked_on: Date,
  saved_at: Moment,
  is_edited: Bool = false,
  is_withdrawn: Bool = false,
} where observation.date <= marked_on

pub fn Note.year(self) -> time.Year { @observation.date.year }

pub fn Note.evidence(self) -> Evidence {
  claim result.observation == @observation and result.marked_on == @marked_on

  Evidence { observation: @observation, marked_on: @marked_on }
}

// `answered` is the note as it stood when the employee responded. Without it, a manager could turn
// "I agree" into a confession by rewriting the note.
pub data Response { text: Words, answered: Observation, saved_at: Moment }

pub data ReviewDraft { proposal: Proposal }

// A review holds copies, so nothing that happens in the notebook afterward can reach them.
pub data KeptNote { id: Text, note: Note, response: Response? }

pub data Review {
  year: time.Year,
  rating: Mark,
  summary: Summary,
  signer_id: Text,
  signed_on: Date,
  signed_at: Moment,
  notes: List<KeptNote>,
} where not notes.is_empty() and not summary.is_blank()

// This says that the employee has read their review, and not that they agree with it.
pub data Acknowledgment { comment: Summary, saved_at: Moment }
