// What a notebook holds.
import time { Date }
import server/store
import ../share/assessment { Evidence, Fit, ReviewFigures, assess }
import ../share/footing { fit_of }
import ../share/marks { DatedMark, Mark, Observation, Proposal, Summary, Words }
import ../share/scores { QualityFigures, Score }
import ./old_reviews { ReviewV1 }

// `marked_on` is the last day on which its date or its mark was set. `written_on` is the day that
// it was first saved, and `edited_on` the day of its last edit. Each of those two is none if it
// came before such days were kept, so an edited note may have no `edited_on`. `original` is the
// date and mark that it had before either was first changed after its seven days.
pub data Note {
  author_id: Text,
  observation: Observation,
  marked_on: Date,
  saved_at: Moment,
  is_edited: Bool = false,
  is_withdrawn: Bool = false,
  written_on: Date? = none,
  edited_on: Date? = none,
  original: DatedMark? = none,
} where observation.date <= marked_on

pub fn Note.year(self) -> time.Year { @observation.date.year }

pub fn Note.evidence(self) -> Evidence {
  claim result.observation == @observation and result.marked_on == @marked_on

  Evidence { observation: @observation, marked_on: @marked_on }
}

// `answered` is the note as it stood when the employee responded. Without it, a manager could turn
// "I agree" into a confession by rewriting the note. `answered_again` is the note as it stood when
// they last edited their response, if that was different.
pub data Response {
  text: Words,
  answered: Observation,
  saved_at: Moment,
  answered_again: Observation? = none,
}

// The wording that its present text is shown as answering.
pub fn Response.last_answered(self) -> Observation { @answered_again else @answered }

pub data ReviewDraft { proposal: Proposal }

// A review holds copies, so nothing that happens in the notebook afterward can reach them.
pub data KeptNote { id: Text, note: Note, response: Response?, author_name: Text? = none }

// It keeps its figures and findings too, so a change to the arithmetic can't reach it either.
pub fn figures_at_signing(
  notes: [KeptNote],
  year: time.Year,
  signed_on: Date,
  rating: Mark,
) -> ReviewFigures {
  // The rules and the code both call this, so only these claims would notice a mistake in it.
  claim result.assessed == assess(notes.map(kept => kept.note.evidence()), year, signed_on)
  claim result.fit == fit_of(notes.map(kept => kept.note.evidence()), year, signed_on, rating)
  claim result.qualities == scores.by_quality(notes.map(kept => kept.note.observation))

  // A review never goes without its result, or without saying how its rating stands to that.
  claim notes.is_empty() or (result.assessed.result is not none and result.fit is not none)

  evidence = notes.map(kept => kept.note.evidence())
  assessed = assess(evidence, year, signed_on)
  qualities = scores.by_quality(notes.map(kept => kept.note.observation))
  ReviewFigures { assessed, fit: fit_of(evidence, year, signed_on, rating), qualities }
}

// `notes` are those that counted, and `withdrawn` are the rest of its year's. A review from before
// those were kept has none. It has a `reason` only if its rating needed one when it was signed.
// Its names, and its notes' `author_name`, are as they were at signing. Older reviews kept none.
pub data Review {
  year: time.Year,
  rating: Mark,
  summary: Summary,
  signer_id: Text,
  signed_on: Date,
  signed_at: Moment,
  notes: List<KeptNote>,
  figures: ReviewFigures,
  withdrawn: List<KeptNote> = [],
  reason: Words? = none,
  employee_name: Text? = none,
  signer_name: Text? = none,
} where not notes.is_empty() and not summary.is_blank()

pub Review is store.Row {
  version = 2
  fn upgrade(take old: ReviewV1) -> Review { old_reviews.with_figures(old) }
}

// A review without its notes, which can take megabytes. This is what a list of reviews holds.
pub data Verdict {
  year: time.Year,
  rating: Mark,
  summary: Summary,
  signer_id: Text,
  signer_name: Text?,
  signed_on: Date,
  signed_at: Moment,
  result: Score?,
  fit: Fit?,
}

pub fn Review.verdict(self) -> Verdict {
  Review { year, rating, summary, signer_id, signer_name, signed_on, signed_at, figures, .. } = self
  Verdict {
    year,
    rating,
    summary,
    signer_id,
    signer_name,
    signed_on,
    signed_at,
    result: figures.assessed.result,
    fit: figures.fit,
  }
}

// Whether it was signed too early to cover more than part of its year.
pub fn Verdict.is_partial(self) -> Bool { @signed_on < Date { year: @year, month: 10, day: 1 } }

// This says that the employee has read their review, and not that they agree with it.
pub data Acknowledgment { comment: Summary, saved_at: Moment }
