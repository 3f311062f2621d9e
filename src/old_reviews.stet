// Reviews that were signed before a review kept its figures.
import time { Date }
import server/store
import ../share/assessment { Assessment, ReviewFigures, assess }
import ../share/marks { Mark, Summary }
import ../share/scores
import ./records { KeptNote, Review }

pub data ReviewV1 {
  year: time.Year,
  rating: Mark,
  summary: Summary,
  signer_id: Text,
  signed_on: Date,
  signed_at: Moment,
  notes: List<KeptNote>,
} where not notes.is_empty() and not summary.is_blank()

pub ReviewV1 is store.Row

// This may run at any later start, so `stet check` refuses a change to the arithmetic that would
// alter its answer. To make one, first copy today's arithmetic into this file.
pub fn with_figures(take review: ReviewV1) -> Review {
  ReviewV1 { year, rating, summary, signer_id, signed_on, signed_at, notes } = take review

  // These reviews showed no earlier result, and didn't ask what a rating rests on.
  as_today = assess(notes.map(kept => kept.note.evidence()), year, signed_on)
  assessed = Assessment { ..as_today, earlier: none }
  qualities = scores.by_quality(notes.map(kept => kept.note.observation))
  figures = ReviewFigures { assessed, fit: assessed.fit_to_result(rating), qualities }
  Review { year, rating, summary, signer_id, signed_on, signed_at, notes, figures }
}
