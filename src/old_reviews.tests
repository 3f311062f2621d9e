// These answers were worked out by hand, from the arithmetic that such reviews were signed under.
// They stay as they are if that arithmetic changes.
import ../share/scores { day, observed }
import ./records { Note }

fn kept(date: Str, mark: Mark, marked_on: Str) -> KeptNote {
  (observation, saved_at) = (observed(date, mark), Moment.epoch())
  note = Note { author_id: "mia", observation, marked_on: day(marked_on), saved_at }
  KeptNote { id: date, note, response: none }
}

test "a review that was saved without figures gets the ones that it showed" {
  notes: List<KeptNote> = [
    kept("2026-01-01", 2, marked_on: "2026-02-01"),
    kept("2026-07-01", 3, marked_on: "2026-07-31"),
    kept("2026-08-19", 4, marked_on: "2026-08-19"),
    kept("2026-08-20", 5, marked_on: "2026-08-20"),
    kept("2026-09-30", 5, marked_on: "2026-09-30"),
  ]

  (signed_on, signed_at) = (day("2026-09-30"), Moment.epoch())
  review = with_figures(ReviewV1 {
    year: 2026,
    rating: 5,
    summary: "Good",
    signer_id: "mia",
    signed_on,
    signed_at,
    notes,
  })

  expect review.notes == notes and review.rating == 5 and review.summary == "Good"

  assessed = review.figures.assessed
  expect assessed.quarters.map(it => it.coverage) == [:covered, :missing, :crowded, :to_come]
  expect assessed.quarters.filter_map(it => it.average) == [200, 425] and assessed.result == 313
  expect assessed.recent_count == 2
    and assessed.recent_average == 500
    and not assessed.is_mostly_recent
  expect assessed.hindsight_count == 1 and assessed.earlier is none
  expect review.figures.fit is some(:leans_on_recent_weeks)
  expect review.figures.qualities.map(it => it.count) == [5, 0, 0, 0, 0, 0]
}
