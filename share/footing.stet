// What a rating rests on: whether it would still agree with the year's result without the last six
// weeks, or without any one note. The claims spell out the limits, as in assessment.stet.
import calls
import time { Date, Year }
import ./assessment { DecidingNote, Evidence, Fit, assess, half_a_point }
import ./marks { Mark, Observation, Reason, Words }
import ./scores { Score, without, year_result }

const least_shift = 20

// `evidence` is all from `year`, in the order that it was written.
pub fn fit_of(evidence: [Evidence], year: Year, today: Date, rating: Mark) -> Fit? {
  spec assessed = assess(evidence, year, today)
  spec observations = evidence.map(it => it.observation)

  claim (result is none) == evidence.is_empty()

  // A rating that's over half a point from the result is off, or leans on the last weeks.
  claim if assessed.result is some(score) and (rating * 100 - score).abs() > 50 {
    result == assessed.fit_to_result(rating) and result is some(:off | :leans_on_recent_weeks)
  }

  // Any other gets the first of these that applies.
  claim if assessed.result is some(score) and (rating * 100 - score).abs() <= 50 {
    if upsets(assessed.earlier?.result, rating, score) {
      result is some(:rests_on_recent_weeks)
    } else if deciding_note(observations, rating, score) is some(note) {
      result == some(Fit.hangs_on_one_note(note))
    } else {
      result is some(:supported)
    }
  }

  // So the green tick survives leaving out the last six weeks, or any one note.
  claim if result is some(:supported) {
    assessed.result is some(score)
      and survives(rating, score, assessed.earlier?.result)
      and every at in 0..evidence.size {
        survives(rating, score, year_result(without(observations, at)))
      }
  }

  figures = assess(evidence, year, today)
  score = try figures.result
  fit = try figures.fit_to_result(rating)
  if fit is not :supported { return fit }
  if upsets(figures.earlier?.result, rating, score) { return :rests_on_recent_weeks }

  match deciding_note(evidence.map(it => it.observation), rating, score) {
    some(note) => :hangs_on_one_note(note)
    none => :supported
  }
}

spec fn survives(rating: Mark, score: Score, other: Score?) -> Bool {
  other is some(left) and (-50 <= left - rating * 100 <= 50 or -20 < left - score < 20)
}

// `score` is the year's result, and `other` is what's left when some of its notes are left out.
fn upsets(other: Score?, rating: Mark, score: Score) -> Bool {
  claim result == not survives(rating, score, other)

  left = other else return true
  (left - rating * 100).abs() > half_a_point and (left - score).abs() >= least_shift
}

fn deciding_note(notes: [Observation], rating: Mark, score: Score) -> DecidingNote? {
  claim (result is none)
    == (every at in 0..notes.size { survives(rating, score, year_result(without(notes, at))) })

  claim if result is some(found) {
    any at in 0..notes.size {
      (found.date, found.mark) == (notes[at].date, notes[at].mark)
        and found.result_without == year_result(without(notes, at))
        and not survives(rating, score, found.result_without)
    }
  }

  results = scores.results_without_each(notes)
  var deciding: DecidingNote? = none
  for at, note in notes {
    if not upsets(results[at], rating, score) { continue }

    // A tie goes to the one that was written later.
    candidate = DecidingNote { date: note.date, mark: note.mark, result_without: results[at] }
    if deciding is some(best) and weight(best, score) > weight(candidate, score) { continue }
    deciding = candidate
  }

  deciding
}

// How far a note moves the result, and then its date.
fn weight(note: DecidingNote, score: Score) -> (Int, Date) {
  // Only a year's sole note leaves no result, so that's never weighed against another.
  left = note.result_without else return (0, note.date)
  ((left - score).abs(), note.date)
}

// What the manager has to answer for, or none if this rating needs no reason.
pub table objection_to(fit: Fit?) -> Str? {
  some(:off)                   => "is over half a point from the year's result"
  some(:leans_on_recent_weeks) => "leans on the last six weeks"
  some(:rests_on_recent_weeks) => "rests on the last six weeks"
  some(:supported) or some(:hangs_on_one_note(_)) or none => none
}

// Returns the reason if the rating needs one, and fails if it's missing then.
pub fn final_reason(fit: Fit?, reason: Reason) -> Words? {
  spec is_needed = fit is some(:off | :leans_on_recent_weeks | :rests_on_recent_weeks)

  claim fails == (is_needed and reason.is_blank())
  claim if succeeds {
    if is_needed { result == reason } else { result is none }
  }

  objection = try objection_to(fit)
  if reason.is_blank() {
    fail calls.invalid(
      "This rating {objection}, so give a reason before you sign.",
      field: "reason",
    )
  }

  Words(reason)
}
