import ./scores { day, observed }

// Each note is a day of 2026 and a mark, in the order that they were written.
fn year_of(notes: [(Str, Mark)]) -> List<Evidence> {
  notes.map(((date, mark)) => Evidence {
    observation: observed("2026-{date}", mark),
    marked_on: day("2026-{date}"),
  })
}

fn judged(notes: [(Str, Mark)], rating: Mark, today: Str = "2027-03-01") -> Fit? {
  fit_of(year_of(notes), 2026, day(today), rating)
}

// The year's result, and the earlier one.
fn results(notes: [(Str, Mark)]) -> (Score?, Score?) {
  figures = assess(year_of(notes), 2026, day("2027-03-01"))
  (figures.result, figures.earlier?.result)
}

fn hangs_on(date: Str, mark: Mark, result_without: Score?) -> Fit {
  :hangs_on_one_note(DecidingNote { date: day("2026-{date}"), mark, result_without })
}

test "one 5 lifts a steady year, and the finding depends on its date" {
  steady: List<(Str, Mark)> = [
    ("02-01", 3), ("03-01", 3), ("05-01", 3), ("06-01", 3), ("08-01", 3), ("09-01", 3),
    ("09-10", 4),
  ]

  for date in [Str("12-20"), "11-20"] {
    lifted = steady + [(date, 5)]
    expect results(lifted) == (358, 311)
    expect judged(lifted, 4) is some(:rests_on_recent_weeks)
    expect judged(lifted, 5) is some(:leans_on_recent_weeks) and judged(lifted, 3) is some(:off)
  }

  expect results(steady + [("11-19", 5)]) == (358, 358)
  expect judged(steady + [("11-19", 5)], 4) == hangs_on("11-19", 5, 311)
  expect results(steady) == (311, 311) and judged(steady, 3) is some(:supported)
}

test "a result upsets a rating from 0.20 away from the year's, and over half a point from it" {
  start: List<(Str, Mark)> = [("02-01", 3), ("05-01", 3), ("08-01", 3), ("09-01", 4)]
  far = start + List.filled<(Str, Mark)>(4, ("10-15", 5)) + [("12-20", 1)]
  expect results(far) == (343, 363) and judged(far, 3) is some(:rests_on_recent_weeks)

  near = start + List.filled<(Str, Mark)>(3, ("10-15", 5)) + [("12-20", 2)]
  expect results(near) == (344, 363) and judged(near, 3) is some(:supported)

  half: List<(Str, Mark)> = [("02-01", 3), ("10-15", 4), ("12-20", 2)]
  expect results(half) == (300, 350) and judged(half, 3) is some(:supported)
}

test "having no result upsets a rating" {
  expect judged([("12-20", 4), ("12-21", 4)], 4) is some(:rests_on_recent_weeks)
  expect judged([("05-01", 3)], 3) == hangs_on("05-01", 3, none)
  expect judged([], 3) is none
}

test "the note that's named moves the result most, then is latest dated, then latest written" {
  expect judged([("02-01", 1), ("05-01", 3), ("08-01", 5), ("10-01", 5)], 3)
    == hangs_on("02-01", 1, 433)
  expect judged([("01-19", 4), ("01-18", 2)], 3) == hangs_on("01-19", 4, 200)
  expect judged([("01-18", 4), ("01-18", 2)], 3) == hangs_on("01-18", 2, 400)
  expect judged([("01-18", 2), ("01-18", 4)], 3) == hangs_on("01-18", 4, 200)
}

test "a note whose absence doesn't upset the rating isn't named, however far it moves the result" {
  // The result is 3.67. It's 4.50 without the 2, and 3.00 without the 5.
  expect judged([("02-01", 5), ("05-01", 4), ("08-01", 2)], 4) == hangs_on("02-01", 5, 300)
}

// Few dates, so that there are ties, on each side of where the last six weeks begin.
const some_days: List<Text> = ["02-01", "02-02", "05-01", "08-01", "11-19", "11-20", "12-31"]

type SomeDay = Int where 0 <= it < 7
type FewNotes = List<(SomeDay, Mark)> where it.size <= 9

test "the finding is that of a plain model of the rule" (drawn: FewNotes) {
  notes = drawn.map(((at, mark)) => (some_days[at][..], mark))
  observations = year_of(notes).map(it => it.observation)
  score = year_result(observations) else return
  for rating in marks.all_marks {
    if (rating * 100 - score).abs() > 50 { continue }
    expect judged(notes, rating) == plain_fit(observations, rating, score)
  }
}

fn plain_fit(notes: [Observation], rating: Mark, score: Score) -> Fit {
  if is_upset_by(notes.filter(it => it.date < day("2026-11-20")), rating, score) {
    return :rests_on_recent_weeks
  }

  var found = List<(Int, Date, Int, Score?)>()
  for at, note in notes {
    var rest: List<Observation> = notes
    _ = rest.remove(at)
    if not is_upset_by(rest, rating, score) { continue }
    found.push((((year_result(rest) else 0) - score).abs(), note.date, at, year_result(rest)))
  }

  (_, date, at, result_without) = found.max_by(it => (it.0, it.1, it.2)) else return :supported
  :hangs_on_one_note(DecidingNote { date, mark: notes[at].mark, result_without })
}

fn is_upset_by(rest: [Observation], rating: Mark, score: Score) -> Bool {
  other = year_result(rest) else return true
  (other - rating * 100).abs() >= 51 and (other - score).abs() >= 20
}
