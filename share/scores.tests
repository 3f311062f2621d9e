import ./marks { Mark }

pub fn day(text: Str) -> Date { Date.parse(text) else panic("that isn't a date") }

pub fn observed(date: Str, mark: Mark) -> Observation {
  Observation { date: day(date), quality: :reliability, mark, text: "Seen on {date}" }
}

expect ["2026-03-31", "2026-04-01", "2026-09-30", "2026-10-01"].map(it => quarter_of(day(it)))
  == [1, 2, 3, 4]

expect score_text(305) == "3.05" and score_text(40) == "0.40"
expect year_result([]) is none

test "a busy December counts for one quarter, and missing quarters for nothing" {
  notes = [observed("2026-02-10", 2)] + List.filled(9, observed("2026-12-10", 5))
  expect average(notes) == 470
  expect year_result(notes) == 350
  expect quarter_average(notes, 2) is none
}

test "the result is the average of the quarters as they're shown, and a half goes up" {
  notes = [
    observed("2026-05-01", 4), observed("2026-01-01", 3), observed("2026-03-31", 4),
    observed("2026-01-01", 4),
  ]
  expect quarter_average(notes, 1) == 367
  expect year_result(notes) == 384
}

test "repeating one quarter's notes changes nothing" (notes: List<Observation>, quarter: Quarter) {
  expect year_result(in_quarter(notes, quarter) + notes.reversed()) == year_result(notes)
}

test "the result is within a hundredth of an unrounded model's" (notes: List<Observation>) {
  var averages = List<F64>()
  for first_month in [1, 4, 7, 10] {
    found = notes.filter(note => first_month <= note.date.month < first_month + 3)
    if found.is_empty() { continue }
    averages.push(F64(found.sum(note => note.mark)) / F64(found.size))
  }

  score = year_result(notes) else return
  expect (F64(score) / 100.0 - averages.sum() / F64(averages.size)).abs() <= 0.0101
}
