import ./scores { day, observed }

fn noted(date: Str, mark: Mark = 3) -> Evidence {
  Evidence { observation: observed(date, mark), marked_on: day(date) }
}

// `counts` says how many notes each quarter of 2026 has.
fn coverage(counts: [Size], today: Str = "2027-01-10") -> List<Coverage> {
  var evidence = List<Evidence>()
  for i, count in counts {
    evidence += List.filled(count, noted("2026-{(i * 3 + 1).zero_pad(2)}-01"))
  }

  assess(evidence, 2026, day(today)).quarters.map(it => it.coverage)
}

test "an empty quarter is missing from its first day" {
  expect coverage([], "2026-03-31") == [:missing, :to_come, :to_come, :to_come]
  expect coverage([1], "2026-04-01") == [:covered, :missing, :to_come, :to_come]
  expect coverage([]) == [:missing, :missing, :missing, :missing]
}

test "a crowded quarter has four notes, over a third of them all, and over twice the usual" {
  expect coverage([0, 0, 0, 3])[3] is :covered and coverage([0, 0, 0, 4])[3] is :crowded
  expect coverage([3, 3, 3, 6])[3] is :covered and coverage([3, 3, 3, 7])[3] is :crowded
  expect coverage([4, 1, 1, 6], "2026-12-01") == [:covered, :covered, :covered, :crowded]
}

test "a quarter isn't crowded beside one that has only just begun" {
  expect coverage([9], "2026-03-01")[0] is :covered
  expect coverage([9, 1], "2026-06-30")[0] is :covered
  expect coverage([9, 1], "2026-07-01")[0] is :crowded
}

test "the last six weeks end with the year, or today if that's sooner" {
  evidence = [noted("2026-11-19", 1), noted("2026-11-20", 4), noted("2026-12-30", 5)]
  afterward = assess(evidence, 2026, day("2031-06-01"))
  expect afterward.recent_count == 2 and afterward.recent_average == 450
  expect afterward.is_mostly_recent
  expect assess(evidence, 2026, day("2026-12-30")).recent_count == 3
  expect not assess(evidence[..2], 2026, day("2027-01-01")).is_mostly_recent
}

test "the earlier result stops where the last six weeks begin, and weighs its quarters equally" {
  evidence = [
    noted("2026-02-01", 2), noted("2026-10-01", 5), noted("2026-11-19", 4), noted("2026-11-20", 1),
  ]
  expect assess(evidence, 2026, day("2027-03-01")).earlier
    == EarlierFigures { count: 3, result: 325 }
  expect assess(evidence, 2026, day("2026-12-30")).earlier
    == EarlierFigures { count: 2, result: 350 }
  expect assess(evidence[3..], 2026, day("2027-03-01")).earlier
    == EarlierFigures { count: 0, result: none }
}

test "hindsight begins after 30 days" {
  evidence =
    ["2026-01-31", "2026-02-01"].map(it => Evidence { ..noted("2026-01-01"), marked_on: day(it) })
  expect assess(evidence, 2026, day("2026-03-01")).hindsight_count == 1
}

test "a rating leans on the last weeks if they're at least halfway to it, up or down" {
  expect fit(4, 350, 500) is :supported and fit(3, 350, 100) is :supported
  expect fit(4, 349, none) is :off
  expect fit(5, 300, 400) is :leans_on_recent_weeks and fit(5, 300, 399) is :off
  expect fit(2, 400, 300) is :leans_on_recent_weeks and fit(2, 400, 301) is :off
  expect fit(2, 400, 500) is :off
}
