// What a year's notes add up to, and where they're thin. The claims spell out the limits in
// NOTES.md, and don't use the constants, so that a slip in one of those is noticed too.
import time { Date, Year }
import ./marks { Mark, Observation }
import ./scores { QualityFigures, Quarter, Score, all_quarters, quarter_average, quarter_of }

const recent_days = 42
const hindsight_days = 30
const least_crowded = 4
pub const half_a_point = 50

// A note that counts, with the last day on which its date or its mark was set.
pub data Evidence { observation: Observation, marked_on: Date }

pub fn Evidence.delay(self) -> Int { time.days_between(@observation.date, @marked_on) }

pub fn Evidence.is_hindsight(self, days_allowed: Size) -> Bool {
  claim result == (@marked_on.day_number() > @observation.date.day_number() + days_allowed)

  @delay() > days_allowed
}

pub type Coverage = to_come | missing | covered | crowded

pub data QuarterFigures { key quarter: Quarter, count: Size, average: Score?, coverage: Coverage }

// The year's result from just the notes that are dated before the last six weeks.
pub data EarlierFigures { count: Size, result: Score? }

// This has the limits that it went by, so that a screen needs no others to draw it. `earlier` is
// only none in a review that was signed before it was kept.
pub data Assessment {
  year: Year,
  last_day: Date,  // The last six weeks end here.
  quarters: List<QuarterFigures>,
  count: Size,
  result: Score?,
  recent_days: Size,
  recent_count: Size,
  recent_average: Score?,
  is_mostly_recent: Bool,
  hindsight_days: Size,
  hindsight_count: Size,
  earlier: EarlierFigures? = none,
}

// `evidence` is all from `year`. For a signed review, `today` is the day that it was signed.
pub fn assess(evidence: [Evidence], year: Year, today: Date) -> Assessment {
  spec observations = evidence.map(it => it.observation)
  spec ends_on = if year < today.year { Date { year, month: 12, day: 31 } } else { today }
  spec last_weeks = observations.filter(note => note.date.day_number() + 42 > ends_on.day_number())
  spec before = observations.filter(note => note.date.day_number() + 42 <= ends_on.day_number())

  claim result.year == year and result.count == evidence.size
  claim (result.result is none) == evidence.is_empty()

  // Each quarter is averaged by itself, and one without notes is missing once it has begun.
  claim result.quarters.size == 4
  claim every i in 0..4 {
    result.quarters[i].quarter == i + 1
      and describes_quarter(result.quarters[i], observations, year, today)
  }

  // The result is the mean of the averages that are shown, however many notes are behind each.
  claim is_mean(
    result.result,
    result.quarters.sum(it => it.average else 0),
    result.quarters.count(it => it.average is not none),
  )

  // So a missing quarter never drags anyone below their worst one, or lifts them above their best.
  claim if result.result is some(score) {
    (any worst in result.quarters { worst.average is some(low) and low <= score })
      and (any best in result.quarters { best.average is some(high) and high >= score })
  }

  claim result.last_day == ends_on and result.recent_days == 42
  claim result.recent_count == last_weeks.size
  claim is_mean(result.recent_average, last_weeks.sum(note => note.mark * 100), last_weeks.size)
  claim result.is_mostly_recent == (last_weeks.size > evidence.size - last_weeks.size)

  claim result.earlier is some(early)
    and early.count == before.size
    and early.result == scores.year_result(before)

  claim result.hindsight_days == 30
  claim result.hindsight_count == evidence.count(it => it.is_hindsight(30))

  notes = evidence.map(it => it.observation)
  last_day = min(today, Date { year, month: 12, day: 31 })
  recent = notes.filter(note => time.days_between(note.date, last_day) < recent_days)
  earlier = notes.filter(note => time.days_between(note.date, last_day) >= recent_days)
  quarters = all_quarters.map(quarter => figures_for(notes, year, quarter, today))

  prove identical(recent, last_weeks)
  prove identical(earlier, before)
  prove quarters.sum(it => it.average else 0)
    == all_quarters.sum(quarter => quarter_average(notes, quarter) else 0)
  prove quarters.count(it => it.average is not none)
    == all_quarters.count(quarter => quarter_average(notes, quarter) is not none)

  Assessment {
    year,
    last_day,
    quarters,
    count: notes.size,
    result: scores.year_result(notes),
    recent_days,
    recent_count: recent.size,
    recent_average: scores.average(recent),
    is_mostly_recent: recent.size * 2 > notes.size,
    hindsight_days,
    hindsight_count: evidence.count(it => it.is_hindsight(hindsight_days)),
    earlier: EarlierFigures { count: earlier.size, result: scores.year_result(earlier) },
  }
}

fn figures_for(notes: [Observation], year: Year, quarter: Quarter, today: Date) -> QuarterFigures {
  claim result.quarter == quarter and result.average == quarter_average(notes, quarter)
  claim describes_quarter(result, notes, year, today)

  QuarterFigures {
    quarter,
    count: scores.in_quarter(notes, quarter).size,
    average: quarter_average(notes, quarter),
    coverage: coverage_of(notes, year, quarter, today),
  }
}

spec fn describes_quarter(
  figures: QuarterFigures,
  notes: [Observation],
  year: Year,
  today: Date,
) -> Bool {
  opaque

  own = notes.filter(note => quarter_of(note.date) == figures.quarter)
  has_begun = year < today.year or (year == today.year and today.month > 3 * (figures.quarter - 1))

  figures.count == own.size
    and is_mean(figures.average, own.sum(note => note.mark * 100), own.size)
    and (figures.coverage is :missing) == (own.is_empty() and has_begun)
    and (figures.coverage is :to_come) == (own.is_empty() and not has_begun)
    and (figures.coverage is :crowded)
      == (coverage_of(notes, year, figures.quarter, today) is :crowded)
}

// Whether `shown` is the hundredth that's nearest to `total / count`, or is none if `count` is 0.
spec fn is_mean(shown: Score?, total: Int, count: Int) -> Bool {
  score = shown else return count == 0
  -count < 2 * (score * count - total) <= count
}

fn coverage_of(notes: [Observation], year: Year, quarter: Quarter, today: Date) -> Coverage {
  spec own = notes.count(note => quarter_of(note.date) == quarter)
  spec has_begun = year < today.year or (year == today.year and today.month > 3 * (quarter - 1))
  spec finished = all_quarters.count(other => other != quarter and has_ended(year, other, today))
  spec in_finished = notes.count(note => {
    quarter_of(note.date) != quarter and has_ended(year, quarter_of(note.date), today)
  })

  claim (result is :missing) == (own == 0 and has_begun)
  claim (result is :to_come) == (own == 0 and not has_begun)
  claim (result is :crowded)
    == (own >= 4 and own * 3 > notes.size and own * finished > 2 * in_finished)

  // A quarter that has no more than its fair share is never called crowded.
  claim if result is :crowded { own * 4 > notes.size }

  // And one that has half of a finished year's notes never goes unremarked, unless they're few.
  claim if year < today.year and own >= 4 and own * 2 >= notes.size { result is :crowded }

  current = (today.year, quarter_of(today))
  count = scores.in_quarter(notes, quarter).size
  if count == 0 {
    return if (year, quarter) > current { :to_come } else { :missing }
  }

  // A quarter that's still filling up would make any other look crowded.
  others = all_quarters.filter(other => other != quarter and (year, other) < current)
  in_others = notes.count(note => others.has(quarter_of(note.date)))
  stands_out = count * 3 > notes.size and count * others.size > 2 * in_others
  if count >= least_crowded and stands_out { :crowded } else { :covered }
}

spec fn has_ended(year: Year, quarter: Quarter, today: Date) -> Bool {
  year < today.year or (year == today.year and today.month > 3 * quarter)
}

pub fn Assessment.quarters_that_are(self, coverage: Coverage) -> List<QuarterFigures> {
  @quarters.filter(it => it.coverage == coverage)
}

// A note that a rating hangs on, with the year's result without it.
pub data DecidingNote { date: Date, mark: Mark, result_without: Score? }

// How a proposed rating stands to the notes.
pub type Fit =
  | supported
  | off
  | leans_on_recent_weeks
  | rests_on_recent_weeks
  | hangs_on_one_note(DecidingNote)

// This only sets the rating beside the result. `footing.fit_of` goes on to ask what it rests on.
pub fn Assessment.fit_to_result(self, rating: Mark) -> Fit? {
  claim result == @result.map(score => fit(rating, score, @recent_average))

  fit(rating, try @result, @recent_average)
}

fn fit(rating: Mark, year_result: Score, recent_average: Score?) -> Fit {
  claim result is :supported | :off | :leans_on_recent_weeks

  // A rating is supported just when no other would be nearer to the result.
  claim (result is :supported) == (every other in 1..=5 {
    (rating * 100 - year_result).abs() <= (other * 100 - year_result).abs()
  })

  // Any other leans on the last weeks just when they're as near to it as they are to the result.
  claim (result is :leans_on_recent_weeks)
    == (result is not :supported
      and recent_average is some(weeks)
      and (weeks - rating * 100).abs() <= (weeks - year_result).abs())

  // So a rating that just repeats those weeks, a point or more from the result, is always caught.
  claim if recent_average == rating * 100 and (rating * 100 - year_result).abs() >= 100 {
    result is :leans_on_recent_weeks
  }

  // Nobody is said to lean on weeks that point the other way.
  claim if result is :leans_on_recent_weeks {
    recent_average is some(weeks)
      and weeks != year_result
      and (weeks > year_result) == (rating * 100 > year_result)
  }

  gap = rating * 100 - year_result
  if gap.abs() <= half_a_point { return :supported }

  recent = recent_average else return :off
  pull = if gap > 0 { recent - year_result } else { year_result - recent }
  if pull * 2 >= gap.abs() { :leans_on_recent_weeks } else { :off }
}

// All that a signed review shows about its notes. It's saved with the review.
pub data ReviewFigures { assessed: Assessment, fit: Fit?, qualities: List<QualityFigures> }
