// What a year's notes add up to, and where they're thin.
import time { Date, Year }
import ./marks { Mark, Observation }
import ./scores { Quarter, Score, all_quarters, quarter_of }

pub const recent_days = 42
pub const hindsight_days = 30
const least_crowded = 4
const half_a_point = 50

// A note that counts, with the last day on which its date or its mark was set.
pub data Evidence { observation: Observation, marked_on: Date }

pub fn Evidence.delay(self) -> Int { time.days_between(@observation.date, @marked_on) }
pub fn Evidence.is_hindsight(self) -> Bool { @delay() > hindsight_days }

pub type Coverage = to_come | missing | covered | crowded

pub data QuarterFigures { key quarter: Quarter, count: Size, average: Score?, coverage: Coverage }

pub data Assessment {
  year: Year,
  last_day: Date,  // The last six weeks end here.
  quarters: List<QuarterFigures>,
  count: Size,
  result: Score?,
  recent_count: Size,
  recent_average: Score?,
  hindsight_count: Size,
}

// `evidence` is all from `year`. For a signed review, `today` is the day that it was signed.
pub fn assess(evidence: [Evidence], year: Year, today: Date) -> Assessment {
  notes = evidence.map(it => it.observation)
  last_day = min(today, Date { year, month: 12, day: 31 })
  recent = notes.filter(note => time.days_between(note.date, last_day) < recent_days)

  Assessment {
    year,
    last_day,
    quarters: all_quarters.map(quarter => QuarterFigures {
      quarter,
      count: scores.in_quarter(notes, quarter).size,
      average: scores.quarter_average(notes, quarter),
      coverage: coverage_of(notes, year, quarter, today),
    }),
    count: notes.size,
    result: scores.year_result(notes),
    recent_count: recent.size,
    recent_average: scores.average(recent),
    hindsight_count: evidence.count(it => it.is_hindsight()),
  }
}

fn coverage_of(notes: [Observation], year: Year, quarter: Quarter, today: Date) -> Coverage {
  spec own = notes.count(note => quarter_of(note.date) == quarter)
  spec has_begun = year < today.year or (year == today.year and today.month > 3 * (quarter - 1))

  claim (result is :missing) == (own == 0 and has_begun)

  // A quarter that has no more than its fair share is never called crowded.
  claim if result is :crowded { own * 4 > notes.size }

  current = (today.year, quarter_of(today))
  count = scores.in_quarter(notes, quarter).size
  if count == 0 {
    return if (year, quarter) > current { :to_come } else { :missing }
  }

  // A quarter that's still filling up would make any other look crowded.
  others = all_quarters.filter(other => other != quarter and (year, other) < current)
  in_others = notes.count(note => others.has(quarter_of(note.date)))
  stands_out = count * 3 > notes.size and count * others.size > 2 * in_others
  if count >= least_crowded and stands_out { :crowded } else { :covered }
}

pub fn Assessment.quarters_that_are(self, coverage: Coverage) -> List<QuarterFigures> {
  @quarters.filter(it => it.coverage == coverage)
}

pub fn Assessment.is_mostly_recent(self) -> Bool { @recent_count * 2 > @count }

// How a proposed rating stands to the notes.
pub type Fit = supported | off | leans_on_recent_weeks

pub fn fit(rating: Mark, year_result: Score, recent_average: Score?) -> Fit {
  // A rating is supported just when no other would be nearer to the result.
  claim (result is :supported) == (every other in 1..=5 {
    (rating * 100 - year_result).abs() <= (other * 100 - year_result).abs()
  })

  // Nobody is said to lean on weeks that point the other way.
  claim if result is :leans_on_recent_weeks {
    recent_average is some(weeks)
      and weeks != year_result
      and (weeks > year_result) == (rating * 100 > year_result)
  }

  gap = rating * 100 - year_result
  if gap.abs() <= half_a_point { return :supported }

  recent = recent_average else return :off
  pull = if gap > 0 { recent - year_result } else { year_result - recent }
  if pull * 2 >= gap.abs() { :leans_on_recent_weeks } else { :off }
}
