// Turns a year's marks into its result. Each quarter is averaged by itself, and then the quarters
// count equally, however many notes they have.
import time { Date }
import ./marks { Observation, Quality }

// An average, in hundredths of a point.
pub type Score = Int where 100 <= it <= 500

pub type Quarter = Int where 1 <= it <= 4

pub const all_quarters: List<Quarter> = [1, 2, 3, 4]

pub fn quarter_of(date: Date) -> Quarter {
  claim result * 3 - 2 <= date.month <= result * 3

  (date.month + 2) / 3
}

pub fn score_text(hundredths: Int) -> Text {
  require hundredths >= 0

  "{hundredths / 100}.{(hundredths % 100).zero_pad(2)}"
}

fn mean(scores: [Score]) -> Score? {
  claim (result is none) == scores.is_empty()

  // It's the nearest hundredth to the true mean, and a half goes up.
  claim if result is some(score) {
    -scores.size < 2 * (score * scores.size - scores.sum(it => it)) <= scores.size
  }

  claim if result is some(score) {
    (any low in scores { low <= score }) and (any high in scores { high >= score })
  }

  if scores.is_empty() { return none }
  total: Int = scores.sum(it => it)
  Score((2 * total + scores.size) / (2 * scores.size))
}

// The plain average, in which every note counts equally.
pub fn average(notes: [Observation]) -> Score? {
  claim (result is none) == notes.is_empty()
  claim if result is some(score) {
    -notes.size < 2 * (score * notes.size - notes.sum(note => note.mark * 100)) <= notes.size
  }

  mean(notes.map(note => Score(note.mark * 100)))
}

pub fn in_quarter(notes: [Observation], quarter: Quarter) -> List<Observation> {
  notes.filter(note => quarter_of(note.date) == quarter)
}

pub fn quarter_average(notes: [Observation], quarter: Quarter) -> Score? {
  spec own = notes.filter(note => quarter_of(note.date) == quarter)

  claim (result is none) == (every note in notes { quarter_of(note.date) != quarter })
  claim if result is some(score) {
    -own.size < 2 * (score * own.size - own.sum(note => note.mark * 100)) <= own.size
  }

  average(in_quarter(notes, quarter))
}

// `notes` are all from one year.
pub fn year_result(notes: [Observation]) -> Score? {
  spec counted = all_quarters.count(quarter => quarter_average(notes, quarter) is not none)
  spec total = all_quarters.sum(quarter => quarter_average(notes, quarter) else 0)

  claim (result is none) == notes.is_empty()

  // It's the mean of the quarters that have notes, to the nearest hundredth.
  claim if result is some(score) { -counted < 2 * (score * counted - total) <= counted }

  // So a missing quarter can't drag anyone below their worst quarter, or lift them above their
  // best.
  claim if result is some(score) {
    (any quarter in all_quarters {
      quarter_average(notes, quarter) is some(low) and low <= score
    })
      and (any quarter in all_quarters {
        quarter_average(notes, quarter) is some(high) and high >= score
      })
  }

  averages = all_quarters.filter_map(quarter => quarter_average(notes, quarter))

  // Without these, the proof only passes after a long search.
  prove averages.size == counted
  prove averages.sum(it => it) == total

  mean(averages)
}

// Only claims call this. Copying a year's notes once for each of them would be slow.
pub fn without(notes: [Observation], at: Int) -> List<Observation> {
  require 0 <= at < notes.size

  notes[..at] + notes[at + 1..]
}

// What the year's result would be without each note in turn.
pub fn results_without_each(notes: [Observation]) -> List<Score?> {
  claim result.size == notes.size
  claim every at in 0..notes.size { result[at] == year_result(without(notes, at)) }

  tallies = all_quarters.map(quarter => tally(notes, quarter))

  prove every at in 0..notes.size {
    mean(tallies.filter_map(it => it.average_without(notes[at]))) == year_result(without(notes, at))
  } by {
    tallies_give_the_result(notes, at)
  }

  notes.map(note => mean(tallies.filter_map(it => it.average_without(note))))
}

data Tally { quarter: Quarter, count: Size, total: Int }

fn tally(notes: [Observation], quarter: Quarter) -> Tally {
  own = in_quarter(notes, quarter)
  Tally { quarter, count: own.size, total: own.sum(note => note.mark * 100) }
}

fn Tally.average_without(self, note: Observation) -> Score? {
  is_own = quarter_of(note.date) == @quarter
  count = if is_own { @count - 1 } else { @count }
  total = if is_own { @total - note.mark * 100 } else { @total }
  if count == 0 { return none }
  Score((2 * total + count) / (2 * count))
}

// Taking a note off its quarter's tally comes to the same as averaging the rest afresh.
proof fn tallies_give_the_result(notes: [Observation], at: Int) {
  require 0 <= at < notes.size
  claim mean(
    all_quarters
      .map(quarter => tally(notes, quarter))
      .filter_map(it => it.average_without(notes[at]))
  ) == year_result(without(notes, at))

  prove every quarter in all_quarters {
    tally(notes, quarter).average_without(notes[at]) == quarter_average(without(notes, at), quarter)
  } by {
    tally_gives_the_average(notes, at, quarter)
  }

  prove identical(
    all_quarters
      .map(quarter => tally(notes, quarter))
      .filter_map(it => it.average_without(notes[at])),
    all_quarters.filter_map(quarter => quarter_average(without(notes, at), quarter)),
  )
}

proof fn tally_gives_the_average(notes: [Observation], at: Int, quarter: Quarter) {
  require 0 <= at < notes.size
  claim tally(notes, quarter).average_without(notes[at])
    == quarter_average(without(notes, at), quarter)

  rest = in_quarter(without(notes, at), quarter)
  is_own = quarter_of(notes[at].date) == quarter
  prove identical(notes, notes[..at] + [notes[at]] + notes[at + 1..])
  prove rest.size == tally(notes, quarter).count - (if is_own { 1 } else { 0 })
  prove rest.sum(note => note.mark * 100)
    == tally(notes, quarter).total - (if is_own { notes[at].mark * 100 } else { 0 })
}

pub data QualityFigures { quality: Quality, count: Size, averages: List<Score?>, result: Score? }
  where averages.size == 4

// Each quality's own result, worked out in the same way as the year's.
pub fn by_quality(notes: [Observation]) -> List<QualityFigures> {
  claim result.map(row => row.quality) == Quality.all
  claim every row in result {
    row.result == year_result(notes.filter(note => note.quality == row.quality))
  }

  claim every row in result {
    row.count == notes.count(note => note.quality == row.quality) and every i in 0..4 {
      row.averages[i] == quarter_average(notes.filter(note => note.quality == row.quality), i + 1)
    }
  }

  Quality.all.map(quality => {
    own = notes.filter(note => note.quality == quality)
    averages = all_quarters.map(quarter => quarter_average(own, quarter))
    QualityFigures { quality, count: own.size, averages, result: year_result(own) }
  })
}
