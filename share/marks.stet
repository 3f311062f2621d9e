// What a note is about, and how it's marked.
import calls
import time { Date }

pub table Quality | label: Str {
  reliability     | "Reliability"
  craft           | "Craft"
  teamwork        | "Teamwork"
  communication   | "Communication"
  initiative      | "Initiative"
  judgment        | "Judgment"
}

// A review's rating is on this scale too.
pub type Mark = Int where 1 <= it <= 5, "Choose a mark from 1 to 5."

pub const all_marks: List<Mark> = [1, 2, 3, 4, 5]

pub table mark_label(mark: Mark) -> Str {
  1 => "Poor"
  2 => "Falls short"
  3 => "Solid"
  4 => "Strong"
  5 => "Outstanding"
}

pub type Words = Text
  where not it.is_blank() and it.char_count() <= 1_000,
    "Write something, in up to 1,000 characters."

// What a manager saw, and the day on which it happened.
pub data Observation { date: Date, quality: Quality, mark: Mark, text: Words }

// The part of an observation that the year's result depends on.
pub data DatedMark { date: Date, mark: Mark }

pub fn Observation.dated_mark(self) -> DatedMark { DatedMark { date: @date, mark: @mark } }

pub type Summary = Text where it.char_count() <= 4_000, "Keep this to 4,000 characters."

pub type Reason = Text where it.char_count() <= 1_000, "Keep this to 1,000 characters."

// A manager's verdict on a year, which may be unfinished. `reason` answers a red finding about its
// rating.
pub data Proposal { rating: Mark? = none, summary: Summary = "", reason: Reason = "" }

pub fn Proposal.is_blank(self) -> Bool {
  @rating is none and @summary.is_blank() and @reason.is_blank()
}

// Returns the rating if the proposal is ready to be signed, and otherwise says what's missing.
pub fn Proposal.final_rating(self) -> Mark {
  rating = @rating else fail calls.invalid("Choose a rating before you sign.")
  if @summary.is_blank() { fail calls.invalid("Write a summary before you sign.") }
  rating
}
