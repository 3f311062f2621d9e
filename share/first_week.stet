// The days in which a note can still leave its year, by being deleted or redated.
import time { Date }

const days_to_take_back = 7

// A note from before its first day was saved counts as past them.
pub fn is_in_first_week(written_on: Date?, today: Date) -> Bool {
  first_day = written_on else return false
  0 <= time.days_between(first_day, today) <= days_to_take_back
}
