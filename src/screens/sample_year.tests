// A year that starts badly, goes quiet, and ends with a burst of praise. Worked out by hand:
// - The quarters average 2.67, 2.50, nothing and 4.50, so the result is 3.22.
// - A plain average of the notes would be 3.64.
// - The last six weeks have 5 of the 11 notes, which average 4.80.
// - Without those, Q4 averages 3.00, so the earlier result is 2.72.
import /share/marks { Mark, Observation, Quality, Words }
import /share/scores { day }
import ../helpers { Colleague }
import ../notes

const sample_notes: List<(Text, Quality, Mark, Words)> = [
  ("01-14", :reliability, 2, "The stock report was two days late, and nobody was warned."),
  ("02-10", :craft, 3, "The supplier audit was accurate, and easy to follow."),
  ("03-19", :teamwork, 3, "Showed Noor round the ordering system in her first week."),
  ("04-22", :communication, 2, "The depot heard about the new delivery window from a customer."),
  ("06-09", :reliability, 3, "Every report has been on time since Easter."),
  ("10-15", :judgment, 3, "Held back the damaged pallets until they'd been checked."),
  ("11-24", :initiative, 5, "Found a second carrier within a day when ours went on strike."),
  ("11-30", :reliability, 5, "Not one order was missed over the busiest weekend of the year."),
  ("12-07", :teamwork, 4, "Took two of Bo's shifts, without being asked."),
  ("12-14", :communication, 5, "The holiday plan fit on one page, and nobody had a question."),
  ("12-18", :reliability, 5, "Closed the year's inventory a day early."),
]

pub fn write_sample_year(manager: Colleague, employee: Colleague) {
  for (date, quality, mark, text) in sample_notes {
    observation = Observation { date: day("2026-{date}"), quality, mark, text }
    _ = manager.send(Server.notes.add(employee.id, observation))
  }
}

// A steady year of 3.11, which a 5 in Q4 makes 3.58. Returns the id of that 5.
pub fn write_lifted_year(
  manager: Colleague,
  employee: Colleague,
  date: Str = "2026-12-20",
) -> Text {
  for steady in ["02-01", "03-01", "05-01", "06-01", "08-01", "09-01"] {
    _ = manager.note(employee, "2026-{steady}", 3)
  }

  _ = manager.note(employee, "2026-09-10", 4)
  manager.note(employee, date, 5)
}

// The finding about a 4 for that year, as `about_rating` reads it, and a reason for giving one.
pub const lifted_by_december: List<Text> = [
  "is-danger",
  "The rating rests on the last six weeks",
  "The year's result is 3.58, but without those weeks the result is 3.11.",
]

pub const launch = "The December launch was half a year's work"
