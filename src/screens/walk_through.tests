// README.md's walk-through, step by step. Change the two together.
import test_tabs { css, open_tab }
import server/scenarios { becomes_true, checkpoint, move_clock }
import /share/scores { day }
import ../account { mailed_code, sign_in_by_form }
import ../main { play }
import ./page_helpers { findings, sign }

with scenarios, test_tabs

const notes_to_type: List<(Text, Text, Text, Text)> = [
  ("Sent every report on time.", "02-01", "Reliability", "3 Solid"),
  ("Wrote a clear audit.", "05-01", "Craft", "3 Solid"),
  ("Found a new carrier in a day.", "11-21", "Initiative", "5 Outstanding"),
  ("Covered two shifts.", "11-24", "Teamwork", "5 Outstanding"),
  ("Missed no order in the rush.", "11-27", "Reliability", "5 Outstanding"),
  ("Fit the plan on one page.", "11-30", "Communication", "5 Outstanding"),
]

test "the walk-through ends in the same signed review on any day of the year" {
  set_time_limit(2m)
  today = day(each("2027-03-02", "2028-01-01", "2028-12-31"))
  last_year = today.year - 1
  play(() => {
    move_clock(today.start_of_day() - Clock.now())
    (admin, eli, since) = (open_tab("/"), open_tab("/", browser: "private"), checkpoint())
    sign_in_by_form(admin, "admin", "a-password")
    admin.click("People")
    admin.type("Their name", "Eli")
    admin.type("Their email", "eli@example.com")
    admin.click("Invite")

    eli.visit("/reset#{mailed_code("eli", since)}")
    eli.type("Password", "a-password")
    eli.click("Set password")
    eli.click("Sign in with it")
    sign_in_by_form(eli, "eli", "a-password")

    admin.click("Home")
    admin.click("Add someone")
    admin.type("Their email", "eli@example.com")
    admin.click("Send request")
    expect becomes_true(15s, () => eli.is_visible("Accept admin@example.com"))
    eli.click("Accept admin@example.com")

    expect becomes_true(15s, () => admin.is_visible("Eli"))
    admin.click("Eli")
    admin.click("{last_year}")
    for (words, date, quality, mark) in notes_to_type {
      admin.click("Write a note")
      admin.type("What happened?", words)
      admin.type("When", "{last_year}-{date}")
      admin.type("Quality", quality)
      admin.click(css("dialog label", text: mark))
      admin.click("Add note")
    }

    admin.click("Review")
    admin.click("4 Strong")
    expect admin.texts(css(".chart-heads strong")) == ["3.00", "3.00", "–", "5.00"]
    expect admin.texts(css(".lane > b")) == ["3.67", "3.00", "4", "5.00"]
    proposed = findings(admin)
    expect proposed == [
      "The rating rests on the last six weeks",
      "Q3 is missing",
      "Q4 is crowded",
      "Most notes are from the last six weeks",
      "Marked in hindsight: 6 of 6 notes",
    ]

    admin.type("Reason for this rating", "November was the real test.")
    admin.type("Summary", "A steady year with a strong finish.")
    sign(admin)

    errand = "Read and acknowledge your {last_year} review"
    expect becomes_true(15s, () => eli.is_visible(errand))
    eli.click(errand)
    eli.click("Acknowledge")
    expect eli.texts(css(".lane > b")) == ["3.67", "3.00", "4", "5.00"]
    expect findings(eli) == proposed and eli.is_visible("November was the real test.")
    expect eli.count(css(".note")) == 6 and eli.has_text(css("main"), "Acknowledged by Eli")
  })
}
