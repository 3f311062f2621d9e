// What a rating rests on, before it's signed and after.
import test_tabs { BrowserTab, css }
import time { Year }
import server/scenarios { move_clock }
import ../helpers { Colleague, mia_and_eli, signing }
import ../main { play }
import ./sample_year { write_lifted_year }

with scenarios, test_tabs

pub fn open_review(reader: Colleague, about: Colleague, year: Year = 2026) -> BrowserTab {
  reader.open_tab("/notebooks/{about.id}/{year}?tab=review")
}

// The year's result, and the earlier one.
pub fn results(tab: BrowserTab) -> List<Text> {
  tab.texts(css(":is(.whole-year, .earlier-result) > b"))
}

// The tone, title and detail of the finding about the rating.
pub fn about_rating(tab: BrowserTab) -> List<Text> {
  tone = tab.attribute(css(".findings li:first-child"), "class") else ""
  [tone] + tab.texts(css(".findings li:first-child > :is(strong, p)"))
}

pub const lifted_by_december: List<Text> = [
  "is-danger",
  "The rating rests on the last six weeks",
  "The year's result is 3.58, but without those weeks the result is 3.11.",
]

test "a 4 that only a late 5 supports rests on the last six weeks" {
  play(() => {
    (mia, eli) = mia_and_eli()
    _ = write_lifted_year(mia, eli, each("2026-12-20", "2026-11-20"))
    tab = open_review(mia, eli)
    expect results(tab) == ["3.58", "3.11"] and results(open_review(eli, eli)) == ["3.58", "3.11"]

    tab.click("4 Strong")
    expect about_rating(tab) == lifted_by_december
    tab.click("5 Outstanding")
    expect about_rating(tab)[1] == "The rating leans on the last six weeks"
    tab.click("3 Solid")
    expect about_rating(tab)[1] == "The rating is below the year's result"
  })
}

test "with that 5 a day earlier the 4 hangs on it, and with it withdrawn a 3 gets the tick" {
  play(() => {
    (mia, eli) = mia_and_eli()
    five = write_lifted_year(mia, eli, "2026-11-19")
    tab = open_review(mia, eli)
    tab.click("4 Strong")
    expect results(tab) == ["3.58", "3.58"]
    expect about_rating(tab) == [
      "is-warning",
      "The rating hangs on one note",
      "Without the 5 of Nov 19, the result is 3.11.",
    ]

    mia.withdraw(eli, five)
    tab.reload()
    tab.click("3 Solid")
    expect results(tab) == ["3.11", "3.11"]
    expect about_rating(tab)[..2] == ["is-success", "The rating agrees with the year's result"]
  })
}

test "a review keeps its earlier result and its finding when the six weeks move on" {
  play(() => {
    (mia, eli) = mia_and_eli()
    _ = (mia.note(eli, "2027-01-18", 2), mia.note(eli, "2027-01-19", 4))
    signed = eli.open_tab("/reviews/{eli.id}/{mia.send(signing(mia, eli, rating: 3, year: 2027))}")
    expect results(signed) == ["3.00", "2.00"]
    expect about_rating(signed)[1] == "The rating rests on the last six weeks"
    as_signed = signed.screen()

    move_clock(24h)
    signed.reload()
    expect signed.screen() == as_signed

    tab = open_review(mia, eli, 2027)
    tab.click("Review this year again")
    tab.click("3 Solid")
    expect results(tab) == ["3.00", "3.00"]
    expect about_rating(tab)[2] == "Without the 4 of Jan 19, the result is 2.00."
  })
}

test "with no earlier note that counts there's a dash, and the rating rests on the last weeks" {
  play(() => {
    (mia, eli) = mia_and_eli()
    mia.withdraw(eli, mia.note(eli, "2027-01-18", 2), 2027)
    _ = mia.note(eli, "2027-01-19", 4)
    tab = open_review(mia, eli, 2027)
    tab.click("4 Strong")
    expect results(tab) == ["4.00", "–"]
    expect about_rating(tab)[1..] == [
      "The rating rests on the last six weeks",
      "The year's result is 4.00, but without those weeks there's no result.",
    ]
  })
}

test "of two notes that tie on one day, the form and the review both name the later written" {
  play(() => {
    (mia, eli) = mia_and_eli()
    (first, second, left) = each((2, 4, "2.00"), (4, 2, "4.00"))
    _ = (mia.note(eli, "2026-05-01", first), mia.note(eli, "2026-05-01", second))
    tab = open_review(mia, eli)
    tab.click("3 Solid")
    named = "Without the {second} of May 1, the result is {left}."
    expect about_rating(tab)[2] == named

    tab.visit("/reviews/{eli.id}/{mia.send(signing(mia, eli, rating: 3))}")
    expect about_rating(tab)[2] == named
  })
}
