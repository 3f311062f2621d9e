// What a rating rests on, before it's signed and after.
import test_tabs
import server/scenarios { move_clock }
import ../helpers { mia_and_eli, signed_review_path, signing }
import ../main { play }
import ./page_helpers { about_rating, results }
import ./sample_year { lifted_by_december, write_lifted_year }

with scenarios, test_tabs

test "a 4 that only a late 5 supports rests on the last six weeks" {
  play(() => {
    (mia, eli) = mia_and_eli()
    _ = write_lifted_year(mia, eli, each("2026-12-20", "2026-11-20"))
    tab = mia.open_review_tab(eli)
    expect results(tab) == ["3.58", "3.11"]
      and results(eli.open_review_tab(eli)) == ["3.58", "3.11"]

    tab.click("4 Strong")
    expect about_rating(tab) == lifted_by_december
    tab.click("5 Outstanding")
    expect about_rating(tab)[1] == "The rating leans on the last six weeks"
    tab.click("3 Solid")
    expect about_rating(tab)[1] == "The rating is below the year's result"
  })
}

test "with that 5 a day earlier the 4 hangs on it, and with it withdrawn a 3 gets the tick" {
  play(() => {
    (mia, eli) = mia_and_eli()
    five = write_lifted_year(mia, eli, "2026-11-19")
    tab = mia.open_review_tab(eli)
    tab.click("4 Strong")
    expect results(tab) == ["3.58", "3.58"]
    expect about_rating(tab) == [
      "is-warning",
      "The rating hangs on one note",
      "Without the 5 of Nov 19, the result is 3.11.",
    ]

    mia.withdraw(eli, five)
    tab.reload()
    tab.click("3 Solid")
    expect results(tab) == ["3.11", "3.11"]
    expect about_rating(tab)[..2] == ["is-success", "The rating agrees with the year's result"]
  })
}

test "a review keeps its earlier result and its finding when the six weeks move on" {
  play(() => {
    (mia, eli) = mia_and_eli()
    _ = (mia.note(eli, "2027-01-18", 2), mia.note(eli, "2027-01-19", 4))
    signed =
      eli.open_tab(signed_review_path(eli, mia.send(signing(mia, eli, rating: 3, year: 2027))))
    expect results(signed) == ["3.00", "2.00"]
    expect about_rating(signed)[1] == "The rating rests on the last six weeks"
    as_signed = signed.screen()

    move_clock(24h)
    signed.reload()
    expect signed.screen() == as_signed

    tab = mia.open_review_tab(eli, 2027)
    tab.click("Review this year again")
    tab.click("3 Solid")
    expect results(tab) == ["3.00", "3.00"]
    expect about_rating(tab)[2] == "Without the 4 of Jan 19, the result is 2.00."
  })
}

test "with no earlier note that counts there's a dash, and the rating rests on the last weeks" {
  play(() => {
    (mia, eli) = mia_and_eli()
    mia.withdraw(eli, mia.note(eli, "2027-01-18", 2), 2027)
    _ = mia.note(eli, "2027-01-19", 4)
    tab = mia.open_review_tab(eli, 2027)
    tab.click("4 Strong")
    expect results(tab) == ["4.00", "–"]
    expect about_rating(tab)[1..] == [
      "The rating rests on the last six weeks",
      "The year's result is 4.00, but without those weeks there's no result.",
    ]
  })
}

test "of two notes that tie on one day, the form and the review both name the later written" {
  play(() => {
    (mia, eli) = mia_and_eli()
    (first, second, left) = each((2, 4, "2.00"), (4, 2, "4.00"))
    _ = (mia.note(eli, "2026-05-01", first), mia.note(eli, "2026-05-01", second))
    tab = mia.open_review_tab(eli)
    tab.click("3 Solid")
    named = "Without the {second} of May 1, the result is {left}."
    expect about_rating(tab)[2] == named

    tab.visit(signed_review_path(eli, mia.send(signing(mia, eli, rating: 3))))
    expect about_rating(tab)[2] == named
  })
}
