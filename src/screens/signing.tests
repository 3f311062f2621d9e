import test_tabs { BrowserTab, css }
import server/scenarios { move_clock, wait }
import /share/scores { observed }
import ../account { signed_in }
import ../helpers { Colleague, mia_and_eli, responding, rewriting, signed_review_path, signing }
import ../main { play }
import ./page_helpers { findings, sign }
import ./sample_year { write_sample_year }

with scenarios, test_tabs

fn ready_to_sign(manager: Colleague, employee: Colleague) -> BrowserTab {
  tab = manager.open_notebook(employee)
  tab.click("Review")
  tab.click("5 Outstanding")
  tab.type("Reason for this rating", "The strike was a test like no other")
  tab.type("Summary", "What a December")
  tab
}

test "a manager signs, the review outlasts an edit, and the employee acknowledges it" {
  play(() => {
    (mia, eli) = mia_and_eli()
    write_sample_year(mia, eli)
    mias_tab = ready_to_sign(mia, eli)
    if each(true, false) { mias_tab.click("Save draft") }
    mias_tab.set_network(each(:ok, :lost_reply(1)))
    sign(mias_tab)
    wait(45s)
    expect mias_tab.is_visible("Eli hasn't acknowledged this yet.")
    _ = mia.send(rewriting(eli, observed("2026-08-01", 1)))

    tab = eli.open_notebook(eli)
    tab.click("Review")
    expect tab.texts(css(".lane > b")) == ["2.64", "2.29", "4.75"]
    tab.click(css(".review-link"))
    expect tab.texts(css(".lane > b")) == ["3.22", "2.72", "5", "4.80"]
    expect findings(tab)[0] == "The rating leans on the last six weeks"
    expect tab.is_visible("Closed the year's inventory a day early.")
    expect tab.count(css(".note")) == 11 and tab.count(css(".note button")) == 0

    tab.type("Your comment, if you have one", "Thank you")
    tab.click("Acknowledge")
    expect tab.is_visible("Acknowledged by Eli on March 1, 2027")
    expect tab.texts(css(".summary")) == ["What a December", "Thank you"]
  })
}

test "signing is stopped by a blank summary, and once by a response that has just come" {
  play(() => {
    (mia, eli) = mia_and_eli()
    _ = mia.note(eli, "2026-05-01")
    tab = ready_to_sign(mia, eli)
    tab.type("Summary", " ")
    tab.click("Sign the review")
    expect tab.has_text(css("form"), "Write a summary before you sign.")

    tab.type("Summary", "Fine")
    eli.send(responding(eli, "Wait"))
    wait(15s)
    sign(tab)
    expect tab.has_text(css("body"), "has changed since")
    sign(tab)
    expect tab.address().starts_with("/reviews/") and tab.is_visible("Wait")
  })
}

test "Enter saves a draft and doesn't sign, even after a signing was called off" {
  play(() => {
    (mia, eli) = mia_and_eli()
    _ = mia.note(eli, "2026-05-01")
    tab = ready_to_sign(mia, eli)
    tab.click("Sign the review")
    tab.click("Cancel")
    tab.press_in("5 Outstanding", "enter")
    expect tab.is_visible("Draft saved.") and tab.count(css("dialog")) == 0
  })
}

test "a second review starts blank, and the first says that it's been replaced" {
  play(() => {
    (mia, eli) = mia_and_eli()
    _ = mia.note(eli, "2026-05-01")
    tab = ready_to_sign(mia, eli)
    tab.click("Save draft")
    sign(tab)
    first = tab.address()

    tab.click("Open the notebook")
    tab.click("Review this year again")
    expect tab.value("Summary") == ""
    tab.click("3 Solid")
    tab.type("Summary", "On reflection")
    sign(tab)
    tab.visit(first)
    tab.click("a later review")
    expect tab.texts(css(".summary")) == ["On reflection"]
    tab.click("Open the notebook")
    expect tab.texts(css(".review-link .badge")) == ["Not acknowledged yet", "Replaced"]
  })
}

test "a review that's signed early goes on showing the year as it stood that day" {
  play(() => {
    (mia, eli) = mia_and_eli()
    _ = mia.note(eli, "2027-02-20", 4)
    id = mia.send(signing(mia, eli, year: 2027))
    move_clock(24h * 400)
    expect findings(signed_in("Eli").open_tab(signed_review_path(eli, id))) == [
      "The rating rests on the last six weeks",
      "Q2, Q3, and Q4 are still to come",
      "Everything rests on the last six weeks",
    ]
  })
}
