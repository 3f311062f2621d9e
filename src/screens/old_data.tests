// What earlier releases saved, as it's shown today. old_folders.tests says what's in each folder.
import calls { Seen }
import test_tabs { css }
import server/scenarios { move_clock }
import ../account { UserName }
import ../helpers { Colleague, signed_review_path, signing }
import ../notes
import ./old_folders { old_data, old_draft, play_on, returning }
import ./page_helpers { about_rating, findings, results, sign, signed_ratings }
import ./sample_year { lifted_by_december }

with scenarios, test_tabs

// This is the day after it was saved, so the notes would still be in their seven days if those were
// known.
fn play_on_old_data(scene: fn(Colleague, Colleague)) {
  play_on(old_data, () => {
    move_clock(24h * -51)
    scene(returning("Mia"), returning("Eli"))
  })
}

test "an older note is edited on no known day, and can be withdrawn but not deleted" {
  play_on_old_data((mia, eli) => {
    deleting = Server.notes.delete(eli.id, Seen.of(mia.entries(eli)[1]))
    expect mia.refusal(deleting).contains("seven days")

    tab = mia.open_notebook(eli)
    expect tab.texts(css(".note > .note-head .byline")) == ["Dec 20 · Mia", "Feb 1 · Mia · edited"]
    tab.click("Edit the note of Feb 1")
    tab.click("5 Outstanding")
    tab.click("Save note")
    expect tab.is_visible("Feb 1 · Mia · edited on January 9, 2027")
    expect tab.texts(css(".original")) == ["Originally a 4 (Strong), dated Feb 1"]
    expect tab.texts(css(".note button")) == ["Edit", "Withdraw"]

    tab.click("Withdraw the note of Feb 1")
    tab.click("Withdraw")
    expect tab.count(css(".withdrawn")) == 2 and tab.count(css(".note button")) == 0
  })
}

test "an older review says nothing about withdrawn notes, though the next one does" {
  play_on_old_data((mia, eli) => {
    tab = eli.open_tab("/")
    tab.click("Read and acknowledge your 2026 review")
    expect tab.texts(css(".lane > b")) == ["4.00", "4", "–"]
    expect tab.texts(css(".note :is(.byline, .words)")) == ["Feb 1 · Mia · edited", "Very neat"]
    expect not tab.screen().lower_ascii().contains("withdrawn")

    tab.visit(signed_review_path(eli, mia.send(signing(mia, eli))))
    expect findings(tab).has("1 note was withdrawn") and tab.is_visible("I was on leave")
  })
}

test "an older review keeps the names that it was signed with, though it saved none" {
  play_on_old_data((mia, eli) => {
    tab = eli.open_tab("/")
    tab.click("Read and acknowledge your 2026 review")
    as_signed = tab.texts(css("main"))
    expect tab.is_visible("Eli's 2026 review") and tab.is_visible("Feb 1 · Mia · edited")
    for round in 1..=2 {
      mia.rename(UserName("Mia {round}"))
      eli.rename(UserName("Eli {round}"))
      tab.reload()
      expect tab.texts(css("main")) == as_signed
    }

    tab.click("Open the notebook")
    expect tab.has_text(css(".review-link"), "Signed by Mia on")
    tab.visit(signed_review_path(eli, mia.send(signing(mia, eli))))
    expect tab.is_visible("Eli 2's 2026 review") and tab.is_visible("Feb 1 · Mia 2 · edited")
  })
}

test "an older review still agrees, though its year's older draft now needs a reason" {
  play_on(old_draft, () => {
    (mia, eli) = (returning("mia"), returning("eli"))
    signed = eli.open_tab("/")
    signed.click("Read and acknowledge your 2026 review")
    expect about_rating(signed) == [
      "is-success",
      "The rating agrees with the year's result",
      "A 4 is within half a point of 3.58.",
    ]
    expect signed.texts(css(".lane > b")) == ["3.58", "4", "5.00"]
    expect signed.count(css(".earlier-result, .reason, .original")) == 0

    tab = mia.open_tab("/?year=2026")
    expect signed_ratings(tab) == ["4 Strong", "Agrees"]
    tab.click("Draft")
    expect tab.is_checked("4 Strong") and tab.value("Summary") == "Second thoughts"
    expect results(tab) == ["3.58", "3.11"] and about_rating(tab) == lifted_by_december
    expect tab.value("Reason for this rating") == ""
    expect mia.refusal(signing(mia, eli, reason: "")).contains("give a reason")
    tab.click("Sign the review")
    expect tab.has_text(css("form"), "so give a reason before you sign.")

    tab.type("Reason for this rating", "The launch")
    sign(tab)
    expect tab.texts(css(".reason .words")) == ["The launch"]
  })
}
