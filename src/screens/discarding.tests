// Discarding a draft of a review, with whatever has been typed over it.
import calls { Edit }
import test_tabs { BrowserTab, css }
import server/scenarios { wait }
import /share/marks { Proposal }
import ../helpers { Colleague, mia_and_eli }
import ../main { play }
import ../reviews
import ./footing { open_review }
import ./signing as signing_scenes { sign }

with scenarios, test_tabs

const reason = "Reason for this rating"

fn with_angry_words(mia: Colleague, eli: Colleague) -> BrowserTab {
  _ = mia.note(eli, "2026-04-01", 3)
  tab = open_review(mia, eli)
  tab.click("3 Solid")
  tab.type("Summary", "First try")
  tab.click("Save draft")
  tab.click("1 Poor")
  tab.type(reason, "Because")
  tab.type("Summary", "Angry words")
  wait(3s)
  tab
}

fn has_angry_words(tab: BrowserTab) -> Bool {
  tab.is_checked("1 Poor")
    and tab.value(reason) == "Because"
    and tab.value("Summary") == "Angry words"
}

fn expect_empty_form(tab: BrowserTab) {
  expect tab.value("Summary") == "" and tab.count(css(".reason-field, input:checked")) == 0
  for words in ["First try", "Because", "Angry words"] { expect not tab.screen().contains(words) }
}

test "discarded words don't come back after a reload, or in a later review" {
  play(() => {
    (mia, eli) = mia_and_eli()
    tab = with_angry_words(mia, eli)
    tab.click("Discard draft")
    tab.click("Cancel")
    expect has_angry_words(tab)

    tab.click("Discard draft")
    tab.click("Discard")
    expect_empty_form(tab)
    if each(false, true) { tab.reload() }
    expect_empty_form(tab)

    tab.click("3 Solid")
    tab.type("Summary", "Fair")
    sign(tab)
    expect tab.texts(css(".summary")) == ["Fair"]
    tab.click("Open the notebook")
    tab.click("Review this year again")
    expect_empty_form(tab)
  })
}

test "what's typed stays if the discard is refused" {
  play(() => {
    (mia, eli) = mia_and_eli()
    tab = with_angry_words(mia, eli)
    saved = Proposal { rating: 3, summary: "First try" }
    elsewhere = Edit.of(saved, Proposal { ..saved, summary: "Second try" })
    tab.click("Discard draft")
    _ = mia.send(Server.reviews.save_draft(eli.id, 2026, elsewhere))
    wait(each(0s, 15s))
    tab.click("Discard")
    expect tab.has_text(css("body"), "has changed since") and has_angry_words(tab)
    tab.reload()
    expect has_angry_words(tab)
  })
}
