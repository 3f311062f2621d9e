// Discarding a draft of a review, with whatever has been typed over it.
import test_tabs { BrowserTab, css }
import server/scenarios { wait }
import /share/marks { Proposal }
import ../helpers {
  Colleague, colleague, drafting, mia_and_eli, review_tab_path, signing, start_managing,
}
import ../main { play }
import ./page_helpers { notes_tab, sign }

with scenarios, test_tabs

const reason = "Reason for this rating"

fn with_angry_words(mia: Colleague, eli: Colleague) -> BrowserTab {
  _ = mia.note(eli, "2026-04-01", 3)
  tab = mia.open_review_tab(eli)
  tab.click("3 Solid")
  tab.type("Summary", "First try")
  tab.click("Save draft")
  type_angry_words(tab)
  tab
}

fn type_angry_words(tab: BrowserTab) {
  tab.click("1 Poor")
  tab.type(reason, "Because")
  tab.type("Summary", "Angry words")
  wait(3s)
}

fn has_angry_words(tab: BrowserTab) -> Bool {
  tab.is_checked("1 Poor")
    and tab.value(reason) == "Because"
    and tab.value("Summary") == "Angry words"
}

fn expect_empty_form(tab: BrowserTab) {
  expect tab.value("Summary") == "" and tab.count(css(".reason-field, input:checked")) == 0
  expect_no_words(tab)
}

fn expect_no_words(tab: BrowserTab) {
  for words in ["First try", "Because", "Angry words"] { expect not tab.screen().contains(words) }
}

test "discarded words don't come back after a reload, or in a later review" {
  play(() => {
    (mia, eli) = mia_and_eli()
    tab = with_angry_words(mia, eli)
    tab.click("Discard draft")
    tab.click("Cancel")
    expect has_angry_words(tab)

    tab.click("Discard draft")
    tab.click("Discard")
    expect_empty_form(tab)
    if each(false, true) { tab.reload() }
    expect_empty_form(tab)

    tab.click("3 Solid")
    tab.type("Summary", "Fair")
    sign(tab)
    expect tab.texts(css(".summary")) == ["Fair"]
    tab.click("Open the notebook")
    tab.click("Review this year again")
    expect_empty_form(tab)
  })
}

test "what's typed stays if the discard is refused" {
  play(() => {
    (mia, eli) = mia_and_eli()
    tab = with_angry_words(mia, eli)
    tab.click("Discard draft")
    saved = Proposal { rating: 3, summary: "First try" }
    _ = mia.send(drafting(eli, Proposal { ..saved, summary: "Second try" }, over: saved))
    wait(each(0s, 15s))
    tab.click("Discard")
    expect tab.has_text(css("body"), "has changed since") and has_angry_words(tab)
    tab.reload()
    expect has_angry_words(tab)
  })
}

// In the last two, the form leaves the screen as soon as its draft has gone.
type YearState = unsigned | signed | without_notes
type Beforehand = nothing | reload | reopen | look_at_notes
type Meanwhile = nothing | lost_reply | look_at_notes | go_home

test "however a draft is discarded, the next form is empty and nothing is quoted" {
  set_time_limit(5m)
  (state, beforehand, meanwhile) = (each(YearState.all), each(Beforehand.all), each(Meanwhile.all))
  play(() => {
    (mia, eli) = mia_and_eli()
    id = mia.note(eli, "2026-04-01", 3)
    if state is :signed { _ = mia.send(signing(mia, eli)) }
    mia.save_draft(eli, Proposal { rating: 3, summary: "First try" })
    var tab = mia.open_review_tab(eli)
    type_angry_words(tab)
    if state is :without_notes {
      mia.delete(eli, id)
      wait(15s)
    }

    match beforehand {
      :nothing => {}
      :reload => tab.reload()
      :reopen => {
        tab.close()
        tab = mia.open_review_tab(eli)
      }
      :look_at_notes => {
        tab.click(notes_tab)
        tab.click("Review")
      }
    }

    expect has_angry_words(tab)
    tab.click("Discard draft")
    if meanwhile is :lost_reply { tab.set_network(:lost_reply(1)) }
    if meanwhile is :look_at_notes | :go_home { tab.set_network(:late_request(5s)) }
    tab.click("Discard")
    tab.set_network(:ok)
    if meanwhile is :look_at_notes { tab.click(notes_tab) }
    if meanwhile is :go_home { tab.click("Home") }
    wait(45s)
    expect_no_words(tab)

    _ = mia.note(eli, "2026-05-01", 3)
    tab.visit(review_tab_path(eli))
    tab.reload()
    if state is :signed { tab.click("Review this year again") }
    expect_empty_form(tab)
  })
}

test "words that the form quotes from another tab go too, and a half-written note stays" {
  play(() => {
    (mia, eli) = mia_and_eli()
    other = with_angry_words(mia, eli)
    tab = mia.open_review_tab(eli)
    is_closed = each(true, false)
    if is_closed { other.close() }
    tab.click("Write a note")
    tab.type("What happened?", "Half a thought")
    tab.press("escape")
    wait(5s)
    expect tab.has_text(css("form"), "Angry words")

    tab.click("Discard draft")
    tab.click(css("dialog button", text: "Discard"))
    wait(15s)
    expect_empty_form(tab)
    tab.reload()
    expect_empty_form(tab)
    if not is_closed { expect_empty_form(other) }
    tab.click("Write a note")
    expect tab.value("What happened?") == "Half a thought"
  })
}

test "what's typed for another person or another year stays" {
  play(() => {
    ((mia, eli), bo) = (mia_and_eli(), colleague("Bo"))
    start_managing(mia, bo)
    (about, year) = each((bo, 2026), (eli, 2027))
    _ = mia.note(about, "{year}-01-05")
    other = mia.open_review_tab(about, year)
    other.type("Summary", "Half a thought")

    tab = with_angry_words(mia, eli)
    tab.click("Discard draft")
    tab.click("Discard")
    wait(15s)
    other.reload()
    expect other.value("Summary") == "Half a thought"
  })
}
