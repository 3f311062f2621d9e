import test_tabs { css, open_tab }
import server/scenarios { becomes_true, kill, start }
import /share/marks { Proposal }
import ../account { sign_in_by_form }
import ../helpers { Colleague, colleague, mia_and_eli, signing, start_managing }
import ../main { play }
import ../news
import ../notebooks
import ../reviews
import ../team
import ./page_helpers { sign, signed_ratings }
import ./sample_year { launch, write_lifted_year, write_sample_year }

with scenarios, test_tabs

test "a newcomer manages nobody, and a sign-out clears every tab" {
  play(() => {
    (_, tab) = (colleague("ann"), open_tab("/"))
    sign_in_by_form(tab, "ann", "a-password")
    expect tab.is_visible("You don't manage anyone yet.")
    open_tab("/").click("Sign out")
    expect tab.is_visible("Sign in") and not tab.is_visible("You don't manage anyone yet.")
  })
}

test "a manager sees each person's quarters and result, and each sees their own" {
  play(() => {
    ((mia, eli), bo) = (mia_and_eli(), colleague("Bo"))
    start_managing(mia, bo)
    write_sample_year(mia, eli)
    mia.withdraw(eli, mia.note(eli, "2026-12-31", 1))

    (tab, quarters) =
      (mia.open_tab("/"), "Q1 2.67 3 notes Q2 2.50 2 notes Q3 – missing Q4 4.50 6, crowded")
    tab.click("2026")
    expect tab.texts(css(".team .person")) == ["Bo", "Eli"]
    expect tab.texts(css(".team td strong")) == ["–", "3.22"]
    expect tab.texts(css(".team .strip li > *"))[8..].join(" ") == quarters
    expect tab.is_visible("2 months ago")

    elis_tab = eli.open_tab("/?year=2026")
    expect elis_tab.texts(css(".own-year .strip li > *")).join(" ") == quarters
    expect elis_tab.texts(css(".own-result > *")) == ["3.22", "11 notes"]
    elis_tab.click("My notebook")
    expect elis_tab.address() == "/notebooks/{eli.id}/2027"
  })
}

test "a note that's abandoned for one person doesn't turn up in the next one's" {
  play(() => {
    ((mia, _), bo) = (mia_and_eli(), colleague("Bo"))
    start_managing(mia, bo)
    tab = mia.open_tab("/")
    tab.click("Write a note about Eli")
    tab.type("What happened?", "Eli was late")
    if each(true, false) { tab.click("Cancel") } else { tab.press("escape") }

    tab.click("Write a note about Bo")
    expect tab.value("What happened?") == ""
    tab.type("What happened?", "Bo was early")
    tab.type("Quality", "Reliability")
    tab.click("4 Strong")
    tab.click("Add note")
    expect tab.texts(css(".team td strong")) == ["4.00", "–"]
  })
}

test "the team's table follows a review from its draft to its acknowledgment" {
  play(() => {
    (mia, eli) = mia_and_eli()
    _ = mia.note(eli, "2026-05-01")
    expect mia.open_tab("/?year=2026").is_visible("Not started")
    mia.save_draft(eli, Proposal { rating: 3 })
    expect mia.open_tab("/?year=2026").is_visible("Draft")
    id = mia.send(signing(mia, eli))
    expect mia.open_tab("/?year=2026").is_visible("Signed")
    eli.send(Server.reviews.acknowledge(id, ""))
    expect mia.open_tab("/?year=2026").is_visible("Acknowledged")
  })
}

// Every query that an employee's screens make about their year, as it's sent.
fn all_that_is_sent(eli: Colleague, review_id: Text) -> List<Text> {
  [
    eli.client.post_call(Server.team.overview(2026)).body,
    eli.client.post_call(Server.notebooks.cover(eli.id)).body,
    eli.client.post_call(Server.notebooks.one_year(eli.id, 2026)).body,
    eli.client.post_call(Server.reviews.signed(eli.id, review_id)).body,
    eli.client.post_call(Server.news.latest()).body,
    eli.client.post_call(Server.news.errands()).body,
  ]
}

test "the team's table has the newest signed rating and its finding, even beside a draft" {
  play(() => {
    (mia, eli) = mia_and_eli()
    five = write_lifted_year(mia, eli)
    expect signed_ratings(mia.open_tab("/?year=2026")).is_empty()
    first = mia.send(signing(mia, eli, reason: launch))
    as_signed: List<Text> = ["4 Strong", "Rests on the last six weeks"]
    expect signed_ratings(mia.open_tab("/?year=2026")) == as_signed
    expect signed_ratings(mia.open_tab("/?year=2027")).is_empty()

    mia.withdraw(eli, five)
    without_draft = all_that_is_sent(eli, first)
    draft = Proposal { rating: 5, reason: "Nobody else could have done it" }
    mia.save_draft(eli, draft)
    kill()
    start([])
    expect all_that_is_sent(eli, first) == without_draft

    tab = mia.open_tab("/?year=2026")
    expect signed_ratings(tab) == as_signed
    tab.click("Draft")
    expect tab.value("Reason for this rating") == draft.reason
    tab.click("3 Solid")
    tab.type("Summary", "A steady year")
    sign(tab)
    expect tab.address().starts_with("/reviews/") and tab.count(css(".reason")) == 0

    tab.visit("/?year=2026")
    expect signed_ratings(tab) == ["3 Solid", "Agrees"]
    expect eli.send(Server.reviews.signed(eli.id, first)).reason == launch
  })
}

test "each other finding has a label of its own in the team's table" {
  play(() => {
    ((mia, eli), bo) = (mia_and_eli(), colleague("Bo"))
    start_managing(mia, bo)
    _ = (write_lifted_year(mia, eli), mia.note(bo, "2026-05-01", 3))
    _ = (mia.send(signing(mia, bo, rating: 3)), mia.send(signing(mia, eli, rating: 5)))
    expect signed_ratings(mia.open_tab("/?year=2026"))
      == ["3 Solid", "Hangs on one note", "5 Outstanding", "Leans on the last six weeks"]

    _ = (mia.send(signing(mia, bo, rating: 4)), mia.send(signing(mia, eli, rating: 3)))
    expect signed_ratings(mia.open_tab("/?year=2026"))
      == ["4 Strong", "Above the result", "3 Solid", "Below the result"]
  })
}

test "a row of the team's table has a draft, an early rating and its finding, in that order" {
  play(() => {
    (mia, eli) = mia_and_eli()
    _ = mia.note(eli, "2027-01-05", 3)
    _ = mia.send(signing(mia, eli, rating: 3, year: 2027))
    mia.save_draft(eli, Proposal { rating: 5 }, 2027)
    expect mia.open_tab("/").texts(css(".review-cell > a, .signed-rating > *"))
      == ["Draft", "Rated", "3 Solid", "Hangs on one note", "Part of the year"]
  })
}

test "the team's table sorts by each column, and by a review's label as it's spelled" {
  play(() => {
    ((mia, eli), bo, cy) = (mia_and_eli(), colleague("Bo"), colleague("Cy"))
    for person in [bo, cy] { start_managing(mia, person) }
    _ = (mia.note(bo, "2026-03-01", 5), mia.note(cy, "2026-09-01", 4))
    _ = mia.note(eli, "2026-05-01", 2)
    mia.save_draft(eli, Proposal { rating: 2 })
    _ = mia.send(signing(mia, cy))

    tab = mia.open_tab("/?year=2026")
    for (column, order) in [
      ("Result", "Eli Cy Bo"),
      ("Last note", "Bo Eli Cy"),
      ("Review", "Eli Bo Cy"),
      ("Name", "Bo Cy Eli"),
    ] {
      tab.click(css("th button", text: column))
      expect tab.texts(css(".team .person")).join(" ") == order
    }
  })
}

test "a half-written note stays open if its subject leaves the team" {
  play(() => {
    ((mia, eli), bo) = (mia_and_eli(), colleague("Bo"))
    start_managing(mia, bo)
    tab = mia.open_tab("/")
    tab.click("Write a note about Eli")
    tab.type("What happened?", "Early again")
    mia.step_down(eli)
    expect becomes_true(15s, () => tab.count(css(".team .person")) == 1)
    expect tab.is_visible("A note about Eli") and tab.value("What happened?") == "Early again"
  })
}
