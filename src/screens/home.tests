import calls { Edit, Seen }
import test_tabs { css, open_tab }
import server/scenarios
import /share/marks { Proposal }
import ../account { join_by_form }
import ../helpers { colleague, mia_and_eli, signing, start_managing }
import ../main { play }
import ../notes
import ../reviews
import ./sample_year { write_sample_year }

with scenarios, test_tabs

test "a newcomer manages nobody, and a sign-out clears every tab" {
  play(() => {
    tab = open_tab("/")
    join_by_form(tab, "ann")
    expect tab.is_visible("You don't manage anyone yet.")
    open_tab("/").click("Sign out")
    expect tab.is_visible("Sign in") and not tab.is_visible("You don't manage anyone yet.")
  })
}

test "a manager sees each person's quarters and result, and each sees their own" {
  play(() => {
    ((mia, eli), bo) = (mia_and_eli(), colleague("Bo"))
    start_managing(mia, bo)
    write_sample_year(mia, eli)
    _ = mia.note(eli, "2026-12-31", 1)
    mia.send(Server.notes.withdraw(eli.id, Seen.of(mia.entries(eli)[0])))

    (tab, quarters) =
      (mia.open_tab("/"), "Q1 2.67 3 notes Q2 2.50 2 notes Q3 – missing Q4 4.50 6, crowded")
    tab.click("2026")
    expect tab.texts(css(".team .person")) == ["Bo", "Eli"]
    expect tab.texts(css(".team td strong")) == ["–", "3.22"]
    expect tab.texts(css(".team .strip li > *"))[8..].join(" ") == quarters
    expect tab.is_visible("2 months ago")

    elis_tab = eli.open_tab("/?year=2026")
    expect elis_tab.texts(css(".own-year .strip li > *")).join(" ") == quarters
    expect elis_tab.texts(css(".own-result > *")) == ["3.22", "11 notes"]
    elis_tab.click("My notebook")
    expect elis_tab.address() == "/notebooks/{eli.id}/2027"
  })
}

test "a note that's abandoned for one person doesn't turn up in the next one's" {
  play(() => {
    ((mia, _), bo) = (mia_and_eli(), colleague("Bo"))
    start_managing(mia, bo)
    tab = mia.open_tab("/")
    tab.click("Write a note about Eli")
    tab.type("What happened?", "Eli was late")
    if each(true, false) { tab.click("Cancel") } else { tab.press("escape") }

    tab.click("Write a note about Bo")
    expect tab.value("What happened?") == ""
    tab.type("What happened?", "Bo was early")
    tab.type("Quality", "Reliability")
    tab.click("4 Strong")
    tab.click("Add note")
    expect tab.texts(css(".team td strong")) == ["4.00", "–"]
  })
}

test "the team's table follows a review from its draft to its acknowledgment" {
  play(() => {
    (mia, eli) = mia_and_eli()
    _ = mia.note(eli, "2026-05-01")
    expect mia.open_tab("/?year=2026").is_visible("Not started")
    _ = mia.send(
      Server.reviews.save_draft(eli.id, 2026, Edit.of(Proposal {}, Proposal { rating: 3 }))
    )
    expect mia.open_tab("/?year=2026").is_visible("Draft")
    id = mia.send(signing(mia, eli))
    expect mia.open_tab("/?year=2026").is_visible("Signed")
    eli.send(Server.reviews.acknowledge(id, ""))
    expect mia.open_tab("/?year=2026").is_visible("Acknowledged")
  })
}
