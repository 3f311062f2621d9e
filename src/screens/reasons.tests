// The reason that a red finding about a rating calls for.
import test_tabs { css }
import time { Year }
import server/scenarios { kill, move_clock, start, wait }
import /share/marks { Mark, Proposal, Reason }
import ../account { signed_in }
import ../helpers { Colleague, mia_and_eli, not_your_notebook, signing }
import ../main { play }
import ../notebooks
import ../reviews
import ./page_helpers { about_rating, sign }
import ./sample_year { launch, lifted_by_december, write_lifted_year }

with scenarios, test_tabs

const field = "Reason for this rating"
const until_midnight = 15h  // A scene starts at 09:00.

fn review_count(eli: Colleague, year: Year = 2026) -> Int {
  eli.send(Server.notebooks.one_year(eli.id, year)).reviews.size
}

test "a red rating is refused without a reason, on the screen and by a direct call" {
  play(() => {
    (mia, eli) = mia_and_eli()
    _ = write_lifted_year(mia, eli)
    tab = mia.open_review_tab(eli)
    expect tab.count(css(".reason-field")) == 0
    tab.type("Summary", "A good year")

    ratings: List<(Mark, Text, Text)> = [
      (4, "4 Strong", "rests on the last six weeks"),
      (5, "5 Outstanding", "leans on the last six weeks"),
      (3, "3 Solid", "is over half a point from the year's result"),
    ]

    for (rating, choice, why) in ratings {
      refusal = "This rating {why}, so give a reason before you sign."
      tab.click(choice)
      for blank in [Reason(""), Reason("   "), Reason("\u{a0}\n")] {
        expect mia.refusal(signing(mia, eli, rating: rating, reason: blank)) == refusal
        tab.type(field, blank)
        tab.click("Sign the review")
        expect tab.has_text(css("form"), refusal) and tab.value("Summary") == "A good year"
      }
    }

    expect review_count(eli) == 0
  })
}

test "after a refusal, the manager can still save a draft or sign a rating that needs no reason" {
  play(() => {
    (mia, eli) = mia_and_eli()
    _ = mia.note(eli, "2026-05-01", 3)
    tab = mia.open_review_tab(eli)
    tab.click("5 Outstanding")
    tab.type(field, each("", " "))
    tab.type("Summary", "A good year")
    tab.click("Sign the review")
    if each(false, true) {
      tab.click("Save draft")
      expect tab.is_visible("Discard draft")
    }

    tab.click("3 Solid")
    sign(tab)
    expect review_count(eli) == 1
  })
}

test "a reason has up to 1,000 characters" {
  play(() => {
    (mia, eli) = mia_and_eli()
    _ = write_lifted_year(mia, eli)
    tab = mia.open_review_tab(eli)
    tab.click("4 Strong")
    tab.type("Summary", "A good year")
    tab.type(field, "é".repeat(1_001))
    tab.click("Sign the review")
    expect tab.has_text(css("form"), "Keep this to 1,000 characters.")

    seen = mia.send(Server.notebooks.one_year(eli.id, 2026)).fingerprint
    for (length, status) in [(1_001, 400), (1_000, 200)] {
      expect review_count(eli) == 0
      proposal = "\{\"rating\": 4, \"summary\": \"Good\", \"reason\": \"{"é".repeat(length)}\"}"
      body = "\{\"employee_id\": \"{eli.id}\", \"year\": 2026, \"seen\": \"{seen}\", \"proposal\": {proposal}}"
      expect mia.client.post("/_calls/reviews/sign", body).status() == status
    }
  })
}

test "the employee reads the reason under the finding, in print too, and an admin can't" {
  play(() => {
    (mia, eli) = mia_and_eli()
    _ = write_lifted_year(mia, eli)
    mias_tab = mia.open_review_tab(eli)
    mias_tab.click("4 Strong")
    mias_tab.type(field, launch)
    mias_tab.type("Summary", "A good year")
    sign(mias_tab)

    tab = eli.open_tab(mias_tab.address())
    expect about_rating(tab) == lifted_by_december
    expect tab.texts(css(".findings li:first-child .reason > *"))
      == ["The manager's reason", launch]
    expect tab.texts(css(".summary")) == ["A good year"]

    tab.set_printing(true)
    expect tab.is_visible(launch) and not tab.is_visible("Print")

    admins_tab = signed_in("admin").open_tab(mias_tab.address())
    expect admins_tab.is_visible(not_your_notebook) and not admins_tab.screen().contains(launch)
  })
}

test "a rating that hangs on one note needs no reason, and one that's sent is left out" {
  play(() => {
    (mia, eli) = mia_and_eli()
    _ = write_lifted_year(mia, eli, "2026-11-19")
    tab = mia.open_review_tab(eli)
    tab.type("Summary", "A good year")
    if each(false, true) {
      tab.click("5 Outstanding")
      tab.type(field, launch)
      tab.click("4 Strong")
      expect tab.value(field) == launch and tab.has_text(css("form"), "will be left out")
    } else {
      tab.click("4 Strong")
      expect tab.count(css(".reason-field")) == 0
    }

    sign(tab)
    expect tab.address().starts_with("/reviews/") and tab.count(css(".reason")) == 0
    id = mia.send(signing(mia, eli, reason: launch))
    expect eli.send(Server.reviews.signed(eli.id, id)).reason is none
  })
}

// On March 1 the earlier result is the 3 alone. A day later the 1 has joined it.
test "a need that arises at midnight is explained by the server, and what was typed stays" {
  play(() => {
    (mia, eli) = mia_and_eli()
    for (date, mark) in [("2027-01-05", 3), ("2027-01-19", 1), ("2027-02-20", 5)] {
      _ = mia.note(eli, date, mark)
    }

    move_clock(until_midnight - 10s)
    tab = mia.open_review_tab(eli, 2027)
    tab.click("3 Solid")
    tab.type("Summary", "Up and down")
    expect tab.count(css(".reason-field")) == 0

    tab.click("Sign the review")
    wait(15s)
    tab.click("Sign")
    expect tab.has_text(css("form"), "rests on the last six weeks, so give a reason")
    expect tab.value("Summary") == "Up and down" and review_count(eli, 2027) == 0
    expect about_rating(tab)[1] == "The rating rests on the last six weeks"

    tab.type(field, "January was a blip")
    sign(tab)
    expect tab.texts(css(".reason .words")) == ["January was a blip"]
  })
}

test "a need that lapses at midnight doesn't stop the signing" {
  play(() => {
    (mia, eli) = mia_and_eli()
    _ = (mia.note(eli, "2027-01-18", 2), mia.note(eli, "2027-01-19", 4))
    move_clock(until_midnight - 10s)
    tab = mia.open_review_tab(eli, 2027)
    tab.click("3 Solid")
    tab.type("Summary", "Up and down")
    expect tab.count(css(".reason-field")) == 1

    wait(15s)
    sign(tab)
    expect tab.address().starts_with("/reviews/")
    expect about_rating(tab)[1] == "The rating hangs on one note"
  })
}

test "a draft keeps its reason through a restart, even if that's all it has" {
  play(() => {
    (mia, eli) = mia_and_eli()
    _ = write_lifted_year(mia, eli)
    mia.save_draft(eli, Proposal { rating: each<Mark?>(none, 5), reason: launch })
    kill()
    start([])

    tab = mia.open_review_tab(eli)
    expect tab.value(field) == launch and tab.is_visible("Discard draft")
    expect eli.send(Server.notebooks.one_year(eli.id, 2026)).draft == Proposal {}
  })
}
