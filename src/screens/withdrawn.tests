import calls { Seen }
import test_tabs { css }
import server/scenarios { move_clock }
import /share/marks { Words }
import ../account { signed_in }
import ../helpers {
  Colleague, mia_and_eli, not_your_notebook, responding, review_tab_path, signed_review_path,
  signing,
}
import ../main { play }
import ../responses
import ./page_helpers { findings }

with scenarios, test_tabs

// Eli disputes a 1, so Mia withdraws it and writes a 2 in its place. Returns the three ids.
fn rewrite_a_disputed_note(mia: Colleague, eli: Colleague) -> (Text, Text, Text) {
  (four, one) = (mia.note(eli, "2026-02-01", 4), mia.note(eli, "2026-12-20", 1))
  eli.send(responding(eli, "I was on leave"))
  mia.withdraw(eli, one)
  (four, one, mia.note(eli, "2026-12-20", 2))
}

test "a review shows a disputed note that was withdrawn and written again, with its response" {
  play(() => {
    (mia, eli) = mia_and_eli()
    _ = rewrite_a_disputed_note(mia, eli)
    address = signed_review_path(eli, mia.send(signing(mia, eli, rating: 3)))
    for reader in [copy mia, copy eli] {
      tab = reader.open_tab(address)
      expect tab.texts(css(".withdrawn-notes .words")) == ["Seen on 2026-12-20", "I was on leave"]
      expect tab.texts(css(".withdrawn-notes .note > .note-head > *"))
        == ["1 Poor", "Reliability", "Dec 20 · Mia", "Withdrawn, and not counted"]
      expect tab.texts(css(".quarter-heading > *")).join(", ")
        == "Q4, 2.00 from 1 note, Q3, Missing, Q2, Missing, Q1, 4.00 from 1 note"
      expect tab.texts(css(".lane > b")) == ["3.00", "4.00", "3", "2.00"]
      expect findings(tab) == [
        "The rating rests on the last six weeks",
        "Q2 and Q3 are missing",
        "Marked in hindsight: 2 of 2 notes",
        "1 note was withdrawn",
      ]

      expect tab.count(css(".dot")) == 2 and tab.count(css(".quarter .note")) == 2
      expect tab.count(css(".note button")) == 0
    }

    expect signed_in("admin").open_tab(address).is_visible(not_your_notebook)
  })
}

test "each review keeps the withdrawn notes of its own day, and needs one that counts" {
  play(() => {
    (mia, eli) = mia_and_eli()
    (four, one, two) = rewrite_a_disputed_note(mia, eli)
    tab = eli.open_tab(signed_review_path(eli, mia.send(signing(mia, eli, rating: 3))))
    as_signed = tab.screen()

    eli.send(Server.responses.delete(one, Seen<Words>.of("I was on leave")))
    mia.withdraw(eli, four)
    tab.reload()
    expect tab.screen() == as_signed and tab.is_visible("I was on leave")

    tab.visit(signed_review_path(eli, mia.send(signing(mia, eli, rating: 2))))
    expect tab.texts(css(".lane > b")) == ["2.00", "–", "2", "2.00"]
    expect findings(tab)[1..] == [
      "Q1, Q2, and Q3 are missing",
      "Everything rests on the last six weeks",
      "Marked in hindsight: 1 of 1 note",
      "2 notes were withdrawn",
    ]

    expect tab.texts(css(".withdrawn-notes .words")) == ["Seen on 2026-12-20", "Seen on 2026-02-01"]
    mia.withdraw(eli, two)
    expect mia.refusal(signing(mia, eli)) == "A review needs at least one note from 2026."
  })
}

test "both people see how many of the year's notes are withdrawn before it's signed, if any" {
  play(() => {
    (mia, eli) = mia_and_eli()
    _ = (rewrite_a_disputed_note(mia, eli), mia.note(eli, "2027-01-05"))
    for reader in [copy mia, copy eli] {
      tab = reader.open_review_tab(eli)
      expect findings(tab).has("1 note was withdrawn")
      tab.visit(review_tab_path(eli, 2027))
      expect not tab.has_text(css(".findings"), "withdrawn")
    }

    signed = eli.open_tab(signed_review_path(eli, mia.send(signing(mia, eli, year: 2027))))
    expect not signed.screen().lower_ascii().contains("withdrawn")
  })
}

test "a review keeps a response that came after its note was withdrawn" {
  play(() => {
    (mia, eli) = mia_and_eli()
    (_, one) = (mia.note(eli, "2026-02-01", 4), mia.note(eli, "2026-05-01", 1))
    move_clock(24h * 8)
    mia.withdraw(eli, one)
    tab = eli.open_notebook(eli)
    tab.click("Respond to the note of May 1")
    tab.type("Your response", "Thank you")
    tab.click("Attach response")

    tab.visit(signed_review_path(eli, mia.send(signing(mia, eli, rating: 4))))
    expect tab.texts(css(".whole-year > b")) == ["4.00"]
    expect findings(tab).has("1 note was withdrawn")
    expect tab.texts(css(".quarter .words")) == ["Seen on 2026-02-01"]
    expect tab.texts(css(".withdrawn-notes .words")) == ["Seen on 2026-05-01", "Thank you"]
  })
}
