import test_tabs { css }
import server/scenarios
import ../account { signed_in }
import ../helpers { Colleague, mia_and_eli, not_your_notebook, responding, signing }
import ../main { play }
import ./review { findings }

with scenarios, test_tabs

// Eli disputes a 1, so Mia withdraws it and writes a 2 in its place. Returns the notes that count.
fn rewrite_a_disputed_note(mia: Colleague, eli: Colleague) -> (Text, Text) {
  (four, one) = (mia.note(eli, "2026-02-01", 4), mia.note(eli, "2026-12-20", 1))
  eli.send(responding(eli, "I was on leave"))
  mia.withdraw(eli, one)
  (four, mia.note(eli, "2026-12-20", 2))
}

test "a review shows a disputed note that was withdrawn and written again, with its response" {
  play(() => {
    (mia, eli) = mia_and_eli()
    _ = rewrite_a_disputed_note(mia, eli)
    address = "/reviews/{eli.id}/{mia.send(signing(mia, eli, rating: 3))}"
    for reader in [copy mia, copy eli] {
      tab = reader.open_tab(address)
      expect tab.texts(css(".withdrawn-notes .words")) == ["Seen on 2026-12-20", "I was on leave"]
      expect tab.texts(css(".withdrawn-notes .note > .note-head > *"))
        == ["1 Poor", "Reliability", "Dec 20 · Mia", "Withdrawn, and not counted"]
      expect tab.texts(css(".quarter-heading > *")).join(", ")
        == "Q4, 2.00 from 1 note, Q3, Missing, Q2, Missing, Q1, 4.00 from 1 note"
      expect tab.texts(css(".lane > b")) == ["3.00", "3", "2.00"]
      expect findings(tab) == [
        "The rating agrees with the year's result",
        "Q2 and Q3 are missing",
        "Marked in hindsight: 2 of 2 notes",
        "1 note was withdrawn",
      ]

      expect tab.count(css(".dot")) == 2 and tab.count(css(".quarter .note")) == 2
      expect tab.count(css(".note button")) == 0
    }

    expect signed_in("admin").open_tab(address).is_visible(not_your_notebook)
  })
}
