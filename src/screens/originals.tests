// The date and mark that a note had before they were changed late.
import test_tabs { css }
import server/scenarios { move_clock }
import /share/marks { DatedMark, Observation }
import /share/scores { day, observed }
import ../helpers { Colleague, mia_and_eli, rewriting, signed_review_path, signing }
import ../main { play, play_in_zone }
import ./page_helpers { about_rating }

with scenarios, test_tabs

fn originals(reader: Colleague, about: Colleague) -> List<Text> {
  reader.open_notebook(about).texts(css(".original"))
}

const first_five: List<Text> = ["Originally a 5 (Outstanding), dated Feb 1"]

test "a note keeps what it had before its first late change, and shows that whenever it differs" {
  play(() => {
    (mia, eli) = mia_and_eli()
    id = mia.note(eli, "2026-02-01", 4)
    move_clock(24h * 7)
    _ = mia.send(rewriting(eli, observed("2026-02-01", 5)))
    expect originals(eli, eli).is_empty()

    for changed in [observed("2026-02-01", 2), observed("2026-05-01", 3)] {
      move_clock(24h)
      _ = mia.send(rewriting(eli, changed))
      expect originals(mia, eli) == first_five and originals(eli, eli) == first_five
    }

    signed = eli.open_tab(signed_review_path(eli, mia.send(signing(mia, eli, rating: 3))))
    for tab in [eli.open_notebook(eli), copy signed] {
      expect tab.texts(css(".quarter-heading > *"))[4..]
        == ["Q2", "3.00 from 1 note", "Q1", "Missing"]
    }

    expect signed.texts(css(".original")) == first_five
    expect about_rating(signed)[1..]
      == ["The rating hangs on one note", "Without the 3 of May 1, there's no result."]
    as_signed = signed.screen()

    _ = mia.send(rewriting(eli, observed("2026-02-01", 5)))
    signed.reload()
    expect originals(eli, eli).is_empty() and signed.screen() == as_signed

    _ = mia.send(rewriting(eli, observed("2026-02-01", 1)))
    mia.withdraw(eli, id)
    expect originals(eli, eli) == first_five

    _ = mia.note(eli, "2026-08-01")
    signed.visit(signed_review_path(eli, mia.send(signing(mia, eli))))
    expect signed.texts(css(".withdrawn-notes .original")) == first_five
  })
}

// Each scene starts at 09:00 UTC, which is 21:00 in the first zone and 23:00 in the second.
test "a change is late from midnight in the server's time zone, and new words leave no original" {
  (zone, until_midnight) = each(("WEST12", 3h), ("EAST-14", 1h))
  play_in_zone(zone, () => {
    (mia, eli) = mia_and_eli()
    id = mia.note(eli, "2026-02-01", 4)
    move_clock(24h * 7 + until_midnight - 1m)
    _ = mia.send(rewriting(eli, observed("2026-02-02", 4)))
    move_clock(1m)
    _ = mia.send(rewriting(eli, Observation {
      ..observed("2026-02-02", 4),
      quality: :craft,
      text: "No",
    }))

    expect eli.entry(eli, id).original is none

    _ = mia.send(rewriting(eli, observed("2026-02-03", 4)))
    expect eli.entry(eli, id).original == DatedMark { date: day("2026-02-02"), mark: 4 }
  })
}
