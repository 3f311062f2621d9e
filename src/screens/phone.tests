import test_tabs { css }
import server/scenarios
import /share/marks
import /share/scores { observed }
import ../helpers { mia_and_eli, responding, rewriting, signing }
import ../main { play }
import ./sample_year { write_sample_year }

test "every screen of a full year fits a phone" with scenarios, test_tabs {
  set_time_limit(2m)
  play(() => {
    (mia, eli) = mia_and_eli()
    write_sample_year(mia, eli)
    eli.send(
      responding(eli, "https://example.com/averylongaddressthathasnowhereatallforalinetobreakinit")
    )
    withdrawn_id = mia.note(eli, "2026-12-31")
    _ = mia.send(rewriting(eli, observed("2026-12-31", 2)))
    eli.send(responding(eli, "I was on leave"))
    mia.withdraw(eli, withdrawn_id)
    review_id = mia.send(signing(mia, eli, reason: marks.Reason("x".repeat(1_000))))
    notebook = "/notebooks/{eli.id}/2026"

    tab = mia.open_tab("/")
    tab.resize(360, 740)
    for path in [
      Text("/?year=2026"),
      "/reviews/{eli.id}/{review_id}",
      notebook,
      "{notebook}?tab=review",
    ] {
      tab.visit(path)
      expect not tab.overflows_horizontally(css("html"))
    }

    tab.click("Review this year again")
    tab.click("5 Outstanding")
    expect not tab.overflows_horizontally(css("html"))

    tab.visit("/?year=2026")
    for width in [320, 800] {
      tab.resize(width, 740)
      expect tab.is_visible("Leans on the last six weeks")
      expect not tab.overflows_horizontally(css(".team td:has(.signed-rating)"))
      expect not tab.overflows_horizontally(css(".team td:has(.strip)"))
    }
  })
}
