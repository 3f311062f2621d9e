// The years that a notebook offers.
import test_tabs { css }
import server/scenarios
import /share/marks { Proposal }
import ../helpers { colleague, mia_and_eli, signing, start_managing }
import ../main { play }

with scenarios, test_tabs

test "a year stays in the notebook for its signed review, but not for a draft" {
  play(() => {
    ((mia, eli), bo) = (mia_and_eli(), colleague("Bo"))
    start_managing(mia, bo)
    for person in [eli, bo] { _ = mia.note(person, "2026-05-01") }
    _ = mia.send(signing(mia, eli))
    mia.save_draft(bo, Proposal { rating: 3 })
    for person in [eli, bo] { mia.delete(person, mia.entries(person)[0].id) }

    for reader in [mia.on("2028-01-15"), eli.signed_in_again()] {
      tab = reader.open_notebook(eli, 2028)
      expect tab.texts(css(".years a")) == ["2026", "2027", "2028"]
      tab.click("2026")
      tab.click("Review")
      tab.click(css(".review-link"))
      expect tab.is_visible("Seen on 2026-05-01")
    }

    for reader in [mia, bo] {
      tab = reader.signed_in_again().open_notebook(bo, 2028)
      expect tab.texts(css(".years a")) == ["2027", "2028"]
    }
  })
}
