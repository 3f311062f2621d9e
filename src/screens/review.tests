import test_tabs { css }
import server/scenarios
import /share/marks { Proposal }
import /share/scores { observed }
import ../helpers { mia_and_eli, review_tab_path, rewriting, signing }
import ../main { play }
import ./page_helpers { findings, notes_tab, position }
import ./sample_year { write_sample_year }

with scenarios, test_tabs

test "the result stands beside the proposed rating, with what it rests on" {
  play(() => {
    (mia, eli) = mia_and_eli()
    write_sample_year(mia, eli)
    tab = mia.open_notebook(eli)
    tab.click("Review")
    tab.click("5 Outstanding")
    expect tab.texts(css(".lane > b")) == ["3.22", "2.72", "5", "4.80"]
    expect tab.texts(css(".lane small"))
      == ["(2.67 + 2.50 + 4.50) ÷ 3", "6 notes before the last six weeks", "Outstanding", "5 notes"]
    expect [".whole-year i", ".earlier-result i", ".rated i", ".recent i"].flat_map(
      it => position(tab, it)
    ) == [55.5, 43.0, 100.0, 95.0]
    expect tab.texts(css(".findings :is(strong, p)")) == [
      "The rating leans on the last six weeks",
      "A 5 is 1.78 above the year's 3.22, and those weeks average 4.80.",
      "Q3 is missing",
      "A quarter without notes is left out of the average, so the result says nothing about it.",
      "Q4 is crowded",
      "It has 6 of 11 notes, but counts as just one quarter.",
      "Marked in hindsight: 11 of 11 notes",
      "A mark that's given over 30 days later can be colored by what came after.",
    ]

    tab.click("3 Solid")
    expect findings(tab)[0] == "The rating agrees with the year's result"
    tab.click("2 Falls short")
    expect tab.is_visible("A 2 is 1.22 below the year's 3.22.")

    _ = (mia.note(eli, "2026-12-30"), mia.note(eli, "2026-12-31"))
    tab.reload()
    expect findings(tab).has("Most notes are from the last six weeks")
    expect tab.is_visible("The weeks up to Dec 31, 2026 have 7 of 13 notes.")
  })
}

test "a 4 that a burst of late 5s supports gets five findings, in order" {
  play(() => {
    (mia, eli) = mia_and_eli()
    for date in ["02-01", "05-01"] { _ = mia.note(eli, "2026-{date}", 3) }
    for date in ["12-01", "12-08", "12-15", "12-22"] { _ = mia.note(eli, "2026-{date}", 5) }
    tab = mia.open_review_tab(eli)
    tab.click("4 Strong")
    expect tab.texts(css(".lane > b")) == ["3.67", "3.00", "4", "5.00"]
    expect findings(tab) == [
      "The rating rests on the last six weeks",
      "Q3 is missing",
      "Q4 is crowded",
      "Most notes are from the last six weeks",
      "Marked in hindsight: 6 of 6 notes",
    ]
  })
}

test "each quality gives its own quarters equal weight" {
  play(() => {
    (mia, eli) = mia_and_eli()
    write_sample_year(mia, eli)
    tab = eli.open_notebook(eli)
    tab.click("Review")
    expect tab.texts(css("tbody tr > *")).chunks(7).map(row => row.join(" ")) == [
      "Reliability 4 2.00 3.00 – 5.00 3.33",
      "Craft 1 3.00 – – – 3.00",
      "Teamwork 2 3.00 – – 4.00 3.50",
      "Communication 2 – 2.00 – 5.00 3.50",
      "Initiative 1 – – – 5.00 5.00",
      "Judgment 1 – – – 3.00 3.00",
    ]
  })
}

test "an empty year, an even year and a year that has just begun each say what they are" {
  play(() => {
    (mia, eli) = mia_and_eli()
    tab = mia.open_review_tab(eli)
    expect tab.is_visible("A review is built from notes, and 2026 has none that count.")

    for date in ["2026-01-05", "2026-04-05", "2026-07-05", "2026-12-05", "2027-02-20"] {
      _ = mia.note(eli, date)
    }

    tab.reload()
    expect findings(tab) == ["All four quarters are covered", "Marked in hindsight: 4 of 4 notes"]
    tab.visit(review_tab_path(eli, 2027))
    expect findings(tab)
      == ["Q2, Q3, and Q4 are still to come", "Everything rests on the last six weeks"]
  })
}

test "a draft survives a look at the notes, and once it's saved it's on the manager's phone" {
  play(() => {
    (mia, eli) = mia_and_eli()
    _ = mia.note(eli, "2026-01-05")
    address = review_tab_path(eli)
    tab = mia.open_tab(address)
    tab.type("Summary", "Not sure yet")
    tab.click(notes_tab)
    tab.click("Review")
    tab.click("Save draft")
    expect mia.client.open_tab(address, browser: "phone").value("Summary") == "Not sure yet"
    expect not eli.open_tab(address).is_visible("Save draft")
  })
}

test "a manager discards a draft, and can then save another" {
  play(() => {
    (mia, eli) = mia_and_eli()
    _ = mia.note(eli, "2026-01-05")
    tab = mia.open_review_tab(eli)
    tab.click("2 Falls short")
    tab.click("Save draft")
    tab.type("Summary", "Unsaved")
    tab.click("Discard draft")
    tab.click("Discard")
    expect tab.value("Summary") == "" and tab.texts(css(".rated > b")) == ["–"]

    tab.click("3 Solid")
    tab.click("Save draft")
    expect tab.is_visible("Discard draft")
  })
}

test "a draft can be read and discarded after its year's last note is deleted" {
  play(() => {
    (mia, eli) = mia_and_eli()
    _ = mia.note(eli, "2026-01-05")
    tab = mia.open_review_tab(eli)
    tab.type("Summary", "Not sure yet")
    tab.click("Save draft")
    tab.click(notes_tab)
    tab.click("Delete the note of Jan 5")
    tab.click("Delete")

    tab.visit("/?year=2026")
    tab.click("Draft")
    expect tab.is_visible("Discard draft") and tab.value("Summary") == "Not sure yet"
    tab.click("Discard draft")
    tab.click("Discard")
    tab.visit("/?year=2026")
    expect tab.is_visible("Not started")
  })
}

type Fate = kept | deleted | withdrawn | moved_to_next_year

test "a saved draft is shown, whatever notes and reviews its year has" {
  play(() => {
    (mia, eli) = mia_and_eli()
    id = mia.note(eli, "2026-01-05")
    if each(false, true) { _ = mia.send(signing(mia, eli)) }
    mia.save_draft(eli, Proposal { summary: "Not sure yet" })

    match each(Fate.all) {
      :kept => {}
      :deleted => mia.delete(eli, id)
      :withdrawn => mia.withdraw(eli, id)
      :moved_to_next_year => { _ = mia.send(rewriting(eli, observed("2027-01-05", 3))) }
    }

    expect mia.open_review_tab(eli).value("Summary") == "Not sure yet"
  })
}
