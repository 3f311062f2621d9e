import test_tabs { css }
import server/scenarios
import ../helpers { mia_and_eli }
import ../main { play }
import ./page_helpers { position }
import ./sample_year { write_sample_year }

with scenarios, test_tabs

test "the chart shows each quarter's figures, and puts each line and dot in its place" {
  play(() => {
    (mia, eli) = mia_and_eli()
    write_sample_year(mia, eli)
    tab = eli.open_notebook(eli)
    expect tab.texts(css(".chart-heads > div > *")).join(" ")
      == "Q1 2.67 3 notes Q2 2.50 2 notes Q3 – Missing Q4 4.50 6 notes Crowded"
    expect tab.count(css(".dot")) == 11 and tab.count(css(".average-line")) == 3
    expect position(tab, ".is-crowded .average-line") == [80.0]
    expect position(tab, ".dot.mark-4") == [93.4, 70.0]
    expect position(tab, ".recent-band") == [88.6, 11.4]

    tab.type("Search the notes", "pallets")
    tab.click("Review")
    tab.click("Jan 14, Reliability: Falls short")
    expect tab.is_focused(css("#note-{eli.entries(eli)[10].id}"))
  })
}

test "in a year that's under way, the band ends today and later quarters are still to come" {
  play(() => {
    (mia, eli) = mia_and_eli()
    tab = mia.open_notebook(eli, 2027)
    expect tab.texts(css(".chart .badge")) == ["Missing", "To come", "To come", "To come"]
    expect position(tab, ".recent-band") == [4.8, 12.1]
  })
}
