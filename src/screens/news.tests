import test_tabs { css }
import server/scenarios
import ../helpers { Colleague, mia_and_eli, responding, signing }
import ../main { play }
import ./sample_year { write_sample_year }

with scenarios, test_tabs

pub fn errands(person: Colleague) -> List<Text> { person.open_tab("/").texts(css(".errands a")) }

test "last year's review waits for the manager, and then for the employee" {
  play(() => {
    (mia, eli) = mia_and_eli()
    _ = mia.note(eli, "2027-01-05")
    expect errands(mia).is_empty()
    _ = mia.note(eli, "2026-05-01")
    expect errands(mia) == ["Review Eli's 2026"] and errands(eli).is_empty()

    ids = List.filled_by(2, _ => mia.send(signing(mia, eli)))
    expect errands(mia).is_empty()
    tab = eli.open_tab("/")
    tab.click("Read and acknowledge your 2026 review")
    expect tab.address().ends_with(ids[1])
    tab.click("Acknowledge")
    expect errands(eli).is_empty()
    expect mia.open_tab("/").texts(css(".news a")) == ["Eli acknowledged their review"]
  })
}

test "each person is told the last eight things that the other did, with a link to each" {
  play(() => {
    (mia, eli) = mia_and_eli()
    write_sample_year(mia, eli)
    eli.send(responding(eli, "Noor helped"))
    _ = mia.send(signing(mia, eli))
    expect eli.open_tab("/").texts(css(".news a"))
      == [Text("Mia signed your review")] + List<Text>.filled(7, "Mia wrote a note")

    tab = mia.open_tab("/")
    tab.click("Eli responded to a note")
    expect tab.texts(css(".response .words")) == ["Noor helped"]
  })
}
