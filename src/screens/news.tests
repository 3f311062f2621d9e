import calls { Edit }
import test_tabs { css }
import server/scenarios { move_clock }
import /share/scores { observed }
import ../helpers { mia_and_eli, responding, signing }
import ../main { play }
import ../notes
import ./page_helpers { errands }
import ./sample_year { write_sample_year }

with scenarios, test_tabs

test "last year's review waits for the manager, and then for the employee" {
  play(() => {
    (mia, eli) = mia_and_eli()
    _ = mia.note(eli, "2027-01-05")
    expect errands(mia).is_empty()
    _ = mia.note(eli, "2026-05-01")
    expect errands(mia) == ["Review Eli's 2026"] and errands(eli).is_empty()

    ids = List.filled_by(2, _ => mia.send(signing(mia, eli)))
    expect errands(mia).is_empty()
    tab = eli.open_tab("/")
    tab.click("Read and acknowledge your 2026 review")
    expect tab.address().ends_with(ids[1])
    tab.click("Acknowledge")
    expect errands(eli).is_empty()
    expect mia.open_tab("/").texts(css(".news a")) == ["Eli acknowledged their review"]
  })
}

test "each person is told the last eight things that the other did, with a link to each" {
  play(() => {
    (mia, eli) = mia_and_eli()
    write_sample_year(mia, eli)
    eli.send(responding(eli, "Noor helped"))
    _ = mia.send(signing(mia, eli))
    expect eli.open_tab("/").texts(css(".news a"))
      == [Text("Mia signed your review")] + List<Text>.filled(7, "Mia wrote a note")

    tab = mia.open_tab("/")
    tab.click("Eli responded to a note")
    expect tab.texts(css(".response .words")) == ["Noor helped"]
  })
}

test "an edit or a withdrawal brings a note to the top of the news, and a deletion isn't listed" {
  play(() => {
    (mia, eli) = mia_and_eli()
    ids = ["02", "03", "04", "05"].map(month => mia.note(eli, "2026-{month}-01"))
    move_clock(1h)
    new_mark = Edit.of(observed("2026-02-01", 3), observed("2026-02-01", 4))
    _ = mia.send(Server.notes.update(eli.id, ids[0], new_mark))
    move_clock(1h)
    mia.delete(eli, ids[2])
    move_clock(24h * 8)
    mia.withdraw(eli, ids[1])

    tab = eli.open_tab("/")
    expect tab.is_visible("Lately") and not mia.open_tab("/").is_visible("Lately")
    expect tab.texts(css(".news a"))
      == ["Mia withdrew a note", "Mia edited a note", "Mia wrote a note"]
    expect tab.texts(css(".news small"))
      == ["Seen on 2026-03-01", "Seen on 2026-02-01", "Seen on 2026-05-01"]
  })
}

test "with no manager, an employee can still respond, and is reminded of each year's review" {
  play(() => {
    (mia, eli) = mia_and_eli()
    _ = (mia.note(eli, "2026-05-01"), mia.note(eli, "2027-01-05"))
    _ = mia.send(signing(mia, eli, rating: 3))
    _ = mia.send(signing(mia, eli, rating: 3, year: 2027))
    mia.step_down(eli)

    tab = eli.open_notebook(eli)
    expect tab.is_visible("You have no manager, so only you can read this.")
    tab.click("Respond to the note of May 1")
    tab.type("Your response", "For the record")
    tab.click("Attach response")
    expect tab.texts(css(".response .words")) == ["For the record"]
    expect errands(eli)
      == ["Read and acknowledge your 2026 review", "Read and acknowledge your 2027 review"]

    tab.click("Home")
    tab.click("Read and acknowledge your 2026 review")
    expect tab.texts(css(".note .words")) == ["Seen on 2026-05-01"]
    tab.click("Acknowledge")
    expect errands(eli) == ["Read and acknowledge your 2027 review"]
  })
}

test "reminders come in the order that their years were first signed" {
  play(() => {
    (mia, eli) = mia_and_eli()
    _ = (mia.note(eli, "2026-05-01"), mia.note(eli, "2027-01-05"))
    for year in [2027, 2026, 2027] { _ = mia.send(signing(mia, eli, year: year)) }
    expect errands(eli)
      == ["Read and acknowledge your 2027 review", "Read and acknowledge your 2026 review"]
  })
}
