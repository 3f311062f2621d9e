import test_tabs { BrowserTab, css }
import server/scenarios { becomes_true, move_clock, wait }
import /share/marks { Observation }
import /share/scores { observed }
import ../account { signed_in }
import ../helpers {
  Colleague, colleague, mia_and_eli, not_your_notebook, responding, signed_review_path, signing,
}
import ../main { play }
import ../notes

with scenarios, test_tabs

fn fill_in_note(tab: BrowserTab) {
  tab.click("Write a note")
  tab.type("What happened?", "Covered for Bo")
  tab.type("Quality", "Teamwork")
  tab.click("4 Strong")
}

test "a manager adds, edits and deletes a note, while the employee watches" {
  play(() => {
    (mia, eli) = mia_and_eli()
    (tab, elis_tab) = (mia.open_notebook(eli, 2027), eli.open_notebook(eli, 2027))
    fill_in_note(tab)
    expect tab.value("When") == "2027-03-01"
    tab.click("Add note")
    expect becomes_true(15s, () => elis_tab.is_visible("Covered for Bo"))
    expect elis_tab.texts(css(".note-head > *")) == ["4 Strong", "Teamwork", "Mar 1 · Mia"]
    expect not elis_tab.is_visible("Write a note")

    tab.click("Edit the note of Mar 1")
    tab.type("When", "2027-01-10")
    tab.click("5 Outstanding")
    tab.click("Save note")
    edited: List<Text> = [
      "5 Outstanding",
      "Teamwork",
      "Jan 10 · Mia · edited on March 1, 2027",
      "Marked 50 days later",
    ]
    expect becomes_true(15s, () => elis_tab.texts(css(".note-head > *")) == edited)

    tab.click("Delete the note of Jan 10")
    tab.click("Delete")
    expect tab.texts(css(".quarter-heading > *")) == ["Q1", "Missing"]
  })
}

test "after its seven days, a note offers Withdraw in place of Delete, and keeps its year" {
  play(() => {
    (mia, eli) = mia_and_eli()
    _ = mia.note(eli, "2026-02-01", 5)
    move_clock(24h * 7)
    tab = mia.open_notebook(eli)
    expect tab.texts(css(".note button")) == ["Edit", "Delete"]

    // The screen is left open overnight.
    move_clock(24h)
    tab.click("Delete the note of Feb 1")
    tab.click("Delete")
    expect tab.has_text(css("body"), "past its first seven days, so it can't be deleted")
    expect tab.texts(css(".note button")) == ["Edit", "Withdraw"]

    tab.click("Edit the note of Feb 1")
    tab.type("When", "2027-01-02")
    tab.click("Save note")
    expect tab.texts(css(".field-error"))
      == ["This note is past its first seven days, so its date has to stay in 2026."]
    tab.click("Cancel")

    tab.click("Withdraw the note of Feb 1")
    tab.click("Withdraw")
    expect tab.is_visible("Withdrawn, and not counted") and tab.count(css(".note button")) == 0
  })
}

test "a note that's reworded in December says so, even once it's withdrawn and in a review" {
  play(() => {
    (in_march, eli) = mia_and_eli()
    (_, id) = (in_march.note(eli, "2027-02-20"), in_march.note(eli, "2027-03-01"))
    move_clock(24h * 279)

    mia = Colleague { ..in_march, client: signed_in("Mia") }
    tab = mia.open_notebook(eli, 2027)
    tab.click("Edit the note of Mar 1")
    tab.type("What happened?", "Was rude to a customer")
    tab.type("Quality", "Judgment")
    tab.click("Save note")
    (edited, other) = ("Mar 1 · Mia · edited on December 5, 2027", "Feb 20 · Mia")
    expect tab.texts(css(".byline")) == [edited, other]
    expect tab.texts(css(".note .badge")) == ["Judgment", "Reliability"]

    move_clock(24h * 4)
    mia.withdraw(eli, id, 2027)
    tab.reload()
    expect tab.texts(css(".withdrawn .byline")) == [edited]

    move_clock(24h)
    tab.visit(signed_review_path(eli, mia.send(signing(mia, eli, year: 2027))))
    expect tab.is_visible("Signed by Mia on December 10, 2027")
    expect tab.texts(css(".byline")) == [other, edited]
  })
}

test "a date in the future is explained, and what was typed stays" {
  play(() => {
    (mia, eli) = mia_and_eli()
    tab = mia.open_notebook(eli, 2027)
    fill_in_note(tab)
    tab.type("When", "2027-03-02")
    tab.click("Add note")
    expect tab.texts(css(".field-error")) == ["A note can't be dated in the future."]
    expect tab.value("What happened?") == "Covered for Bo"
  })
}

test "a half-written note is still there after Escape" {
  play(() => {
    (mia, eli) = mia_and_eli()
    tab = mia.open_notebook(eli, 2027)
    fill_in_note(tab)
    tab.press("escape")
    tab.click("Write a note")
    expect tab.value("What happened?") == "Covered for Bo" and tab.is_checked("4 Strong")
  })
}

test "a note is added once, whatever the network does" {
  play(() => {
    (mia, eli) = mia_and_eli()
    tab = mia.open_notebook(eli, 2027)
    fill_in_note(tab)
    tab.set_network(each(:lost_request(1), :lost_reply(1), :repeat(5s)))
    tab.click("Add note")
    wait(45s)
    expect tab.texts(css(".note .words")) == ["Covered for Bo"]
  })
}

test "notes are listed under their quarters, and a search doesn't change the figures" {
  play(() => {
    (mia, eli) = mia_and_eli()
    _ = (mia.note(eli, "2026-03-31", 2), mia.note(eli, "2026-10-01", 4))
    _ = mia.send(Server.notes.add(eli.id, Observation {
      ..observed("2026-01-05", 5),
      quality: :craft,
    }))

    tab = eli.open_notebook(eli)
    expect tab.texts(css(".note .words"))
      == ["Seen on 2026-10-01", "Seen on 2026-03-31", "Seen on 2026-01-05"]

    tab.type("Show one quality", "Reliability")
    tab.type("Search the notes", "SEEN on 2026-0")
    expect tab.texts(css(".note .words")) == ["Seen on 2026-03-31"]
    expect tab.texts(css(".quarter-heading > *")).join(", ")
      == "Q4, 4.00 from 1 note, Q3, Missing, Q2, Missing, Q1, 3.50 from 2 notes"
  })
}

test "a search finds a note by its response, whatever its case and the spaces around it" {
  play(() => {
    (mia, eli) = mia_and_eli()
    _ = (mia.note(eli, "2026-02-01", 4), mia.note(eli, "2026-05-01", 2))
    eli.send(responding(eli, "I was on leave"))

    tab = mia.open_notebook(eli)
    tab.type("Search the notes", " LEAVE ")
    expect tab.texts(css(".note .words")) == ["Seen on 2026-05-01", "I was on leave"]
    expect tab.texts(css(".quarter:last-child :is(h3, small, p)"))
      == ["Q1", "4.00 from 1 note", "None of this quarter's notes match."]
  })
}

test "a stranger is told why a link doesn't open, and so is a manager who has just stepped down" {
  play(() => {
    (mia, eli) = mia_and_eli()
    _ = mia.note(eli, "2026-03-31")
    expect colleague("Sam").open_notebook(eli).is_visible(not_your_notebook)
    tab = mia.open_notebook(eli)
    expect tab.is_visible("Seen on 2026-03-31")
    mia.step_down(eli)
    expect becomes_true(15s, () => tab.is_visible(not_your_notebook))
    expect not tab.is_visible("Seen on 2026-03-31")
  })
}
