import test_tabs { css }
import server/scenarios { wait }
import /share/scores { observed }
import ../helpers { mia_and_eli, responding, rewriting, signed_review_path, signing }
import ../main { play }

with scenarios, test_tabs

test "an employee attaches, edits and deletes a response" {
  play(() => {
    (mia, eli) = mia_and_eli()
    _ = mia.note(eli, "2026-05-01")
    tab = eli.open_notebook(eli)
    tab.click("Respond to the note of May 1")
    tab.type("Your response", " ")
    tab.click("Attach response")
    expect tab.is_visible("Write something, in up to 1,000 characters.")
    tab.type("Your response", "I was ill")
    tab.click("Attach response")

    tab.click("Edit your response to May 1")
    tab.type("Your response", "I was away")
    tab.click("Save response")
    expect tab.texts(css(".response .words")) == ["I was away"]

    tab.click("Delete your response to May 1")
    tab.click("Delete")
    expect tab.texts(css(".note button")) == ["Respond"]
  })
}

test "an employee is stopped once if the note changes while they type" {
  play(() => {
    (mia, eli) = mia_and_eli()
    _ = mia.note(eli, "2026-05-01", 5)
    tab = eli.open_notebook(eli)
    tab.click("Respond to the note of May 1")
    tab.type("Your response", "I agree")
    _ = mia.send(rewriting(eli, observed("2026-05-01", 1)))
    wait(15s)
    tab.click("Attach response")
    expect tab.has_text(css("body"), "has changed since") and eli.entries(eli)[0].response is none
    tab.click("Attach response")
    expect tab.texts(css(".response .words")) == ["I agree"]
  })
}

test "an answered note shows its earlier wording, and stops counting when it's withdrawn" {
  play(() => {
    (mia, eli) = mia_and_eli()
    _ = (mia.note(eli, "2026-04-01", 4), mia.note(eli, "2026-05-01", 2))
    eli.send(responding(eli, "That wasn't me"))
    _ = mia.send(rewriting(eli, observed("2026-05-01", 1)))

    tab = mia.open_notebook(eli)
    expect tab.has_text(css(".earlier"), "It was 2 (Falls short) for Reliability on May 1, 2026")
    expect tab.count(css(".response button")) == 0 and tab.is_visible("2.50 from 2 notes")
    tab.click("Withdraw the note of May 1")
    tab.click("Withdraw")
    expect tab.is_visible("4.00 from 1 note") and tab.is_visible("That wasn't me")
    tab.click("Review")
    expect tab.count(css(".dot")) == 1 and tab.texts(css("td strong"))[0] == "4.00"
  })
}

test "agreeing with a kinder note doesn't become a confession when the note is changed back" {
  play(() => {
    (mia, eli) = mia_and_eli()
    _ = mia.note(eli, "2026-05-01", 1)
    eli.send(responding(eli, "That's not true"))
    _ = mia.send(rewriting(eli, observed("2026-05-01", 5)))

    tab = eli.open_notebook(eli)
    tab.click("Edit your response to May 1")
    tab.type("Your response", "I agree")
    tab.click("Save response")
    _ = mia.send(rewriting(eli, observed("2026-05-01", 1)))

    tab.visit(signed_review_path(eli, mia.send(signing(mia, eli))))
    expect tab.is_visible("I agree") and tab.has_text(css(".response"), "It was 5 (Outstanding)")
    expect tab.has_text(css(".response"), "An earlier version of this response answered 1 (Poor)")
  })
}

test "an employee is stopped once if the note changes while they edit their response" {
  play(() => {
    (mia, eli) = mia_and_eli()
    _ = mia.note(eli, "2026-05-01", 5)
    eli.send(responding(eli, "Maybe"))
    tab = eli.open_notebook(eli)
    tab.click("Edit your response to May 1")
    tab.type("Your response", "I agree")
    _ = mia.send(rewriting(eli, observed("2026-05-01", 1)))
    wait(15s)
    tab.click("Save response")
    expect eli.entries(eli)[0].response?.text == "Maybe"
    expect tab.has_text(css("body"), "has changed since")
    tab.click("Save response")
    expect eli.entries(eli)[0].response?.text == "I agree"
  })
}
