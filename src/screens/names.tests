import test_tabs { BrowserTab, css }
import server/scenarios { becomes_true, kill, move_clock, start, wait }
import /share/marks { Proposal }
import ../account { signed_in }
import ../helpers {
  colleague, mia_and_eli, not_your_notebook, notebook_path, responding, signed_review_path, signing,
  start_managing,
}
import ../main { play }
import ../managing
import ../reviews
import ./page_helpers { notes_tab, sign }

with scenarios, test_tabs

const saved = "Your name has been saved."

fn save_name(tab: BrowserTab, name: Str) {
  tab.type("Your name", name)
  tab.click("Save name")
}

fn header_name(tab: BrowserTab) -> Text { tab.texts(css(".account-link .wide-only")).join("") }
fn bylines(tab: BrowserTab) -> List<Text> { tab.texts(css(".note > .note-head .byline")) }

test "the first admin takes a name, and keeps it through a restart" {
  play(() => {
    admin = signed_in("admin")
    (office, tab) = (admin.open_tab("/people"), admin.open_tab("/account"))
    expect tab.texts(css("main label")) == ["Your name", "Current password", "New password"]
    expect tab.value("Your name") == "Admin" and not tab.is_visible(saved)
    tab.set_network(each(:ok, :lost_reply(1)))
    save_name(tab, "Ada Okafor")
    wait(45s)
    expect tab.is_visible(saved) and header_name(tab) == "Ada Okafor"
    expect office.has_text(css("tbody"), "Ada Okafor") and header_name(office) == "Ada Okafor"

    kill()
    start([])
    again = signed_in("admin")
    expect again.open_tab("/account").value("Your name") == "Ada Okafor"
    expect again.send(Server.account.is_admin())
  })
}

test "an open notebook follows its manager's new name, which isn't an edit or news" {
  play(() => {
    (mia, eli) = mia_and_eli()
    _ = mia.note(eli, "2027-02-20", 4)
    eli.send(responding(eli, "Thanks", 2027))
    move_clock(24h * 29)

    tab = signed_in("Eli").open_tab(notebook_path(eli, 2027))
    save_name(signed_in("Mia").open_tab("/account"), "Mia Novak")
    expect becomes_true(15s, () => tab.is_visible("Only you and Mia Novak can read this."))
    expect bylines(tab) == ["Feb 20 · Mia Novak"] and tab.count(css(".note .warning")) == 0
    expect tab.is_visible("4.00 from 1 note")
    tab.click("Home")
    expect tab.texts(css(".news a")) == ["Mia Novak wrote a note"]
  })
}

test "a manager's team, reminder and notebook follow a new name, and her draft stays" {
  play(() => {
    ((mia, eli), bo) = (mia_and_eli(), colleague("Bo"))
    start_managing(mia, bo)
    _ = mia.note(eli, "2026-05-01")
    eli.send(responding(eli, "Thanks"))
    mia.save_draft(eli, Proposal { rating: 3, summary: "Eli was steady" })
    tab = mia.open_tab("/")
    expect tab.texts(css(".team .person")) == ["Bo", "Eli"]

    save_name(eli.open_tab("/account"), "Abe Stone")
    expect becomes_true(15s, () => tab.texts(css(".team .person")) == ["Abe Stone", "Bo"])
    tab.click("Review Abe Stone's 2026")
    expect tab.texts(css("h1")) == ["Abe Stone"]
    expect tab.is_checked("3 Solid") and tab.value("Summary") == "Eli was steady"
    tab.click(notes_tab)
    expect tab.is_visible("Abe Stone responded")
  })
}

test "a blank or long name is refused and stays in the form, and any other is shown as typed" {
  play(() => {
    eli = colleague("Eli")
    tab = eli.open_tab("/account")
    tab.click("Save name")
    expect tab.is_visible(saved)

    for name in [Text(""), "   ", "x".repeat(101)] {
      save_name(tab, name)
      expect tab.is_visible("Enter a name of up to 100 characters.") and not tab.is_visible(saved)
      expect tab.value("Your name") == name and eli.name() == "Eli"
    }

    for name in [Text("Eli"), "é".repeat(100), "<b>Zoë</b> 李"] {
      save_name(tab, name)
      expect tab.is_visible(saved) and header_name(tab) == name and eli.name() == name
    }
  })
}

test "a name that's changed in another tab meanwhile stops the first save, and not the next" {
  play(() => {
    eli = colleague("Eli")
    tab = eli.open_tab("/account")
    tab.type("Your name", "Abe")
    eli.rename("Abe")
    wait(each(0s, 15s))
    tab.click("Save name")
    expect tab.has_text(css("main"), "has changed since") and not tab.is_visible(saved)
    tab.click("Save name")
    expect tab.is_visible(saved) and eli.name() == "Abe"
  })
}

test "a former manager's notes and requests follow her new name, which opens nothing" {
  play(() => {
    ((mia, eli), noor, cy) = (mia_and_eli(), colleague("Noor"), colleague("Cy"))
    _ = mia.note(eli, "2026-05-01")
    mia.step_down(eli)
    start_managing(noor, eli)
    mia.send(Server.managing.ask(cy.address))
    mia.rename("Mia Novak")

    for reader in [eli, noor] {
      expect bylines(reader.open_notebook(eli)) == ["May 1 · Mia Novak"]
    }

    expect mia.open_notebook(eli).is_visible(not_your_notebook)
    tab = cy.open_tab("/")
    expect tab.texts(css(".request h2")) == ["mia@example.com asks to be your manager"]
    expect tab.has_text(css(".request"), "They call themselves Mia Novak")
  })
}

test "a signed review reads the same after both its people change their names" {
  play(() => {
    (mia, eli) = mia_and_eli()
    _ = mia.note(eli, "2026-05-01")
    eli.send(responding(eli, "Thanks"))
    id = mia.send(signing(mia, eli))
    if each(true, false) { eli.send(Server.reviews.acknowledge(id, "Fair")) }
    tab = mia.open_tab(signed_review_path(eli, id))
    as_signed = tab.texts(css("main"))
    expect tab.is_visible("Signed by Mia on March 1, 2027") and tab.is_visible("Eli responded")

    eli.rename("Abe Stone")
    mia.rename("Mia Novak")
    expect becomes_true(15s, () => header_name(tab) == "Mia Novak")
    expect tab.texts(css("main")) == as_signed
    expect eli.open_tab("/").is_visible("Mia Novak signed your review")
  })
}

test "a new name doesn't stop a signing that began before it" {
  play(() => {
    ((mia, eli), noor) = (mia_and_eli(), colleague("Noor"))
    _ = mia.note(eli, "2026-05-01")
    mia.step_down(eli)
    start_managing(noor, eli)
    tab = noor.open_review_tab(eli)
    tab.click("3 Solid")
    tab.type("Summary", "Steady")

    mia.rename("Mia Novak")
    eli.rename("Abe Stone")
    noor.rename("Noor Aziz")
    expect becomes_true(15s, () => header_name(tab) == "Noor Aziz")
    sign(tab)
    expect tab.texts(css("h1")) == ["Abe Stone's 2026 review"]
    expect bylines(tab) == ["May 1 · Mia Novak"]
  })
}

test "a new name doesn't stop its owner from deleting or withdrawing a note that's on screen" {
  (action, withdrawn) = each(("Delete", 0), ("Withdraw", 1))
  play(() => {
    (mia, eli) = mia_and_eli()
    _ = mia.note(eli, "2026-05-01")
    if action == "Withdraw" { eli.send(responding(eli, "No")) }
    tab = mia.open_notebook(eli)
    mia.rename("Mia Novak")
    expect becomes_true(15s, () => bylines(tab) == ["May 1 · Mia Novak"])
    tab.click("{action} the note of May 1")
    tab.click(action)
    expect tab.count(css(".note")) == withdrawn and tab.count(css(".withdrawn")) == withdrawn
  })
}

test "a half-written note follows its subject's new name, and keeps what was typed" {
  play(() => {
    (mia, eli) = mia_and_eli()
    tab = mia.open_tab("/")
    tab.click("Write a note about Eli")
    tab.type("What happened?", "Early again")
    eli.rename("Abe Stone")
    expect becomes_true(15s, () => tab.is_visible("A note about Abe Stone"))
    expect tab.value("What happened?") == "Early again"
  })
}

// Tests can't see the order that text is drawn in, so this checks that every name is in a <bdi>.
test "a name that reverses the text after it reaches nothing else in a signed review" {
  play(() => {
    (mia, eli) = mia_and_eli()
    for person in [mia, eli] { person.rename("Bo\u{202E}") }
    _ = mia.note(eli, "2026-05-01")
    eli.send(responding(eli, "Thanks"))
    id = mia.send(signing(mia, eli))
    if each(true, false) { eli.send(Server.reviews.acknowledge(id, "Fair")) }

    tab = mia.open_tab(signed_review_path(eli, id))
    expect tab.texts(css("main"))[0].split_text("\u{202E}").list().size - 1 == 6
    expect tab.texts(css("main bdi")) == List<Text>.filled(6, "Bo\u{202E}")
    tab.click("Open the notebook")
    expect tab.texts(css(".review-link bdi")) == ["Bo\u{202E}"]
  })
}
