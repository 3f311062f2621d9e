// People may share a name, so a screen gives the address that tells them apart.
import test_tabs { BrowserTab, css }
import server/scenarios
import ../account { UserName }
import ../helpers { colleague, mia_and_eli, signed_review_path, signing, start_managing }
import ../main { play }
import ./old_folders { old_lookalike, play_on, returning }

with scenarios, test_tabs

fn question_before_signing(tab: BrowserTab) -> List<Text> {
  tab.click("Review")
  tab.click("3 Solid")
  tab.type("Summary", "Steady")
  tab.click("Sign the review")
  tab.texts(css("dialog h2"))
}

test "a manager can tell Bo from an Eli who calls himself Bo" {
  play(() => {
    ((mia, eli), bo) = (mia_and_eli(), colleague("Bo"))
    start_managing(mia, bo)
    _ = mia.note(eli, "2026-05-01")
    eli.rename(each<UserName>("Bo", "Bo bo@example.com", "Bo\u{202E}"))

    tab = mia.open_tab("/?year=2026")
    expect tab.texts(css(".team .address")).sorted() == ["bo@example.com", "eli@example.com"]
    tab.click(css("tr:has(a[href*='{eli.id}']) .person"))
    expect tab.texts(css("main > header .address")) == ["eli@example.com"]
    tab.click("Write a note")
    expect tab.texts(css("dialog .address")) == ["eli@example.com"]
    tab.click("Cancel")
    expect question_before_signing(tab) == ["Sign the 2026 review of eli@example.com as 3, Solid?"]
  })
}

fn head(tab: BrowserTab) -> List<Text> { tab.texts(css("main > header :is(h1, p)")) }

test "a review that's signed under someone else's name gives its signer's address, in print too" {
  play(() => {
    ((mia, eli), noor) = (mia_and_eli(), colleague("Noor"))
    mia.step_down(eli)
    start_managing(noor, eli)
    noor.rename("Mia")
    _ = noor.note(eli, "2026-05-01")
    id = noor.send(signing(noor, eli))
    noor.rename("Noor")

    (tab, is_printing) = (noor.open_tab(signed_review_path(eli, id)), each(false, true))
    tab.set_printing(is_printing)
    expect tab.is_visible("Noor") == not is_printing  // This is the reader's, in the top bar.
    expect head(tab) == [
      "Eli's 2026 review",
      "eli@example.com",
      "Signed by Mia on March 1, 2027",
      "noor@example.com",
    ]
    expect tab.is_visible("eli@example.com") and tab.is_visible("noor@example.com")
  })
}

test "a review from an earlier release gives both addresses too" {
  play_on(old_lookalike, () => {
    tab = returning("eli").open_tab("/")
    tab.click("Read and acknowledge your 2027 review")
    expect head(tab) == [
      "Eli's 2027 review",
      "eli@example.com",
      "Signed by Mia on January 8, 2027",
      "mia@example.com",
    ]
  })
}

// Each address has to be the whole of its element, so that no name runs into it.
test "whatever everyone calls themselves, each screen says whose it is" (name: UserName) {
  set_time_limit(5m)
  play(() => {
    ((mia, eli), bo) = (mia_and_eli(), colleague("Bo"))
    start_managing(mia, bo)
    for person in [mia, eli, bo] { person.rename(name) }

    tab = mia.open_tab("/")
    for person in [eli, bo] {
      _ = mia.note(person, "2026-05-01")
      (address, row) = ("{person.address}", "tr:has(a[href*='{person.id}'])")
      tab.visit("/?year=2026")
      expect tab.texts(css("{row} .address")) == [address]
      tab.click(css("{row} .tools > button", text: "Note"))
      expect tab.texts(css("dialog .address")) == [address]
      tab.click("Cancel")

      tab.click(css("{row} .person"))
      expect tab.texts(css("main > header .address")) == [address]
      expect question_before_signing(tab) == ["Sign the 2026 review of {address} as 3, Solid?"]
      tab.click("Sign")
      expect tab.texts(css("main > header .address")) == [address, "mia@example.com"]
    }
  })
}
