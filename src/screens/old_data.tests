// test/old_data was saved by the release whose last record is saved/0004. Mia and Eli joined by
// themselves. On January 8, 2027 she edited one note, withdrew another that he had answered, and
// then signed.
import calls { Seen }
import test_tabs { css }
import server/scenarios { anonymous, checkpoint, move_clock }
import ../account { UserName, mailed_code, signed_in }
import ../helpers { Colleague, address_of, signed_review_path, signing }
import ../main { play_in_zone }
import ../notes
import ../reset
import ./page_helpers { about_rating, findings, results, sign, signed_ratings }
import ./sample_year { lifted_by_december }

with scenarios, test_tabs

const first_file: [u8] = embed "../../test/old_data/state.0"
const second_file: [u8] = embed "../../test/old_data/state.1"
const end_file: [u8] = embed "../../test/old_data/state.end"

// test/old_draft was saved on the same day, by the release whose last record is saved/0005. It has
// the notes of `write_lifted_year`, a signed 4 for them, and a later draft.
const first_draft_file: [u8] = embed "../../test/old_draft/state.0"
const second_draft_file: [u8] = embed "../../test/old_draft/state.1"
const end_draft_file: [u8] = embed "../../test/old_draft/state.end"

// test/old_lookalike was saved on that day too, by the release whose last record is saved/0009. A
// second "Mia", whose address has a Cyrillic letter, manages Cy and has asked Dee. The real Mia has
// signed Eli's 2027 as a 2, from two notes.
const first_lookalike_file: [u8] = embed "../../test/old_lookalike/state.0"
const second_lookalike_file: [u8] = embed "../../test/old_lookalike/state.1"
const end_lookalike_file: [u8] = embed "../../test/old_lookalike/state.end"

pub fn play_on_old_lookalike(scene: fn()) {
  files = [
    ("data/state.0", first_lookalike_file),
    ("data/state.1", second_lookalike_file),
    ("data/state.end", end_lookalike_file),
  ]
  play_in_zone("UTC0", files: files, scene)
}

// This is the day after, so the notes would still be in their seven days if those were known.
fn play_on_old_data(scene: fn(Colleague, Colleague)) {
  files = [
    ("data/state.0", first_file),
    ("data/state.1", second_file),
    ("data/state.end", end_file),
  ]
  play_in_zone("UTC0", files: files, () => {
    move_clock(24h * -51)
    scene(returning("Mia"), returning("Eli"))
  })
}

// A scene can't check a real password's hash, so test/old_data.sh tries the old password.
pub fn returning(name: Str) -> Colleague {
  since = checkpoint()
  anonymous().send(Server.reset.send_link("{name}@example.com"))
  anonymous().send(Server.reset.set_password(mailed_code(name, since), "a-password"))
  client = signed_in(name)
  Colleague { client, id: client.send(Server.account.my_id()), address: address_of(name) }
}

test "an older note is edited on no known day, and can be withdrawn but not deleted" {
  play_on_old_data((mia, eli) => {
    deleting = Server.notes.delete(eli.id, Seen.of(mia.entries(eli)[1]))
    expect mia.refusal(deleting).contains("seven days")

    tab = mia.open_notebook(eli)
    expect tab.texts(css(".note > .note-head .byline")) == ["Dec 20 · Mia", "Feb 1 · Mia · edited"]
    tab.click("Edit the note of Feb 1")
    tab.click("5 Outstanding")
    tab.click("Save note")
    expect tab.is_visible("Feb 1 · Mia · edited on January 9, 2027")
    expect tab.texts(css(".original")) == ["Originally a 4 (Strong), dated Feb 1"]
    expect tab.texts(css(".note button")) == ["Edit", "Withdraw"]

    tab.click("Withdraw the note of Feb 1")
    tab.click("Withdraw")
    expect tab.count(css(".withdrawn")) == 2 and tab.count(css(".note button")) == 0
  })
}

test "an older review says nothing about withdrawn notes, though the next one does" {
  play_on_old_data((mia, eli) => {
    tab = eli.open_tab("/")
    tab.click("Read and acknowledge your 2026 review")
    expect tab.texts(css(".lane > b")) == ["4.00", "4", "–"]
    expect tab.texts(css(".note :is(.byline, .words)")) == ["Feb 1 · Mia · edited", "Very neat"]
    expect not tab.screen().lower_ascii().contains("withdrawn")

    tab.visit(signed_review_path(eli, mia.send(signing(mia, eli))))
    expect findings(tab).has("1 note was withdrawn") and tab.is_visible("I was on leave")
  })
}

test "an older review keeps the names that it was signed with, though it saved none" {
  play_on_old_data((mia, eli) => {
    tab = eli.open_tab("/")
    tab.click("Read and acknowledge your 2026 review")
    as_signed = tab.texts(css("main"))
    expect tab.is_visible("Eli's 2026 review") and tab.is_visible("Feb 1 · Mia · edited")
    for round in 1..=2 {
      mia.rename(UserName("Mia {round}"))
      eli.rename(UserName("Eli {round}"))
      tab.reload()
      expect tab.texts(css("main")) == as_signed
    }

    tab.click("Open the notebook")
    expect tab.has_text(css(".review-link"), "Signed by Mia on")
    tab.visit(signed_review_path(eli, mia.send(signing(mia, eli))))
    expect tab.is_visible("Eli 2's 2026 review") and tab.is_visible("Feb 1 · Mia 2 · edited")
  })
}

test "an older review still agrees, though its year's older draft now needs a reason" {
  files = [
    ("data/state.0", first_draft_file),
    ("data/state.1", second_draft_file),
    ("data/state.end", end_draft_file),
  ]
  play_in_zone("UTC0", files: files, () => {
    (mia, eli) = (returning("mia"), returning("eli"))
    signed = eli.open_tab("/")
    signed.click("Read and acknowledge your 2026 review")
    expect about_rating(signed) == [
      "is-success",
      "The rating agrees with the year's result",
      "A 4 is within half a point of 3.58.",
    ]
    expect signed.texts(css(".lane > b")) == ["3.58", "4", "5.00"]
    expect signed.count(css(".earlier-result, .reason, .original")) == 0

    tab = mia.open_tab("/?year=2026")
    expect signed_ratings(tab) == ["4 Strong", "Agrees"]
    tab.click("Draft")
    expect tab.is_checked("4 Strong") and tab.value("Summary") == "Second thoughts"
    expect results(tab) == ["3.58", "3.11"] and about_rating(tab) == lifted_by_december
    expect tab.value("Reason for this rating") == ""
    expect mia.refusal(signing(mia, eli, reason: "")).contains("give a reason")
    tab.click("Sign the review")
    expect tab.has_text(css("form"), "so give a reason before you sign.")

    tab.type("Reason for this rating", "The launch")
    sign(tab)
    expect tab.texts(css(".reason .words")) == ["The launch"]
  })
}
