// test/old_data was saved by the release whose last record is saved/0004. Mia and Eli joined by
// themselves. On January 8, 2027 she edited one note, withdrew another that he had answered, and
// then signed.
import calls { Seen }
import test_tabs { css }
import server/scenarios { anonymous, checkpoint, move_clock }
import /share/scores { observed }
import ../account { mailed_code, signed_in }
import ../helpers { Colleague, address_of, signing }
import ../main { play_in_zone }
import ../notes
import ../reset
import ./review { findings }

with scenarios, test_tabs

const first_file: [u8] = embed "../../test/old_data/state.0"
const second_file: [u8] = embed "../../test/old_data/state.1"
const end_file: [u8] = embed "../../test/old_data/state.end"

// This is the day after, so the notes would still be in their seven days if those were known.
fn play_on_old_data(scene: fn(Colleague, Colleague)) {
  files = [
    ("data/state.0", first_file),
    ("data/state.1", second_file),
    ("data/state.end", end_file),
  ]
  play_in_zone("UTC0", files: files, () => {
    move_clock(24h * -51)
    scene(returning("Mia"), returning("Eli"))
  })
}

// A scene can't check a real password's hash, so test/old_data.sh tries the old password.
fn returning(name: Str) -> Colleague {
  since = checkpoint()
  anonymous().send(Server.reset.send_link("{name}@example.com"))
  anonymous().send(Server.reset.set_password(mailed_code(name, since), "a-password"))
  client = signed_in(name)
  Colleague { client, id: client.send(Server.account.my_id()), address: address_of(name) }
}

test "an older note is edited on no known day, and can be withdrawn but not deleted" {
  play_on_old_data((mia, eli) => {
    deleting = Server.notes.delete(eli.id, Seen.of(mia.entries(eli)[1]))
    expect mia.refusal(deleting).contains("seven days")

    tab = mia.open_notebook(eli)
    expect tab.texts(css(".note > .note-head .byline")) == ["Dec 20 · Mia", "Feb 1 · Mia · edited"]
    tab.click("Edit the note of Feb 1")
    tab.click("5 Outstanding")
    tab.click("Save note")
    expect tab.is_visible("Feb 1 · Mia · edited on January 9, 2027")
    expect tab.texts(css(".original")) == ["Originally a 4 (Strong), dated Feb 1"]
    expect tab.texts(css(".note button")) == ["Edit", "Withdraw"]

    tab.click("Withdraw the note of Feb 1")
    tab.click("Withdraw")
    expect tab.count(css(".withdrawn")) == 2 and tab.count(css(".note button")) == 0
  })
}

test "an older review says nothing about withdrawn notes, though the next one does" {
  play_on_old_data((mia, eli) => {
    tab = eli.open_tab("/")
    tab.click("Read and acknowledge your 2026 review")
    expect tab.texts(css(".lane > b")) == ["4.00", "4", "–"]
    expect tab.texts(css(".note :is(.byline, .words)")) == ["Feb 1 · Mia · edited", "Very neat"]
    expect not tab.screen().lower_ascii().contains("withdrawn")

    tab.visit("/reviews/{eli.id}/{mia.send(signing(mia, eli))}")
    expect findings(tab).has("1 note was withdrawn") and tab.is_visible("I was on leave")
  })
}
