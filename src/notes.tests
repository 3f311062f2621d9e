import server/scenarios { anonymous, move_clock }
import ../share/scores { day, observed }
import ./account { signed_in }
import ./helpers {
  colleague, mia_and_eli, not_your_notebook, responding, rewriting, signing, start_managing,
}
import ./main { play, play_in_zone }
import ./news
import ./notebooks
import ./reviews

with scenarios

test "both people read a year's notes, latest date first" {
  play(() => {
    (mia, eli) = mia_and_eli()
    ids = ["2026-01-01", "2027-01-01", "2026-12-31", "2026-06-15"].map(date => mia.note(eli, date))
    for reader in [copy mia, copy eli] {
      expect reader.entries(eli).map(entry => entry.id) == [ids[2], ids[3], ids[0]]
    }

    expect mia.entries(mia).is_empty()
  })
}

test "nobody else can read or write a notebook, not even an admin or the manager's manager" {
  play(() => {
    ((mia, eli), boss, peer) = (mia_and_eli(), colleague("Boss"), colleague("Peer"))
    start_managing(boss, mia)
    start_managing(mia, peer)
    _ = mia.note(eli, "2026-05-01")
    (reading, writing) =
      (Server.notebooks.one_year(eli.id, 2026), Server.notes.add(eli.id, observed("2026-05-02", 1)))
    for outsider in [boss.client, peer.client, signed_in("admin")] {
      expect outsider.send(reading) fails e and e.message == not_your_notebook
      expect outsider.send(writing) fails e and e.message == not_your_notebook
    }

    expect anonymous().send(reading) fails e and e.kind is :signed_out
  })
}

test "an employee can't write, edit or delete a note about themselves" {
  play(() => {
    (mia, eli) = mia_and_eli()
    _ = mia.note(eli, "2026-05-01", 1)
    (praise, entry, refused) =
      (observed("2026-05-01", 5), copy eli.entries(eli)[0], "Only your manager can do that.")
    expect not entry.may_change
    expect eli.refusal(Server.notes.add(eli.id, praise)) == refused
    expect eli.refusal(rewriting(eli, praise)) == refused
    expect eli.refusal(Server.notes.delete(eli.id, Seen.of(entry))) == refused
  })
}

test "a new manager reads the old one's notes but can't change them, and the old one is shut out" {
  play(() => {
    ((mia, eli), sam) = (mia_and_eli(), colleague("Sam"))
    _ = mia.note(eli, "2026-05-01")
    mia.step_down(eli)
    start_managing(sam, eli)

    (entry, rewrite) = (copy sam.entries(eli)[0], rewriting(eli, observed("2026-05-01", 1)))
    expect entry.author == "Mia" and not entry.may_change
    expect sam.refusal(rewrite) == "Only its author can change a note."
    expect sam.refusal(Server.notes.delete(eli.id, Seen.of(entry)))
      == "Only its author can change a note."
    expect mia.refusal(rewrite) == not_your_notebook
    expect mia.refusal(Server.notebooks.one_year(eli.id, 2026)) == not_your_notebook
  })
}

test "a note is dated from the start of last year up to today, whether it's added or edited" {
  play(() => {
    (mia, eli) = mia_and_eli()
    _ = (mia.note(eli, "2026-01-01"), mia.note(eli, "2027-03-01"))
    for (date, reason) in [
      ("2027-03-02", "in the future"),
      ("2025-12-31", "this year or last year"),
    ] {
      expect mia.refusal(Server.notes.add(eli.id, observed(date, 3))).contains(reason)
      expect mia.refusal(rewriting(eli, observed(date, 3))).contains(reason)
    }
  })
}

test "an older note can be corrected, but not given another date in its year" {
  play(() => {
    (mia, eli) = mia_and_eli()
    (id, saved) = (mia.note(eli, "2026-05-01"), observed("2026-05-01", 3))
    move_clock(24h * 365)

    next_year = signed_in("Mia")
    moving = Server.notes.update(eli.id, id, Edit.of(saved, observed("2026-08-01", 3)))
    expect next_year.send(moving) fails e and e.message.contains("this year or last year")
    _ = next_year.send(Server.notes.update(eli.id, id, Edit.of(saved, observed("2026-05-01", 4))))
  })
}

test "today is the date in the server's time zone" {
  play_in_zone("HST10", () => {
    (mia, eli) = mia_and_eli()
    expect mia.refusal(Server.notes.add(eli.id, observed("2027-03-01", 3)))
      .contains("in the future")
    expect mia.send(Server.notebooks.cover(eli.id)).today == day("2027-02-28")
  })
}

test "a note is marked on the server's own day, even in the farthest time zones" {
  (zone, later, today) = each(("WEST12", 0h, "2027-02-28"), ("EAST-14", 2h, "2027-03-02"))
  play_in_zone(zone, () => {
    (mia, eli) = mia_and_eli()
    move_clock(later)
    _ = mia.note(eli, "2026-05-01")
    expect eli.entries(eli)[0].evidence.marked_on == day(today)
  })
}

test "a new mark or date counts as marking a note afresh, but new wording doesn't" {
  play(() => {
    (mia, eli) = mia_and_eli()
    _ = mia.note(eli, "2026-05-01", 4)
    edits = [
      (Observation { ..observed("2026-05-01", 4), text: "Reworded" }, "2027-03-01"),
      (observed("2026-05-01", 2), "2027-03-03"),
      (observed("2026-08-01", 2), "2027-03-04"),
    ]

    for (observation, marked_on) in edits {
      move_clock(24h)
      _ = mia.send(rewriting(eli, observation))
      entry = copy eli.entries(eli)[0]
      expect entry.is_edited and entry.evidence.marked_on == day(marked_on)
    }
  })
}

test "a note has the server's own day of its last edit, and a review that of the last before it" {
  play_in_zone("WEST12", () => {
    (mia, eli) = mia_and_eli()
    id = mia.note(eli, "2026-05-01")
    _ = mia.send(rewriting(eli, observed("2026-05-01", 4)))
    reading = Server.reviews.signed(eli.id, mia.send(signing(mia, eli)))

    // The second of these changes nothing, so it isn't an edit.
    for _ in 0..2 {
      move_clock(24h)
      _ = mia.send(rewriting(eli, observed("2026-05-01", 2)))
      expect eli.entry(eli, id).edited_on == day("2027-03-01")
    }

    expect eli.send(reading).entries[0].edited_on == day("2027-02-28")
  })
}

test "a note can be deleted or leave its year for seven days, which no edit restarts" {
  play(() => {
    (mia, eli) = mia_and_eli()
    (written, lowered) = (observed("2026-02-01", 5), observed("2026-02-01", 4))
    ids = List.filled_by(2, _ => mia.send(Server.notes.add(eli.id, written)))
    move_clock(24h * 6)
    for id in ids {
      _ = mia.send(Server.notes.update(eli.id, id, Edit.of(written, lowered)))
    }

    move_clock(24h)
    mia.delete(eli, ids[0])

    move_clock(24h)
    entry = mia.entry(eli, ids[1])
    expect mia.refusal(Server.notes.delete(eli.id, Seen.of(entry))).contains("seven days")
    expect mia.refusal(rewriting(eli, observed("2027-01-02", 4))).contains("seven days")
    expect mia.entries(eli) == [entry]

    mia.withdraw(eli, ids[1])
    deleting = Server.notes.delete(eli.id, Seen.of(mia.entry(eli, ids[1])))
    expect mia.refusal(deleting).contains("seven days")
  })
}

// Each scene starts at 09:00 UTC, which is 21:00 in the first zone and 23:00 in the second.
test "the seven days end at midnight in the server's time zone" {
  (zone, until_midnight) = each(("WEST12", 3h), ("EAST-14", 1h))
  play_in_zone(zone, () => {
    (mia, eli) = mia_and_eli()
    _ = (mia.note(eli, "2026-02-01"), mia.note(eli, "2026-02-02"))
    deletions = mia.entries(eli).map(entry => Server.notes.delete(eli.id, Seen.of(entry)))
    move_clock(24h * 7 + until_midnight - 1m)
    mia.send(deletions[0])
    move_clock(1m)
    expect mia.refusal(deletions[1]).contains("seven days")
  })
}

test "a note with a response can only be redated within its year" {
  play(() => {
    (mia, eli) = mia_and_eli()
    written = observed("2026-12-20", 3)
    (january, september) =
      (Edit.of(written, observed("2027-01-02", 3)), Edit.of(written, observed("2026-09-20", 3)))
    first = mia.send(Server.notes.add(eli.id, written))
    eli.send(responding(eli, "I was on leave"))
    second = mia.send(Server.notes.add(eli.id, written))

    earlier = mia.entries(eli)
    expect mia.refusal(Server.notes.update(eli.id, first, january)).contains("has a response")
    expect mia.entries(eli) == earlier
    _ = mia.send(Server.notes.update(eli.id, first, september))
    _ = mia.send(Server.notes.update(eli.id, second, january))
    expect eli.entry(eli, first).evidence.observation.date == day("2026-09-20")
    expect eli.entry(eli, second, 2027).evidence.observation.date == day("2027-01-02")
  })
}

test "withdrawing a note again doesn't change it, or make it news again" {
  play(() => {
    (mia, eli) = mia_and_eli()
    id = mia.note(eli, "2026-05-01")
    eli.send(responding(eli, "Not me"))
    mia.withdraw(eli, id)
    earlier = eli.send(Server.news.latest())

    move_clock(24h)
    mia.withdraw(eli, id)
    expect eli.send(Server.news.latest()) == earlier
  })
}

test "a screen that's out of date can't overwrite or delete an edit" {
  play(() => {
    (mia, eli) = mia_and_eli()
    _ = mia.note(eli, "2026-05-01")
    stale_edit = rewriting(eli, observed("2026-05-01", 1))
    stale_delete = Server.notes.delete(eli.id, Seen.of(mia.entries(eli)[0]))
    _ = mia.send(rewriting(eli, observed("2026-05-01", 5)))
    expect mia.send(stale_edit) fails e and e.code == "changed_elsewhere"
    expect mia.send(stale_delete) fails e and e.code == "changed_elsewhere"
  })
}

test "a note is saved once, even if the server crashes or its disk fails" {
  play(() => {
    (mia, eli) = mia_and_eli()
    adding = Server.notes.add(eli.id, observed("2026-05-01", 3))
    same_call = mia.client.with_header("idempotency-key", "first-note")
    _ = simulate(() => same_call.post_call(adding))
    _ = same_call.send(adding)
    expect eli.entries(eli).size == 1
  })
}
