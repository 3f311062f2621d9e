import tasks
import server/scenarios { move_clock, power_loss, start }
import ../share/scores { day, observed }
import ./helpers {
  colleague, drafting, mia_and_eli, not_your_notebook, responding, signing, start_managing,
}
import ./main { play, play_in_zone }
import ./notes
import ./responses

with scenarios

test "a signed review keeps its notes through edits, deletions and a power cut" {
  play(() => {
    (mia, eli) = mia_and_eli()
    (march, june) = (mia.note(eli, "2026-03-01", 2), mia.note(eli, "2026-06-01", 4))
    eli.send(responding(eli, "Thanks"))
    _ = mia.note(eli, "2027-01-01")
    mia.withdraw(eli, mia.note(eli, "2026-09-01"))

    reading = Server.reviews.signed(eli.id, mia.send(signing(mia, eli)))
    as_signed = eli.send(reading)
    expect as_signed.entries.map(entry => entry.id) == [june, march]
    expect as_signed.entries[0].response?.text == "Thanks"

    eli.send(Server.responses.delete(june, Seen<marks.Words>.of("Thanks")))
    mia.delete(eli, june)
    lowering = Edit.of(observed("2026-03-01", 2), observed("2026-03-01", 1))
    _ = mia.send(Server.notes.update(eli.id, march, lowering))
    _ = mia.note(eli, "2026-12-01")
    power_loss()
    start([])
    expect eli.send(reading) == as_signed and mia.send(reading) == as_signed
  })
}

test "a review has the verdict that was sent, and the server's own day in the farthest zones" {
  (zone, later, today) = each(("WEST12", 0h, "2027-02-28"), ("EAST-14", 2h, "2027-03-02"))
  play_in_zone(zone, () => {
    (mia, eli) = mia_and_eli()
    _ = mia.note(eli, "2026-05-01")
    mia.save_draft(eli, Proposal { rating: 2, summary: "Unsure" })
    move_clock(later)

    review = eli.send(Server.reviews.signed(eli.id, mia.send(signing(mia, eli))))
    expect review.year == 2026 and review.rating == 4 and review.summary == "A good year"
    expect review.signed_on == day(today)
  })
}

test "signing takes a note, a rating, a summary and the manager" {
  play(() => {
    ((mia, eli), sam) = (mia_and_eli(), colleague("Sam"))
    expect mia.refusal(signing(mia, eli)) == "A review needs at least one note from 2026."
    _ = mia.note(eli, "2026-03-01")
    expect mia.refusal(signing(mia, eli, rating: none)) == "Choose a rating before you sign."
    expect mia.refusal(signing(mia, eli, summary: " ")) == "Write a summary before you sign."
    expect eli.refusal(signing(eli, eli)) == "Only your manager can do that."
    expect sam.refusal(signing(mia, eli)) == not_your_notebook
    expect sam.refusal(Server.reviews.signed(eli.id, mia.send(signing(mia, eli))))
      == not_your_notebook
  })
}

test "a review isn't signed over a response that the manager hasn't seen, or twice at once" {
  play(() => {
    (mia, eli) = mia_and_eli()
    _ = mia.note(eli, "2026-03-01")
    stale = signing(mia, eli)
    eli.send(responding(eli, "Wait"))
    expect mia.refusal(stale).contains("changed since you saw it")

    fresh = signing(mia, eli)
    replies = simulate(only: [], () => tasks.map_index(2, _ => mia.client.post_call(fresh)))
    expect replies.count(reply => reply.status() == 200) == 1
  })
}

test "a later review of the same year replaces the earlier ones, up to twelve" {
  play(() => {
    (mia, eli) = mia_and_eli()
    _ = (mia.note(eli, "2026-03-01"), mia.note(eli, "2027-03-01"))
    ids = List.filled_by(12, _ => mia.send(signing(mia, eli)))
    expect mia.refusal(signing(mia, eli)).contains("more than 12")
    _ = mia.send(signing(mia, eli, year: 2027))
    expect eli.send(Server.reviews.signed(eli.id, ids[0])).replaced_by == ids[11]
    expect eli.send(Server.reviews.signed(eli.id, ids[11])).replaced_by is none
  })
}

test "a draft is hidden from the employee, and from the next manager" {
  play(() => {
    ((mia, eli), sam) = (mia_and_eli(), colleague("Sam"))
    _ = mia.note(eli, "2026-03-01")
    (draft, reading) =
      (Proposal { rating: 2, summary: "Unsure" }, Server.notebooks.one_year(eli.id, 2026))
    saving = drafting(eli, draft)
    expect eli.refusal(saving) == "Only your manager can do that."
    _ = mia.send(saving)
    expect mia.send(reading).draft == draft and eli.send(reading).draft == Proposal {}

    mia.step_down(eli)
    start_managing(sam, eli)
    expect sam.send(reading).draft == Proposal {}
  })
}

test "only the employee acknowledges a review, and only once" {
  play(() => {
    (mia, eli) = mia_and_eli()
    _ = mia.note(eli, "2026-03-01")
    id = mia.send(signing(mia, eli))
    expect mia.refusal(Server.reviews.acknowledge(id, "Fine")) == "There's no such review."
    eli.send(Server.reviews.acknowledge(id, "I disagree"))
    expect eli.refusal(Server.reviews.acknowledge(id, "Fine")).contains("already acknowledged")
    expect mia.send(Server.reviews.signed(eli.id, id)).acknowledgment?.comment == "I disagree"
  })
}
