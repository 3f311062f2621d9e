import tasks
import server/scenarios
import ../share/scores { observed }
import ./helpers { mia_and_eli, responding, rewriting }
import ./main { play }
import ./notes

with scenarios

test "an employee responds once, and only they can edit or delete that" {
  play(() => {
    (mia, eli) = mia_and_eli()
    id = mia.note(eli, "2026-05-01")
    expect mia.send(responding(eli, "I agree")) fails e and e.kind is :not_found
    eli.send(responding(eli, "I was ill"))
    expect eli.refusal(responding(eli, "And")).contains("already responded")

    seen = Seen.of(observed("2026-05-01", 3))
    editing = Server.responses.update(id, seen, Edit<Words>.of("I was ill", "I was away"))
    expect mia.send(editing) fails e and e.kind is :not_found
    _ = eli.send(editing)
    expect mia.entries(eli)[0].response?.text == "I was away"

    deleting = Server.responses.delete(id, Seen<Words>.of("I was away"))
    expect mia.send(deleting) fails e and e.kind is :not_found
    eli.send(deleting)
    expect mia.entries(eli)[0].response is none
  })
}

test "a response is to the wording that the employee saw, and keeps it" {
  play(() => {
    (mia, eli) = mia_and_eli()
    id = mia.note(eli, "2026-05-01", 5)
    too_late = responding(eli, "I agree")
    _ = mia.send(rewriting(eli, observed("2026-05-01", 4)))
    expect eli.send(too_late) fails e and e.code == "changed_elsewhere"

    eli.send(responding(eli, "I agree"))
    _ = mia.send(rewriting(eli, observed("2026-05-01", 1)))
    change = Edit<Words>.of("I agree", "I agreed")
    stale = Server.responses.update(id, Seen.of(observed("2026-05-01", 4)), change)
    expect eli.send(stale) fails e and e.code == "changed_elsewhere"

    _ = eli.send(Server.responses.update(id, Seen.of(observed("2026-05-01", 1)), change))
    expect eli.entries(eli)[0].response?.answered == observed("2026-05-01", 4)
    expect eli.entries(eli)[0].response?.answered_again == observed("2026-05-01", 1)
  })
}

test "a note with a response can't be deleted, but can be withdrawn for good" {
  play(() => {
    (mia, eli) = mia_and_eli()
    id = mia.note(eli, "2026-05-01")
    eli.send(responding(eli, "That wasn't me"))
    deleting = Server.notes.delete(eli.id, Seen.of(mia.entry(eli, id)))
    expect mia.refusal(deleting).contains("Withdraw it instead")

    mia.withdraw(eli, id)
    entry = copy eli.entries(eli)[0]
    expect entry.is_withdrawn and entry.response?.text == "That wasn't me"
    expect mia.refusal(rewriting(eli, observed("2026-05-01", 1))).contains("withdrawn")
  })
}

test "when a response and a deletion race, just one of them happens" {
  play(() => {
    (mia, eli) = mia_and_eli()
    _ = mia.note(eli, "2026-05-01")
    racers = [
      (copy eli.client, responding(eli, "Wait")),
      (copy mia.client, Server.notes.delete(eli.id, Seen.of(mia.entries(eli)[0]))),
    ]

    statuses =
      simulate(only: [], () => tasks.map_index(2, i => racers[i].0.post_call(racers[i].1).status()))
    expect statuses.count(status => status == 200) == 1
    expect eli.entries(eli).any(entry => entry.response?.text == "Wait") == (statuses[0] == 200)
  })
}

test "when a response and a move to another year race, just one of them happens" {
  play(() => {
    (mia, eli) = mia_and_eli()
    _ = mia.note(eli, "2026-05-01")
    racers = [
      eli.client.new_call(responding(eli, "Wait")),
      mia.client.new_call(rewriting(eli, observed("2027-01-02", 3))),
    ]

    statuses = simulate(only: [], () => tasks.map_index(2, i => racers[i].send().status()))
    expect statuses.count(status => status == 200) == 1
    expect eli.entries(eli).any(entry => entry.response?.text == "Wait") == (statuses[0] == 200)
  })
}
