// Each test plays a scene twice, changing only a secret, and fails if any route then sends an
// outsider something different. That catches a leak by a count, an order or a refusal too.
import calls { Edit, Seen }
import server/scenarios { TestClient, anonymous }
import server/two_worlds
import ../share/marks { Proposal, Words }
import ../share/scores { observed }
import ./account { signed_in }
import ./helpers {
  Colleague, address_of, colleague, drafting, mia_and_eli, responding, signing, start_managing,
}
import ./main { play }
import ./managing
import ./notebooks
import ./notes
import ./people
import ./responses
import ./reviews
import ./team
import ./news

const harsh = Proposal { rating: 1, summary: "A poor year", reason: "The notes are too kind" }

// The test can't make these calls up. Each has a guess that's right in just one world, so it would
// be answered differently if the guess were compared before the caller was checked.
fn pry(outsiders: [TestClient], about: Colleague, note_id: Text, fingerprint: Text) {
  (note, kinder) = (observed("2027-02-01", 5), Proposal { rating: 2 })
  for outsider in outsiders {
    _ = outsider.post_call(Server.notes.update(about.id, note_id, Edit.of(note, note)))
    _ = outsider.post_call(
      Server.responses.update(note_id, Seen.of(note), Edit<Words>.of("No", "No"))
    )
    _ = outsider.post_call(Server.responses.delete(note_id, Seen<Words>.of("No")))
    _ = outsider.post_call(drafting(about, kinder, over: harsh))
    _ = outsider.post_call(Server.reviews.discard_draft(about.id, 2026, Seen.of(harsh)))
    _ = outsider.post_call(Server.reviews.sign(about.id, 2026, Seen.of(fingerprint), harsh))
  }
}

fn fingerprint_for(reader: Colleague, about: Colleague) -> Text {
  reader.send(Server.notebooks.one_year(about.id, 2026)).fingerprint
}

test "only staff can tell what a member's email address is" with scenarios {
  set_time_limit(5m)
  two_worlds.run(play, worlds => {
    (admin, bo) = (signed_in("admin"), colleague("bo"))
    outsiders = [copy bo.client, anonymous()]
    _ = worlds.secretly_either(
      owner: admin,
      outsiders,
      () => admin.post_call(Server.people.invite("Ann", "ann@example.com", :member)),
      () => admin.post_call(Server.people.invite("Ann", "amy@example.com", :member)),
    )

    bo.send(Server.managing.ask(address_of("ann")))
    pry(outsiders, bo, "no note", fingerprint_for(bo, bo))
  })
}

test "nobody else can tell what a note says, not even an admin or the manager's manager"
    with scenarios {
  set_time_limit(5m)
  two_worlds.run(play, worlds => {
    ((mia, eli), boss) = (mia_and_eli(), colleague("Boss"))
    start_managing(boss, mia)
    outsiders = [boss.client, signed_in("admin"), anonymous()]
    fingerprint = fingerprint_for(mia, eli)
    added = worlds.secretly_either(
      owner: mia.client,
      outsiders,
      () => mia.client.post_call(Server.notes.add(eli.id, observed("2027-02-01", 5))),
      () => mia.client.post_call(Server.notes.add(eli.id, observed("2026-05-01", 1))),
    )

    _ = mia.entries(eli)
    pry(outsiders, eli, added.body.replace("\"", ""), fingerprint)
  })
}

test "an employee can't tell that their manager has a draft" with scenarios {
  set_time_limit(5m)
  two_worlds.run(play, worlds => {
    (mia, eli) = mia_and_eli()
    (note_id, fingerprint) = (mia.note(eli, "2026-05-01"), fingerprint_for(eli, eli))
    saving = drafting(eli, harsh)
    _ = worlds.secretly(
      owner: mia.client,
      outsiders: [eli.client],
      () => mia.client.post_call(saving),
    )
    _ = (eli.entries(eli), mia.entries(eli), eli.refusal(saving))
    pry([eli.client], eli, note_id, fingerprint)
  })
}

// Sam wrote a note about Eli and stepped down. Then Mia took over.
data Office {
  mia: Colleague,
  eli: Colleague,
  sam: Colleague,
  note_id: Text,
  fingerprint: Text,  // As Mia saw the year before any secret.
}

fn after_a_handover() -> Office {
  (mia, eli, sam) = (colleague("Mia"), colleague("Eli"), colleague("Sam"))
  start_managing(sam, eli)
  note_id = sam.note(eli, "2026-05-01")
  sam.step_down(eli)
  start_managing(mia, eli)
  fingerprint = fingerprint_for(mia, eli)
  Office { mia, eli, sam, note_id, fingerprint }
}

fn Office.outsiders(self) -> List<TestClient> { [copy @sam.client, signed_in("admin")] }

test "a former manager can't tell that their note has been answered, and nor can an admin"
    with scenarios {
  set_time_limit(5m)
  two_worlds.run(play, worlds => {
    office = after_a_handover()
    (outsiders, answering) = (office.outsiders(), responding(office.eli, "No"))
    _ = worlds.secretly(
      owner: office.eli.client,
      outsiders,
      () => office.eli.client.post_call(answering),
    )
    pry(outsiders, office.eli, office.note_id, office.fingerprint)
  })
}

test "a former manager can't tell that there's a new note, and nor can an admin" with scenarios {
  set_time_limit(5m)
  two_worlds.run(play, worlds => {
    office = after_a_handover()
    (outsiders, adding) =
      (office.outsiders(), Server.notes.add(office.eli.id, observed("2026-09-01", 1)))
    _ = worlds.secretly(
      owner: office.mia.client,
      outsiders,
      () => office.mia.client.post_call(adding),
    )
    pry(outsiders, office.eli, office.note_id, office.fingerprint)
    _ = office.mia.entries(office.eli)
  })
}

test "a former manager can't tell that a review has been signed, and nor can an admin"
    with scenarios {
  set_time_limit(5m)
  two_worlds.run(play, worlds => {
    office = after_a_handover()
    (outsiders, call) = (office.outsiders(), signing(office.mia, office.eli))
    _ = worlds.secretly(
      owner: office.mia.client,
      outsiders,
      () => office.mia.client.post_call(call),
    )
    pry(outsiders, office.eli, office.note_id, office.fingerprint)
  })
}

test "a former manager can't tell that their review has been acknowledged, and nor can an admin"
    with scenarios {
  set_time_limit(5m)
  two_worlds.run(play, worlds => {
    office = after_a_handover()
    Office { mia, eli, .. } = office
    acknowledging = Server.reviews.acknowledge(mia.send(signing(mia, eli)), "Unfair")
    mia.step_down(eli)

    outsiders = [copy mia.client, signed_in("admin")]
    _ = worlds.secretly(owner: eli.client, outsiders, () => eli.client.post_call(acknowledging))
    pry(outsiders, office.eli, office.note_id, office.fingerprint)
  })
}

test "a new manager can't tell that the old one left a draft, and nor can the employee"
    with scenarios {
  set_time_limit(5m)
  two_worlds.run(play, worlds => {
    office = after_a_handover()
    Office { mia, eli, sam, .. } = office
    saving = drafting(eli, harsh)
    outsiders = [copy sam.client, copy eli.client]
    _ = worlds.secretly(owner: mia.client, outsiders, () => mia.client.post_call(saving))
    _ = mia.entries(eli)

    mia.step_down(eli)
    start_managing(sam, eli)
    _ = (sam.send(Server.team.overview(2026)), sam.send(Server.news.errands()))
    pry(outsiders, eli, office.note_id, fingerprint_for(sam, eli))
  })
}
