import tasks
import server/scenarios
import ./helpers { Colleague, address_of, colleague, mia_and_eli, start_managing }
import ./main { play }
import ./team

with scenarios

fn team_names(manager: Colleague) -> List<Text> {
  manager.send(Server.team.overview(none)).reports.map(report => report.name)
}

test "a request waits for someone who hasn't joined, however their address is spelled" {
  play(() => {
    mia = colleague("Mia")
    mia.send(Server.managing.ask(address_of("eLI")))
    expect mia.send(Server.managing.requests()).sent == ["eli@example.com"]

    eli = colleague("Eli")
    asker = Asker { id: mia.id, name: "Mia", email: "mia@example.com" }
    expect eli.send(Server.managing.requests()).received == [asker] and team_names(mia).is_empty()
    eli.send(Server.managing.accept(mia.id))
    expect team_names(mia) == ["Eli"] and mia.send(Server.managing.requests()).sent.is_empty()
  })
}

test "only an open request can be accepted, and only by the person who was asked" {
  play(() => {
    (mia, eli, sam) = (colleague("Mia"), colleague("Eli"), colleague("Sam"))
    (accept, closed) = (Server.managing.accept(mia.id), "That request is no longer open.")
    mia.send(Server.managing.ask(eli.address))
    expect sam.refusal(accept) == closed
    eli.send(Server.managing.decline(mia.id))
    expect eli.refusal(accept) == closed

    mia.send(Server.managing.ask(eli.address))
    mia.send(Server.managing.cancel("eli@example.com"))
    expect eli.refusal(accept) == closed
  })
}

test "nobody can ask themselves or their own report, or have over 100 requests waiting" {
  play(() => {
    (mia, eli) = mia_and_eli()
    expect mia.refusal(Server.managing.ask(eli.address)) == "You're already their manager."
    expect mia.refusal(Server.managing.ask(mia.address)).contains("your own address")
    for number in 1..=100 { mia.send(Server.managing.ask(address_of("p{number}"))) }
    expect mia.refusal(Server.managing.ask(address_of("sam"))).contains("too many requests")
  })
}

test "a handover takes the old manager, the new one and the employee" {
  play(() => {
    ((mia, eli), sam) = (mia_and_eli(), colleague("Sam"))
    remove_mia = Server.managing.end(eli.id, mia.id)
    sam.send(Server.managing.ask(eli.address))
    expect eli.refusal(Server.managing.accept(sam.id)).contains("You already have a manager")
    expect eli.refusal(remove_mia) == "You can't remove your own manager."
    expect sam.refusal(remove_mia) == "You aren't allowed to do that."

    mia.send(remove_mia)
    eli.send(Server.managing.accept(sam.id))
    expect mia.refusal(remove_mia).contains("already stepped down")
    expect team_names(sam) == ["Eli"] and team_names(mia).is_empty()
  })
}

test "staff can remove anyone's manager but their own" {
  play(() => {
    ((mia, eli), hal) = (mia_and_eli(), colleague("hal", :staff))
    start_managing(mia, hal)
    expect hal.refusal(Server.managing.end(hal.id, mia.id)) == "You can't remove your own manager."
    hal.send(Server.managing.end(eli.id, mia.id))
    expect team_names(mia) == ["hal"]
  })
}

test "of two requests that are accepted at once, one succeeds" {
  play(() => {
    (eli, managers) = (colleague("Eli"), [colleague("Mia"), colleague("Sam")])
    for manager in managers { manager.send(Server.managing.ask(eli.address)) }
    replies = simulate(only: [], () => {
      tasks.map_index(2, i => eli.client.post_call(Server.managing.accept(managers[i].id)))
    })

    expect replies.count(reply => reply.status() == 200) == 1
    expect managers.flat_map(manager => team_names(manager)) == ["Eli"]
  })
}
