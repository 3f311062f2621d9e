// Changing a name by a direct call. screens/names.tests has what people then see.
import calls { Edit, Seen }
import tasks
import server/scenarios { anonymous, checkpoint, power_loss, start, stored_rows, wait }
import ./account { UserName, signed_in }
import ./helpers { colleague, mia_and_eli, not_your_notebook, responding, signing, start_managing }
import ./main { play }
import ./notebooks
import ./notes
import ./people { Person }
import ./reviews

with scenarios

test "a new name is all that changes in an account, and no mail is sent" {
  play(() => {
    (mia, eli, bo) = (colleague("Mia"), colleague("eli", :staff), colleague("Bo"))
    start_managing(mia, eli)
    start_managing(eli, bo)
    before = eli.send(Server.people.list())
    since = checkpoint()
    for name in ["Elias", "Mia", "eli"] {
      eli.rename(UserName(name))
      expect eli.send(Server.people.list()) == before.map(it => Person {
        ..it,
        name: if it.id == eli.id { name } else { it.name },
        manager: if it.id == bo.id {
          it.manager.map(m => people.Manager { ..m, name })
        } else {
          it.manager
        },
      })
    }

    wait(1m)
    expect since.outgoing_calls("MAIL").is_empty()
    expect signed_in("eli").send(Server.account.my_id()) == eli.id
  })
}

test "a blank or long name is refused, and the present one changes nothing" {
  play(() => {
    eli = colleague("Eli")
    for name in [Text(""), "   ", "x".repeat(101)] {
      body = "\{\"change\": \{\"was\": \"Eli\", \"now\": \"{name}\"}}"
      reply = eli.client.post("/_calls/account/change_name", body)
      expect reply.status() == 400 and reply.contains("Enter a name of up to 100 characters.")
    }

    eli.rename("Eli")
    expect eli.name() == "Eli" and stored_rows("joined_as").is_empty()
    eli.rename(UserName("é".repeat(100)))
    expect eli.name() == "é".repeat(100)
  })
}

test "taking a manager's name opens nothing, and closes nothing to her" {
  play(() => {
    ((mia, eli), bo) = (mia_and_eli(), colleague("Bo"))
    start_managing(mia, bo)
    _ = mia.note(eli, "2026-05-01")
    bo.rename("Mia")
    expect bo.refusal(Server.notebooks.one_year(eli.id, 2026)) == not_your_notebook
    expect mia.entries(eli)[0].may_change
  })
}

test "a visitor can't change a name, and staff only can by inviting someone who hasn't joined" {
  play(() => {
    (eli, admin) = (colleague("Eli"), signed_in("admin"))
    renaming = Server.account.change_name(Edit<UserName>.of("Eli", "Elias"))
    expect anonymous().send(renaming) fails e and e.kind is :signed_out
    inviting = Server.people.invite("Elias", "eli@example.com", :member)
    expect admin.send(inviting) fails e and e.code == "taken"

    admin.send(Server.people.invite("Dee", "dee@example.com", :member))
    admin.send(Server.people.invite("Di", "dee@example.com", :member))
    expect admin.send(Server.people.list()).map(it => it.name).sorted() == ["Admin", "Di", "Eli"]
    expect eli.name() == "Eli"
  })
}

test "each review keeps the names that it was signed with" {
  play(() => {
    ((sam, eli), mia) = ((colleague("Sam"), colleague("Eli")), colleague("Mia"))
    start_managing(sam, eli)
    sam.withdraw(eli, sam.note(eli, "2026-04-01"))
    _ = sam.note(eli, "2026-05-01")
    eli.send(responding(eli, "No"))
    sam.step_down(eli)
    start_managing(mia, eli)

    var ids = List<Text>()
    for round in 1..=3 {
      ids.push(mia.send(signing(mia, eli)))
      for (person, name) in [(sam, "Sam"), (eli, "Eli"), (mia, "Mia")] {
        person.rename(UserName("{name} {round}"))
      }
    }

    power_loss()
    start([])
    names = ids.map(id => {
      review = eli.send(Server.reviews.signed(eli.id, id))
      "{review.employee}, {review.signer}, {review.entries[0].author}, {review.withdrawn[0].author}"
    })

    expect names
      == ["Eli, Mia, Sam, Sam", "Eli 1, Mia 1, Sam 1, Sam 1", "Eli 2, Mia 2, Sam 2, Sam 2"]
    expect eli.send(Server.notebooks.one_year(eli.id, 2026)).reviews.map(it => it.signer)
      == ["Mia 2", "Mia 1", "Mia"]
  })
}

test "calls that were made up before a change of name aren't out of date" {
  play(() => {
    (mia, eli) = mia_and_eli()
    _ = (mia.note(eli, "2026-04-01"), mia.note(eli, "2026-05-01"))
    (entries, sign) = (mia.entries(eli), signing(mia, eli))
    mia.rename("Mia Novak")
    _ = mia.send(sign)
    mia.send(Server.notes.delete(eli.id, Seen.of(entries[0])))
    mia.send(Server.notes.withdraw(eli.id, Seen.of(entries[1])))
    expect mia.entries(eli).map(it => it.is_withdrawn) == [true]
  })
}

test "of two changes to my name at once, one is saved, and someone else's is saved beside it" {
  play(() => {
    (mia, eli) = mia_and_eli()
    changes = [(mia, "Mia", "Mia Novak"), (mia, "Mia", "Mia Stone"), (eli, "Eli", "Abe")]
    replies = simulate(only: [], () => tasks.map_index(3, i => {
      (person, was, name) = changes[i]
      person.client.post_call(Server.account.change_name(Edit.of(UserName(was), UserName(name))))
    }))

    saved = replies.map(reply => reply.status() == 200)
    expect saved[0] != saved[1] and saved[2]
    expect mia.name() == (if saved[0] { "Mia Novak" } else { "Mia Stone" }) and eli.name() == "Abe"
  })
}
