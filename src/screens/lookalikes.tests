// Addresses with a character outside ASCII, which can look just like someone else's.
import test_tabs { BrowserTab, css }
import server/scenarios { TestClient, anonymous, as_user, checkpoint, wait }
import ../account { mailed_code, signed_in }
import ../helpers { colleague }
import ../main { play }
import ../managing
import ../people
import ../reset
import ./old_folders { old_lookalike, play_on, returning }

with scenarios, test_tabs

const like_mias = "mia@ex\u{430}mple.com"
const not_ascii = "Use an address with only ASCII characters. Others can look like someone else's."

fn invite_by_form(office: BrowserTab, address: Str) {
  office.type("Their name", "Mia")
  office.type("Their email", address)
  office.click("Invite")
}

test "an invitation to such an address is refused, on the screen and by a direct call" {
  play(() => {
    (admin, since) = (signed_in("admin"), checkpoint())
    office = admin.open_tab("/people")
    for address in [like_mias, "mi\u{430}@example.com", "zoë@example.com", "x@bücher.de"] {
      expect admin.send(Server.people.invite("Mia", address, :member)) fails e
        and e.message == not_ascii
      invite_by_form(office, address)
      expect office.texts(css(".field-error")) == [not_ascii]
    }

    wait(1m)
    expect since.outgoing_calls("MAIL").is_empty() and admin.send(Server.people.list()).size == 1

    invite_by_form(office, " o'neil+x@example.com ")
    invite_by_form(office, "x@xn--bcher-kva.de")
    expect admin.send(Server.people.list()).map(person => person.email).sorted()
      == ["admin@example.com", "o'neil+x@example.com", "x@xn--bcher-kva.de"]
  })
}

// A scene can't check a real password's hash, so they choose a new one.
fn returning_lookalike() -> TestClient {
  since = checkpoint()
  anonymous().send(Server.reset.send_link(like_mias))
  code = mailed_code("mia", since, domain: "xn--exmple-4nf.com")
  anonymous().send(Server.reset.set_password(code, "a-password"))
  signing_in = Server.account.sign_in(like_mias, "a-password")
  as_user("lookalike").with_login(anonymous().post_call(signing_in))
}

test "an account that already has one keeps its team, and can't add to it" {
  play_on(old_lookalike, () => {
    _ = returning("admin")  // to invite Noor
    (lookalike, dee, noor) = (returning_lookalike(), returning("dee"), colleague("Noor"))
    tab = lookalike.open_tab("/?year=2026")
    tab.click("Cy")
    expect tab.is_visible("Very neat")

    expect dee.open_tab("/").count(css(".request")) == 0
    accepting = Server.managing.accept(lookalike.send(Server.account.my_id()))
    expect dee.refusal(accepting) == "That request is no longer open."

    tab.click("Home")
    tab.click("Add someone")
    tab.type("Their email", "noor@example.com")
    tab.click("Send request")
    expect tab.has_text(css("dialog"), "Your address has a character outside ASCII")
    expect noor.refusal(accepting) == "That request is no longer open."
    expect lookalike.send(Server.managing.requests()).sent == ["dee@example.com"]
  })
}
