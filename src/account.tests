// Signing in, for every scene. `invited`, in people.tests, adds an account to sign in to.
import test_tabs { BrowserTab, css, open_tab }
import server/scenarios {
  Checkpoint, TestClient, anonymous, as_user, becomes_true, checkpoint, last_as_reply, wait,
}
import ./helpers { colleague }
import ./main { play }

// Returns the code that ends the link in the newest mail to them.
pub fn mailed_code(name: Str, since: Checkpoint, domain: Str = "example.com") -> Text {
  to_them: Text = "MAIL {name}@{domain}"
  expect becomes_true(20s, () => not since.outgoing_calls(to_them).is_empty())
  line = copy last_as_reply(since.outgoing_calls(to_them)).body.lines()[0]
  Text(line.cut('#').1 else panic("the mail has no link"))
}

// The settings in `play` add an admin, who is `signed_in("admin")`.
pub fn signed_in(name: Str) -> TestClient {
  signing_in = Server.account.sign_in("{name}@example.com", "a-password")
  as_user(name).with_login(anonymous().post_call(signing_in))
}

pub fn sign_in_by_form(tab: BrowserTab, name: Str, password: Str) {
  tab.type("Email", "{name}@example.com")
  tab.type("Password", password)
  tab.click("Sign in")
}

test "signing in takes the right password, which its owner can change" with scenarios, test_tabs {
  play(() => {
    (_, tab) = (colleague("ann"), open_tab("/"))
    sign_in_by_form(tab, "ann", "a-wrong-one")
    expect tab.is_visible("Those details don't match an account.")
    sign_in_by_form(tab, "ann", "a-password")
    tab.visit("/account")
    tab.type("Current password", "a-password")
    tab.type("New password", "another-password")
    tab.click("Change password")
    expect tab.is_visible("Your password has been changed.")
  })
}

test "a stranger isn't offered an account, and a call to join makes none and sends no mail"
    with scenarios, test_tabs {
  play(() => {
    since = checkpoint()
    code = each("null", `""`, `"k7qm-2x9d-ht4b"`)
    body = `{"name": "ann", "email": "ann@example.com", "password": "a-password", "code": CODE}`
    reply = anonymous().post("/_calls/account/join", body.replace("CODE", code))
    expect reply.status() == 403 and reply.contains("You need an invitation to join.")
    expect anonymous().send(Server.account.sign_in("ann@example.com", "a-password")) fails _
    wait(1m)
    expect since.outgoing_calls("MAIL").is_empty()
    expect open_tab("/").texts(css(".sign-in :is(a, button)"))
      == ["Sign in", "Forgot your password?"]
  })
}
