import test_tabs { css, open_tab }
import server/scenarios { becomes_true }
import ../account { UserName, sign_in_by_form, signed_in }
import ../helpers { colleague, mia_and_eli, start_managing }
import ../main { play }
import ../managing
import ../people { invited }

with scenarios, test_tabs

test "a manager asks someone, who is then invited, and accepts" {
  play(() => {
    mias_tab = colleague("Mia").open_tab("/")
    for address in ["Eli@Example.com", "typo@example.com"] {
      mias_tab.click("Add someone")
      mias_tab.type("Their email", address)
      mias_tab.click("Send request")
    }

    mias_tab.click("Cancel the request to typo@example.com")
    (_, tab) = (colleague("Eli"), open_tab("/"))
    sign_in_by_form(tab, "Eli", "a-password")
    tab.click("Accept mia@example.com")
    expect tab.is_visible("Your manager is Mia.")
    expect becomes_true(15s, () => mias_tab.texts(css(".team .person")) == ["Eli"])
    expect not mias_tab.has_text(css("main"), "Waiting for them")
    expect not mias_tab.has_text(css("main"), "typo@example.com")
  })
}

test "a new manager can be accepted once the old one has stepped down" {
  play(() => {
    (mia, eli) = mia_and_eli()
    for name in ["Sam", "Bo"] { colleague(name).send(Server.managing.ask(eli.address)) }
    tab = eli.open_tab("/")
    tab.click("Decline bo@example.com")
    expect tab.texts(css(".request :is(p, button)")) == [
      "Go by that address, since names aren't checked. They call themselves Sam",
      "You can accept once Mia has stepped down.",
      "Decline",
    ]

    mias_tab = mia.open_tab("/")
    mias_tab.click("More for Eli")
    mias_tab.click("Step down as their manager")
    mias_tab.click("Step down")
    expect mias_tab.is_visible("You don't manage anyone yet.")
    expect becomes_true(15s, () => tab.is_visible("Accept sam@example.com"))
    tab.click("Accept sam@example.com")
    expect tab.is_visible("Your manager is Sam.")
  })
}

test "staff remove a manager who has left" {
  play(() => {
    ((_, eli), office) = (mia_and_eli(), signed_in("admin").open_tab("/people"))
    office.click("Change Eli@example.com")
    office.click("Remove their manager")
    expect office.is_visible("Remove Mia as Eli's manager?")
    office.click("Remove")
    expect eli.open_tab("/").has_text(css(".own-year"), "You have no manager here.")
  })
}

test "staff aren't offered Disable for their own manager, but can enable them" {
  play(() => {
    (mia, eli) = (colleague("mia"), colleague("eli", :staff))
    tab = eli.open_tab("/people")
    expect tab.is_visible("Change mia@example.com")
    start_managing(mia, eli)
    tab.reload()
    expect not tab.is_visible("Change mia@example.com")

    signed_in("admin").send(Server.people.set_disabled(mia.id, true))
    tab.reload()
    tab.click("Change mia@example.com")
    tab.click("Enable")
    expect signed_in("mia").open_tab("/").texts(css(".team .person")) == ["eli"]
  })
}

test "an admin is offered their own manager's roles, but not Disable" {
  play(() => {
    (mia, eli) = (colleague("mia", :admin), colleague("eli", :admin))
    start_managing(mia, eli)
    tab = eli.open_tab("/people")
    tab.click("Change mia@example.com")
    expect tab.is_visible("Make staff") and not tab.is_visible("Disable")
  })
}

test "a stranger can't pass off a request as coming from Mia's address" {
  play(() => {
    (eli, (stranger, _)) =
      (colleague("Eli"), invited("x", known_as: "Mia (mia@example.com)\u{202E}"))
    stranger.send(Server.managing.ask(eli.address))
    expect not eli.open_tab("/").has_text(css(".request h2"), "mia@example.com")
  })
}

test "a request is headed by its sender's address, whatever they call themselves" (name: UserName) {
  set_time_limit(5m)
  play(() => {
    (eli, (stranger, _)) = (colleague("Eli"), invited("x", known_as: name))
    stranger.send(Server.managing.ask(eli.address))
    expect eli.open_tab("/").texts(css(".request h2")) == ["x@example.com asks to be your manager"]
  })
}
