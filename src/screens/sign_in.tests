// What someone sees while they aren't signed in.
import test_tabs { css, open_tab }
import server/scenarios { becomes_true, move_clock }
import ../account { sign_in_by_form }
import ../helpers { mia_and_eli }
import ../main { play }

with scenarios, test_tabs

test "a visitor is shown an example year, and told to ask for an invitation" {
  play(() => {
    tab = open_tab("/")
    expect tab.texts(css(".strip li > *")).join(" ")
      == "Q1 2.50 2 notes Q2 3.00 2 notes Q3 – missing Q4 4.40 5, crowded"
    expect tab.texts(css(".lane :is(b, span)")).join(", ")
      == "3.30, The whole year, 2.83, The earlier result, 5, Proposed rating, 4.75, The last six weeks"
    expect tab.is_visible("New here? Ask staff for an invitation.")
  })
}

test "a session that ends hides the open notebook, until its owner signs in there again" {
  play(() => {
    (mia, eli) = mia_and_eli()
    _ = mia.note(eli, "2026-05-01")
    tab = eli.open_notebook(eli)
    expect tab.is_visible("Seen on 2026-05-01")

    move_clock(24h * 31)
    expect becomes_true(1m, () => tab.is_visible("Your session has ended."))
    expect not tab.is_visible("Seen on 2026-05-01")

    sign_in_by_form(tab, "Eli", "a-password")
    expect tab.address() == "/notebooks/{eli.id}/2026" and tab.is_visible("Seen on 2026-05-01")
    expect not tab.is_visible("Your session has ended.")
  })
}
