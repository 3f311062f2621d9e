import test_tabs { css }
import server/scenarios
import /share/marks
import /share/scores { observed }
import ../account { UserName }
import ../helpers {
  colleague, mia_and_eli, notebook_path, responding, review_tab_path, rewriting, signed_review_path,
  signing, start_managing,
}
import ../main { play }
import ../reviews
import ./sample_year { write_sample_year }

test "every screen of a full year fits a phone" with scenarios, test_tabs {
  set_time_limit(2m)
  play(() => {
    (mia, eli) = mia_and_eli()
    write_sample_year(mia, eli)
    eli.send(
      responding(eli, "https://example.com/averylongaddressthathasnowhereatallforalinetobreakinit")
    )
    withdrawn_id = mia.note(eli, "2026-12-31")
    _ = mia.send(rewriting(eli, observed("2026-12-31", 2)))
    eli.send(responding(eli, "I was on leave"))
    mia.withdraw(eli, withdrawn_id)
    review_id = mia.send(signing(mia, eli, reason: marks.Reason("x".repeat(1_000))))

    tab = mia.open_tab("/")
    tab.resize(360, 740)
    for path in [
      Text("/?year=2026"),
      signed_review_path(eli, review_id),
      notebook_path(eli),
      review_tab_path(eli),
    ] {
      tab.visit(path)
      expect not tab.overflows_horizontally(css("html"))
    }

    tab.click("Review this year again")
    tab.click("5 Outstanding")
    expect not tab.overflows_horizontally(css("html"))

    tab.visit("/?year=2026")
    for width in [320, 800] {
      tab.resize(width, 740)
      expect tab.is_visible("Leans on the last six weeks")
      expect not tab.overflows_horizontally(css(".team td:has(.signed-rating)"))
      expect not tab.overflows_horizontally(css(".team td:has(.strip)"))
    }
  })
}

test "the longest names fit every screen, from a phone to a desktop" with scenarios, test_tabs {
  set_time_limit(2m)
  play(() => {
    (mia, eli) = (colleague("mia", :staff), colleague("Eli"))
    start_managing(mia, eli)
    _ = (mia.note(eli, "2026-05-01"), mia.note(eli, "2027-02-01"))
    eli.send(responding(eli, "Thanks"))
    for person in [mia, eli] { person.rename(UserName("é".repeat(100))) }
    review_id = mia.send(signing(mia, eli, year: 2027))
    eli.send(Server.reviews.acknowledge(review_id, ""))

    for person in [mia, eli] {
      tab = person.open_tab("/")
      for path in [
        Text("/account"),
        "/",
        "/people",
        notebook_path(eli, 2027),
        review_tab_path(eli, 2027),
        signed_review_path(eli, review_id),
      ] {
        tab.visit(path)
        for width in [320, 800, 1280] {
          tab.resize(width, 740)
          expect not tab.overflows_horizontally(css("html"))
        }
      }
    }
  })
}

test "an address of 60 characters fits a phone, on a line of its own" with scenarios, test_tabs {
  set_time_limit(2m)
  play(() => {
    (mia, eli) = (colleague("m".repeat(48)), colleague("w".repeat(48)))
    start_managing(mia, eli)
    _ = mia.note(eli, "2026-05-01")
    eli.rename("Bo\u{202E}")
    review_id = mia.send(signing(mia, eli))

    tab = mia.open_tab("/")
    for (path, name) in [
      (Text("/?year=2026"), ".person"),
      (signed_review_path(eli, review_id), "h1"),
      (review_tab_path(eli), "h1"),
    ] {
      tab.visit(path)
      for width in [1280, 800, 320] {
        tab.resize(width, 740)
        expect not tab.overflows_horizontally(css("html"))
        (above, address) = (tab.bounding_box(css(name)), tab.bounding_boxes(css(".address"))[0])
        expect address.y >= above.y + above.height and address.x + address.width <= F64(width)
      }
    }

    tab.click("Write a note")
    expect not tab.overflows_horizontally(css("dialog"))
    tab.click("Cancel")
    tab.click("Review this year again")
    tab.click("3 Solid")
    tab.type("Summary", "Steady")
    tab.click("Sign the review")
    expect not tab.overflows_horizontally(css("dialog"))
  })
}
