// A review that's signed before October 1 of its own year covers only part of it.
import test_tabs { css }
import server/scenarios
import /share/marks { Mark }
import ../helpers { Colleague, colleague, mia_and_eli, signed_review_path, signing, start_managing }
import ../main { play, play_in_zone }
import ./old_folders { old_lookalike, play_on, returning }
import ./page_helpers { about_rating, errands, signed_ratings }

with scenarios, test_tabs

fn ratings(manager: Colleague) -> List<Text> { signed_ratings(manager.open_tab("/?year=2027")) }

test "a review that's signed in March is labeled, and its year still has to be reviewed" {
  play(() => {
    (in_march, eli) = mia_and_eli()
    for date in ["2027-01-05", "2027-01-10"] { _ = in_march.note(eli, date, 2) }
    early_id = in_march.send(signing(in_march, eli, rating: 2, year: 2027))
    expect ratings(in_march) == ["2 Falls short", "Part of the year"]

    mia = in_march.on("2028-01-15")
    for date in ["2027-05-01", "2027-08-01", "2027-11-01"] { _ = mia.note(eli, date, 5) }
    expect mia.open_tab("/?year=2027").texts(css(".team td strong")) == ["4.25"]
    expect ratings(mia) == ["2 Falls short", "Part of the year"]
    expect errands(mia) == ["Review Eli's 2027"]

    _ = mia.send(signing(mia, eli, rating: 4, year: 2027))
    expect ratings(mia) == ["4 Strong", "Agrees"] and errands(mia).is_empty()
    expect about_rating(mia.open_tab(signed_review_path(eli, early_id)))[0] == "is-success"
  })
}

test "September 30 is part of the year and October 1 isn't, and twelve reviews end the reminder" {
  bos_count = each(1, 11, 12)
  play(() => {
    ((in_march, eli), bo) = (mia_and_eli(), colleague("Bo"))
    start_managing(in_march, bo)
    for date in ["2027-01-05", "2027-01-10"] {
      _ = (in_march.note(bo, date, 3), in_march.note(eli, date, 3))
    }

    var mia = in_march.on("2027-09-30")
    for _ in 0..bos_count { _ = mia.send(signing(mia, bo, rating: 5, year: 2027)) }
    mia = mia.on("2027-10-01")
    _ = mia.send(signing(mia, eli, rating: 3, year: 2027))
    expect ratings(mia)
      == ["5 Outstanding", "Above the result", "Part of the year", "3 Solid", "Agrees"]

    wanted: List<Text> = if bos_count < 12 { ["Review Bo's 2027"] } else { [] }
    expect errands(mia.on("2028-01-15")) == wanted
  })
}

test "that goes for a review from an earlier release, which keeps its finding" {
  play_on(old_lookalike, () => {
    mia = returning("mia").on("2028-01-15")
    expect ratings(mia) == ["2 Falls short", "Rests on the last six weeks", "Part of the year"]
    expect errands(mia) == ["Review Eli's 2027"]
  })
}

// When a review is signed, from the midnight that begins October 1 in the server's zone.
table When    | after_midnight: Duration {
  in_spring   | 24h * -150
  just_before | -1m
  just_after  | 1m
  in_december | 24h * 80
  in_january  | 24h * 100
}

type Signings = List<(When, Mark)> where it.size <= 4

test "only a review that has seen October gets the tick or ends the reminder, in any zone" (
  signings: Signings,
  is_east: Bool,
) {
  set_time_limit(5m)
  (zone, midnight) = if is_east { ("EAST-14", -14h) } else { ("WEST12", 12h) }
  play_in_zone(zone, () => {
    (in_march, eli) = mia_and_eli()
    for date in ["2027-01-05", "2027-01-10"] { _ = in_march.note(eli, date, 3) }

    var has_seen_october = false
    for i, (when, rating) in signings.sorted_by(it => it.0.after_midnight) {
      mia = in_march.on("2027-10-01", at: midnight + when.after_midnight + 5s * i)
      _ = mia.send(signing(mia, eli, rating: rating, year: 2027))
      has_seen_october = when is :just_after | :in_december | :in_january
      labels = ratings(mia)
      expect labels.has("Part of the year") == not has_seen_october
      expect labels.has("Agrees") == (has_seen_october and rating == 3)
      expect labels.any(label => label.ends_with("the result")) == (rating != 3)
    }

    expect errands(in_march.on("2028-02-01")).is_empty() == has_seen_october
  })
}
