// What a review points out, in words.
import icons { Icon }
import locale
import ../../share/assessment { Assessment, Coverage, Fit }
import ../../share/marks { Mark }
import ../../share/scores { Score, score_text }
import ./figure_views { note_count, score_or_dash }

type Tone = success | warning | danger

data Finding { key title: Text, detail: Text, tone: Tone = :warning, reason: Text? = none }

pub view Findings(
  assessed: Assessment,
  withdrawn_count: Int,
  rating: Mark? = none,
  fit: Fit? = none,
  reason: Text? = none,
) {
  live about_counted =
    about_rating(assessed, rating, fit, reason) + about_quarters(assessed) + about_timing(assessed)

  <ul class="findings">
    for finding in @about_counted + about_withdrawn(withdrawn_count) {
      <li class="is-{finding.tone.name}">
        <Icon
          name={if finding.tone is :success { icons.circle_check } else { icons.triangle_alert }}
        />
        <strong>{finding.title}</strong>
        <p class="muted">{finding.detail}</p>
        if finding.reason is some(words) {
          <figure class="reason">
            <figcaption>"The manager's reason"</figcaption>
            <blockquote class="words">{words}</blockquote>
          </figure>
        }
      </li>
    }
  </ul>
}

// The finding about a signed rating, in a few words.
pub view FitBadge(rating: Mark, result: Score?, fit: Fit?) {
  (some(judged), some(score)) = (fit, result) else return

  match judged {
    :supported => <span class="badge success">"Agrees"</span>
    :off if rating * 100 > score => <span class="badge danger">"Above the result"</span>
    :off => <span class="badge danger">"Below the result"</span>
    :leans_on_recent_weeks => <span class="badge danger">"Leans on the last six weeks"</span>
    :rests_on_recent_weeks => <span class="badge danger">"Rests on the last six weeks"</span>
    :hangs_on_one_note(_) => <span class="badge warning">"Hangs on one note"</span>
  }
}

fn about_rating(
  assessed: Assessment,
  proposed: Mark?,
  judged: Fit?,
  reason: Text?,
) -> List<Finding> {
  (some(rating), some(fit), some(score)) = (proposed, judged, assessed.result) else return []
  gap = rating * 100 - score
  side = if gap > 0 { "above" } else { "below" }
  distance = "A {rating} is {score_text(gap.abs())} {side} the year's {score_text(score)}"

  finding = match fit {
    :supported => Finding {
      title: "The rating agrees with the year's result",
      detail: "A {rating} is within half a point of {score_text(score)}.",
      tone: :success,
    }
    :off => Finding {
      title: "The rating is {side} the year's result",
      detail: "{distance}.",
      tone: :danger,
    }
    :leans_on_recent_weeks => Finding {
      title: "The rating leans on the last six weeks",
      detail: "{distance}, and those weeks average {score_or_dash(assessed.recent_average)}.",
      tone: :danger,
    }
    :rests_on_recent_weeks => Finding {
      title: "The rating rests on the last six weeks",
      detail: "The year's result is {score_text(score)}, but without those weeks {what_is_left(assessed.earlier?.result)}.",
      tone: :danger,
    }
    :hangs_on_one_note(note) => Finding {
      title: "The rating hangs on one note",
      detail: "Without the {note.mark} of {locale.date(note.date, :month_and_day)}, {what_is_left(note.result_without)}.",
    }
  }

  [Finding { ..finding, reason }]
}

fn what_is_left(left: Score?) -> Text {
  score = left else return "there's no result"
  "the result is {score_text(score)}"
}

fn about_quarters(assessed: Assessment) -> List<Finding> {
  var found = List<Finding>()
  if subject(assessed, :missing) is some(they_are) {
    found.push(Finding {
      title: "{they_are} missing",
      detail: "A quarter without notes is left out of the average, so the result says nothing about it.",
    })
  }

  if subject(assessed, :to_come) is some(they_are) {
    found.push(Finding {
      title: "{they_are} still to come",
      detail: "This covers only part of {assessed.year}.",
    })
  }

  for figures in assessed.quarters_that_are(:crowded) {
    found.push(Finding {
      title: "Q{figures.quarter} is crowded",
      detail: "It has {figures.count} of {note_count(assessed.count)}, but counts as just one quarter.",
    })
  }

  if not found.is_empty() { return found }
  [
    Finding {
      title: "All four quarters are covered",
      detail: "None is missing or crowded.",
      tone: :success,
    },
  ]
}

// The start of a sentence about the quarters with this coverage, such as "Q1 and Q3 are".
fn subject(assessed: Assessment, coverage: Coverage) -> Text? {
  names = assessed.quarters_that_are(coverage).map(figures => "Q{figures.quarter}")
  if names.is_empty() { return none }
  "{locale.list(names)} {if names.size == 1 { "is" } else { "are" }}"
}

fn about_timing(assessed: Assessment) -> List<Finding> {
  var found = List<Finding>()
  if assessed.is_mostly_recent {
    is_all = assessed.recent_count == assessed.count
    found.push(Finding {
      title: if is_all {
        "Everything rests on the last six weeks"
      } else {
        "Most notes are from the last six weeks"
      },
      detail: "The weeks up to {locale.date(assessed.last_day)} have {assessed.recent_count} of {note_count(assessed.count)}.",
      tone: if is_all { :danger } else { :warning },
    })
  }

  if assessed.hindsight_count > 0 {
    found.push(Finding {
      title: "Marked in hindsight: {assessed.hindsight_count} of {note_count(assessed.count)}",
      detail: "A mark that's given over {assessed.hindsight_days} days later can be colored by what came after.",
    })
  }

  found
}

fn about_withdrawn(count: Int) -> List<Finding> {
  if count == 0 { return [] }
  finding = Finding {
    title: "{count.with_noun("note was", "notes were")} withdrawn",
    detail: "A withdrawn note isn't counted, but a review lists it apart, with any response.",
  }

  [finding]
}
