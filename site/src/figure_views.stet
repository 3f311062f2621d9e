// How several screens show a year's figures.
import ../../share/assessment { Assessment, Coverage }
import ../../share/scores { Score, score_text }

pub fn score_or_dash(score: Score?) -> Text { score_text(score else return "–") }

pub fn note_count(count: Int) -> Text { count.with_noun("note", "notes") }

pub view CoverageBadge(coverage: Coverage) {
  match coverage {
    :to_come => <span class="badge">"To come"</span>
    :missing => <span class="badge danger">"Missing"</span>
    :crowded => <span class="badge warning">"Crowded"</span>
    :covered => {}
  }
}

pub view QuarterStrip(assessed: Assessment) {
  <ol class="strip">
    for figures in assessed.quarters {
      <li class="is-{figures.coverage.name}">
        <b>"Q{figures.quarter} {score_or_dash(figures.average)}"</b>
        <small>
          match figures.coverage {
            :to_come => "to come"
            :missing => "missing"
            :covered => "{note_count(figures.count)}"
            :crowded => "{figures.count}, crowded"
          }
        </small>
      </li>
    }
  </ol>
}
