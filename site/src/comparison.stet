// The year's result, the earlier result, the manager's rating and the last six weeks, side by side
// on one scale.
import ../../share/assessment { Assessment }
import ../../share/marks { Mark, all_marks, mark_label }
import ../../share/scores { Score, score_text }
import ./figure_views { note_count, score_or_dash }

// Without a `rating_label`, there's no line for a rating.
pub view Comparison(assessed: Assessment, rating: Mark? = none, rating_label: Text? = none) {
  <div class="comparison">
    <Lane
      class="whole-year"
      label="The whole year"
      detail={working(assessed)}
      figure={score_or_dash(assessed.result)}
      at={assessed.result}
    />
    if assessed.earlier is some(earlier) {
      <Lane
        class="earlier-result"
        label="The earlier result"
        detail="{note_count(earlier.count)} before the last six weeks"
        figure={score_or_dash(earlier.result)}
        at={earlier.result}
      />
    }
    if rating_label is some(label) {
      <Lane
        class="rated"
        label={label}
        detail={rating.map(mark => mark_label(mark)) else "None yet"}
        figure={rating.map(mark => "{mark}") else "–"}
        at={rating.map(mark => Score(mark * 100))}
      />
    }
    <Lane
      class="recent"
      label="The last six weeks"
      detail={note_count(assessed.recent_count)}
      figure={score_or_dash(assessed.recent_average)}
      at={assessed.recent_average}
    />
    <div class="ticks" aria-hidden="true">
      for mark in all_marks { <span>"{mark}"</span> }
    </div>
  </div>
}

view Lane(label: Str, detail: Str, figure: Str, at: Score?, ...div) {
  <div class="lane" ...>
    <b>{figure}</b>
    <div><span>{label}</span><small class="muted">{detail}</small></div>
    <div class="track">
      if at is some(score) { <i style.left="{F64(score - 100) / 4.0}%"></i> }
    </div>
  </div>
}

// The sum behind the result, so that anyone can check it.
fn working(assessed: Assessment) -> Text {
  averages =
    assessed.quarters.filter_map(figures => figures.average).map(score => score_text(score))
  match averages.size {
    0 => "No quarter has notes"
    1 => "From just one quarter"
    else => "({averages.join(" + ")}) ÷ {averages.size}"
  }
}
