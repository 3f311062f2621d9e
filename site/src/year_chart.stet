// The year at a glance: a dot for each note, a line for each quarter's average, and a band over the
// last six weeks.
import locale
import time { Date }
import ../../share/assessment { Assessment, QuarterFigures }
import ../../share/entry { Entry }
import ../../share/marks { all_marks, mark_label }
import ./entry_figures { counted }
import ./figure_views { CoverageBadge, note_count, score_or_dash }

pub view YearChart(entries: List<Entry>, assessed: Assessment, on.pick: Text) {
  live dots = counted(entries).reversed()

  <figure class="chart" aria-label="The marks of {assessed.year}, by date">
    <div class="chart-heads">
      for figures in assessed.quarters { <QuarterHead figures={figures}/> }
    </div>
    <div class="plot">
      for mark in all_marks {
        <span class="level" style.bottom="{height_of(mark * 100)}%" aria-hidden="true">
          "{mark}"
        </span>
      }
      <RecentBand assessed={assessed}/>
      for figures in assessed.quarters {
        <div class="plot-quarter is-{figures.coverage.name}">
          if figures.average is some(average) {
            <div class="average-line" style.bottom="{height_of(average)}%"></div>
          }
        </div>
      }
      for i, entry in @dots {
        <Dot
          entry={entry}
          stacked={@dots[..i].count(other => is_same_spot(other, entry))}
          on.click={on.pick(entry.id)}
        />
      }
    </div>
    <div class="months" aria-hidden="true">
      for month in 1..=12 { <span>{locale.month_name(month, short: true)}</span> }
    </div>
    <figcaption>"Each dot is a note, and each line is a quarter's average."</figcaption>
  </figure>
}

view QuarterHead(figures: QuarterFigures) {
  <div>
    <span class="muted">"Q{figures.quarter}"</span>
    <strong>{score_or_dash(figures.average)}</strong>
    if figures.count > 0 { <small class="muted">{note_count(figures.count)}</small> }
    <CoverageBadge coverage={figures.coverage}/>
  </div>
}

view RecentBand(assessed: Assessment) {
  if assessed.last_day.year != assessed.year { return }

  first_day = assessed.last_day.plus_days(1 - assessed.recent_days) else return
  start = if first_day.year < assessed.year { 0.0 } else { across(first_day, 0.0) }

  <div
    class="recent-band"
    style.left="{start.round_to(1)}%"
    style.width="{(across(assessed.last_day, 1.0) - start).round_to(1)}%"
  >
    <span>"Last six weeks"</span>
  </div>
}

// `stacked` is how many earlier dots are in the same spot, which this one would otherwise hide.
view Dot(entry: Entry, stacked: Int, ...button) {
  note = entry.evidence.observation
  label = "{locale.date(note.date, :month_and_day)}, {note.quality.label}: {mark_label(note.mark)}"

  <button
    class="plain dot mark-{note.mark}"
    style.left="{across(note.date, 0.5).round_to(1)}%"
    style.bottom="{height_of(note.mark * 100 + min(stacked, 3) * 12)}%"
    aria-label={label}
    data-tip={label}
    ...
  ></button>
}

fn is_same_spot(first: Entry, second: Entry) -> Bool {
  (a, b) = (first.evidence.observation, second.evidence.observation)
  a.date == b.date and a.mark == b.mark
}

// How far across the plot a time is, in percent. The months are equally wide, so the quarters are.
fn across(date: Date, part_of_day: F64) -> F64 {
  days = F64(time.days_in_month(date.year, date.month))
  (F64(date.month - 1) + (F64(date.day - 1) + part_of_day) / days) * 100.0 / 12.0
}

// How far up the plot a score is, in percent. The plot runs from 0.5 to 5.5.
fn height_of(hundredths: Int) -> F64 { (F64(hundredths - 50) / 5.0).round_to(1) }
