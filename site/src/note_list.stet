// A year's notes under their quarters, latest first.
import text_search
import ../../share/assessment { Assessment, QuarterFigures }
import ../../share/entry { Entry }
import ../../share/marks { Quality }
import ../../share/scores { quarter_of, score_text }
import ../../src/notebooks { Cover }
import ./figure_views { CoverageBadge, note_count }
import ./note_card { NoteButtons, NoteCard }

pub data NoteFilter { search: Text = "", quality: Quality? = none }

pub view SearchableNotes(
  cover: Cover,
  entries: List<Entry>,
  assessed: Assessment,
  edit filter: NoteFilter,
) {
  live found = entries.filter(entry => @filter.matches(entry))

  if not entries.is_empty() {
    <div class="row filters">
      <input
        type="search"
        aria-label="Search the notes"
        placeholder="Search the notes"
        value={edit @filter.search}
      />
      <select aria-label="Show one quality" value={edit @filter.quality}>
        <option value="">"All qualities"</option>
        for choice in Quality.all { <option value={choice.name}>{choice.label}</option> }
      </select>
    </div>
  }
  <NoteList entries={@found} employee_name={cover.name} assessed={assessed}>
    view buttons(entry) {
      if entry.may_change {
        <NoteButtons employee_id={cover.id} entry={entry} today={cover.today}/>
      }
    }
  </NoteList>
}

fn NoteFilter.matches(self, entry: Entry) -> Bool {
  note = entry.evidence.observation
  words = "{note.text}\n{entry.response?.text else ""}"
  (@quality is none or @quality == note.quality) and text_search.contains(words, @search.trim())
}

// A quarter's figures are for all its notes, even if `entries` has only some.
pub view NoteList(
  entries: List<Entry>,
  employee_name: Text,
  assessed: Assessment,
  buttons: view(Entry) = view(_) {},
) {
  for figures in assessed.quarters.reversed() if figures.coverage is not :to_come {
    listed = entries.filter(entry => quarter_of(entry.evidence.observation.date) == figures.quarter)
    <div class="quarter">
      <QuarterHeading figures={figures}/>
      if not listed.is_empty() {
        <ul class="notes">
          for entry in listed {
            <NoteCard
              entry={entry}
              employee_name={employee_name}
              hindsight_days={assessed.hindsight_days}
            >
              buttons(entry)
            </NoteCard>
          }
        </ul>
      } else if figures.coverage is :missing {
        <p class="no-notes">"Nothing is noted in this quarter, so it's left out of the average."</p>
      } else {
        <p class="no-notes">"None of this quarter's notes match."</p>
      }
    </div>
  }
}

view QuarterHeading(figures: QuarterFigures) {
  <div class="quarter-heading">
    <h3>"Q{figures.quarter}"</h3>
    if figures.average is some(average) {
      <small class="muted">"{score_text(average)} from {note_count(figures.count)}"</small>
    }
    <CoverageBadge coverage={figures.coverage}/>
  </div>
}
