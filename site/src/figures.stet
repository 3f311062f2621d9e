// The figures that several screens show, and the words for them.
import time { Date, Year }
import ../../share/assessment { Assessment, Coverage, Fit }
import ../../share/entry { Entry }
import ../../share/footing
import ../../share/marks { Mark }
import ../../share/scores { QualityFigures, Score, score_text }

pub fn counted(entries: [Entry]) -> List<Entry> {
  claim every entry in result { entries.has(entry) and not entry.is_withdrawn }
  claim result.size + entries.count(entry => entry.is_withdrawn) == entries.size

  entries.filter(entry => not entry.is_withdrawn)
}

pub fn withdrawn_count(entries: [Entry]) -> Int { entries.count(entry => entry.is_withdrawn) }

pub fn assess(entries: [Entry], year: Year, today: Date) -> Assessment {
  spec standing = entries.filter(entry => not entry.is_withdrawn)

  claim result == assessment.assess(standing.map(entry => entry.evidence), year, today)

  // Without this, the proof only passes after a long search.
  prove identical(counted(entries), standing)

  assessment.assess(counted(entries).map(entry => entry.evidence), year, today)
}

pub fn fit_of(entries: [Entry], year: Year, today: Date, rating: Mark) -> Fit? {
  footing.fit_of(as_written(entries).map(entry => entry.evidence), year, today, rating)
}

// Ids sort in the order that their notes were written.
fn as_written(entries: [Entry]) -> List<Entry> {
  claim is_permutation(result, entries.filter(entry => not entry.is_withdrawn))

  counted(entries).sorted_by(entry => entry.id[..])
}

pub fn by_quality(entries: [Entry]) -> List<QualityFigures> {
  spec standing = entries.filter(entry => not entry.is_withdrawn)

  claim result == scores.by_quality(standing.map(entry => entry.evidence.observation))

  scores.by_quality(counted(entries).map(entry => entry.evidence.observation))
}

pub fn score_or_dash(score: Score?) -> Text { score_text(score else return "–") }

pub fn note_count(count: Int) -> Text { count.with_noun("note", "notes") }

pub view CoverageBadge(coverage: Coverage) {
  match coverage {
    :to_come => <span class="badge">"To come"</span>
    :missing => <span class="badge danger">"Missing"</span>
    :crowded => <span class="badge warning">"Crowded"</span>
    :covered => {}
  }
}

pub view QuarterStrip(assessed: Assessment) {
  <ol class="strip">
    for figures in assessed.quarters {
      <li class="is-{figures.coverage.name}">
        <b>"Q{figures.quarter} {score_or_dash(figures.average)}"</b>
        <small>
          match figures.coverage {
            :to_come => "to come"
            :missing => "missing"
            :covered => "{note_count(figures.count)}"
            :crowded => "{figures.count}, crowded"
          }
        </small>
      </li>
    }
  </ol>
}
