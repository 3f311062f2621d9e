// Runs share/'s arithmetic on a notebook's entries, leaving out the withdrawn ones.
import time { Date, Year }
import ../../share/assessment { Assessment, Fit }
import ../../share/entry { Entry }
import ../../share/footing
import ../../share/marks { Mark }
import ../../share/scores { QualityFigures }

pub fn counted(entries: [Entry]) -> List<Entry> {
  claim every entry in result { entries.has(entry) and not entry.is_withdrawn }
  claim result.size + entries.count(entry => entry.is_withdrawn) == entries.size

  entries.filter(entry => not entry.is_withdrawn)
}

pub fn withdrawn_count(entries: [Entry]) -> Int { entries.count(entry => entry.is_withdrawn) }

pub fn assess_entries(entries: [Entry], year: Year, today: Date) -> Assessment {
  spec standing = entries.filter(entry => not entry.is_withdrawn)

  claim result == assessment.assess(standing.map(entry => entry.evidence), year, today)

  // Without this, the proof only passes after a long search.
  prove identical(counted(entries), standing)

  assessment.assess(counted(entries).map(entry => entry.evidence), year, today)
}

pub fn fit_to_entries(entries: [Entry], year: Year, today: Date, rating: Mark) -> Fit? {
  footing.fit_of(as_written(entries).map(entry => entry.evidence), year, today, rating)
}

// Ids sort in the order that their notes were written.
fn as_written(entries: [Entry]) -> List<Entry> {
  claim is_permutation(result, entries.filter(entry => not entry.is_withdrawn))

  counted(entries).sorted_by(entry => entry.id[..])
}

pub fn qualities_in(entries: [Entry]) -> List<QualityFigures> {
  spec standing = entries.filter(entry => not entry.is_withdrawn)

  claim result == scores.by_quality(standing.map(entry => entry.evidence.observation))

  scores.by_quality(counted(entries).map(entry => entry.evidence.observation))
}
