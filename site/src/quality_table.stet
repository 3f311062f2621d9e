// Each quality's own result, worked out in the same way as the year's.
import fields
import extra/data_table
import ../../share/marks { Observation, Quality }
import ../../share/scores { Score, quarter_average }
import ../../src/entries { Entry }
import ./figures { counted, score_or_dash }

pub data QualityRow {
  quality: Text,
  q1: Score?,
  q2: Score?,
  q3: Score?,
  q4: Score?,
  result: Score?,
  count: Int,
}

pub QualityRow is fields.Fields

pub view QualityTable(entries: List<Entry>) {
  live notes = counted(entries).map(entry => entry.evidence.observation)
  live rows = Quality.all.map(quality => row_for(quality, @notes))
  live columns = [
    data_table.column("quality", "Quality"),
    data_table.column("count", "Notes"),
    data_table.column("q1", "Q1"),
    data_table.column("q2", "Q2"),
    data_table.column("q3", "Q3"),
    data_table.column("q4", "Q4"),
    data_table.column("result", "Year"),
  ]
  live table = data_table.table(@rows, row => row.quality, @columns)

  <data_table.Table table={@table} label="By quality" cards={false} class="pin-first">
    view cell(row, field) {
      match field {
        "q1" => "{score_or_dash(row.q1)}"
        "q2" => "{score_or_dash(row.q2)}"
        "q3" => "{score_or_dash(row.q3)}"
        "q4" => "{score_or_dash(row.q4)}"
        "result" => <strong>{score_or_dash(row.result)}</strong>
        else => "{@table.cell_text(row, field)}"
      }
    }
  </data_table.Table>
}

fn row_for(quality: Quality, all_notes: [Observation]) -> QualityRow {
  notes = all_notes.filter(note => note.quality == quality)
  QualityRow {
    quality: quality.label,
    q1: quarter_average(notes, 1),
    q2: quarter_average(notes, 2),
    q3: quarter_average(notes, 3),
    q4: quarter_average(notes, 4),
    result: scores.year_result(notes),
    count: notes.size,
  }
}
