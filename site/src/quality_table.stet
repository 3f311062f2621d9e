// Each quality's own averages and result.
import fields
import extra/data_table
import ../../share/scores { QualityFigures, Score }
import ./figure_views { score_or_dash }

pub data QualityRow {
  quality: Text,
  q1: Score?,
  q2: Score?,
  q3: Score?,
  q4: Score?,
  result: Score?,
  count: Int,
}

pub QualityRow is fields.Fields

pub view QualityTable(qualities: List<QualityFigures>) {
  live rows = qualities.map(shown => row_for(shown))
  live columns = [
    data_table.column("quality", "Quality"),
    data_table.column("count", "Notes"),
    data_table.column("q1", "Q1"),
    data_table.column("q2", "Q2"),
    data_table.column("q3", "Q3"),
    data_table.column("q4", "Q4"),
    data_table.column("result", "Year"),
  ]
  live table = data_table.table(@rows, row => row.quality, @columns)

  <data_table.Table table={@table} label="By quality" cards={false} class="pin-first">
    view cell(row, field) {
      match field {
        "q1" => "{score_or_dash(row.q1)}"
        "q2" => "{score_or_dash(row.q2)}"
        "q3" => "{score_or_dash(row.q3)}"
        "q4" => "{score_or_dash(row.q4)}"
        "result" => <strong>{score_or_dash(row.result)}</strong>
        else => "{@table.cell_text(row, field)}"
      }
    }
  </data_table.Table>
}

fn row_for(shown: QualityFigures) -> QualityRow {
  QualityFigures { quality, count, averages, result } = shown
  QualityRow {
    quality: quality.label,
    q1: averages[0],
    q2: averages[1],
    q3: averages[2],
    q4: averages[3],
    result,
    count,
  }
}
