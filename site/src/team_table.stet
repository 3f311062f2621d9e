// The people whom the user manages, and how well each one's year is covered.
import fields
import icons { Icon }
import locale
import time { Date }
import extra/data_table
import widgets/dialog
import widgets/menus
import ../../share/scores { Score }
import ../../src/managing
import ../../src/notebooks { ListedReview }
import ../../src/team { Glance, Overview }
import ./address_view { Address }
import ./figures { QuarterStrip, score_or_dash }
import ./findings { FitBadge }
import ./mark_views { MarkChip }
import ./note_forms { NewNoteDialog }

pub data TeamRow {
  id: Text,
  name: Text,
  address: Text,
  result: Score?,
  last_note: Date?,
  review: Text,
}

pub TeamRow is fields.Fields

fn row_for(report: Glance) -> TeamRow {
  Glance { id, name, address, assessed, last_note, stage, .. } = report
  TeamRow { id, name, address, result: assessed.result, last_note, review: stage.label }
}

pub view TeamTable(overview: Overview) {
  var writing_about: TeamRow? = none
  live columns = [
    data_table.column("name", "Name", cell_class: "wrap"),
    data_table.column("quarters", "Quarters", has_data: false),
    data_table.column("result", "Result"),
    data_table.column("last_note", "Last note"),
    data_table.column("review", "Review"),
    data_table.actions_column("Actions", 130),
  ]
  live table = data_table.table(
    overview.reports.map(it => row_for(it)),
    row => row.id,
    @columns,
    default_sort: "name",
  )

  <data_table.Table table={@table} label="Your team" class="team">
    view cell(row, field) {
      match field {
        "name" => {
          <div>
            <a class="person" href="/notebooks/{row.id}/{overview.year}">{row.name}</a>
            <Address address={row.address}/>
          </div>
        }
        "quarters" => {
          for report in overview.reports if report.id == row.id {
            <QuarterStrip year={report.assessed}/>
          }
        }
        "result" => <strong>{score_or_dash(row.result)}</strong>
        "last_note" => "{row.last_note.map(day => locale.relative_date(day, overview.today)) else "–"}"
        "review" => {
          <div class="review-cell">
            <a href="/notebooks/{row.id}/{overview.year}?tab=review">{row.review}</a>
            for report in overview.reports if report.id == row.id {
              <SignedRating review={report.review}/>
            }
          </div>
        }
        else => {
          <div class="tools">
            <button
              class="ghost small"
              aria-label="Write a note about {row.name}"
              on.click={@writing_about = row}
            >
              <Icon name={icons.pen_line}/>"Note"
            </button>
            <ReportMenu row={row} manager_id={overview.own.id}/>
          </div>
        }
      }
    }
  </data_table.Table>
  if @table.page_count > 1 { <data_table.Footer table={@table}/> }
  if @writing_about is some(row) {
    <NewNoteDialog
      employee_id={row.id}
      name={overview.reports.first_where(it => it.id == row.id)?.name else row.name}
      address={row.address}
      year={overview.year}
      today={overview.today}
      on.close={@writing_about = none}
    />
  }
}

view SignedRating(review: ListedReview?) {
  signed = review else return

  <div class="signed-rating">
    <small class="muted">"Rated"</small>
    <MarkChip mark={signed.rating}/>
    if not (signed.is_partial and signed.fit is some(:supported)) {
      <FitBadge rating={signed.rating} result={signed.result} fit={signed.fit}/>
    }
    if signed.is_partial { <span class="badge warning">"Part of the year"</span> }
  </div>
}

view ReportMenu(row: TeamRow, manager_id: Text) {
  fn step_down() {
    question = "Step down as {row.name}'s manager?"
    detail = "You won't be able to read their notebook. Your notes stay in it, for them and their next manager."
    if await dialog.confirm(question, detail, accept: "Step down", is_destructive: true) {
      await Server.managing.end(row.id, manager_id)
    }
  }

  <menus.Menu class="ghost icon small" aria-label="More for {row.name}">
    view label() { <Icon name={icons.ellipsis}/> }
    <menus.MenuItem on.click={await step_down()}>"Step down as their manager"</menus.MenuItem>
  </menus.Menu>
}
