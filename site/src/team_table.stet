// The people whom the user manages, and how well each one's year is covered.
import fields
import icons { Icon }
import locale
import extra/data_table
import widgets/dialog
import widgets/menus
import ../../src/managing
import ../../src/notebooks { ListedReview }
import ../../src/team { Glance, Overview }
import ./address_view { Address }
import ./figure_views { QuarterStrip, score_or_dash }
import ./findings { FitBadge }
import ./mark_views { MarkChip }
import ./note_forms { NewNoteDialog }

// The table sorts a stage by its label.
pub data TeamRow { report: Glance, stage: Text }

pub TeamRow is fields.Fields

pub view TeamTable(overview: Overview) {
  var writing_about: Glance? = none
  live columns = [
    data_table.column("report.name", "Name", cell_class: "wrap"),
    data_table.column("quarters", "Quarters", has_data: false),
    data_table.column("report.assessed.result", "Result"),
    data_table.column("report.last_note", "Last note"),
    data_table.column("stage", "Review"),
    data_table.actions_column("Actions", 130),
  ]
  live table = data_table.table(
    overview.reports.map(report => TeamRow { report, stage: report.stage.label }),
    row => row.report.id,
    @columns,
    default_sort: "report.name",
  )

  <data_table.Table table={@table} label="Your team" class="team">
    view cell(row, field) {
      report = row.report

      match field {
        "report.name" => {
          <div>
            <a class="person" href="/notebooks/{report.id}/{overview.year}">{report.name}</a>
            <Address address={report.address}/>
          </div>
        }
        "quarters" => <QuarterStrip assessed={report.assessed}/>
        "report.assessed.result" => <strong>{score_or_dash(report.assessed.result)}</strong>
        "report.last_note" => "{report.last_note.map(day => locale.relative_date(day, overview.today)) else "–"}"
        "stage" => {
          <div class="review-cell">
            <a href="/notebooks/{report.id}/{overview.year}?tab=review">{row.stage}</a>
            <SignedRating review={report.review}/>
          </div>
        }
        else => {
          <div class="tools">
            <button
              class="ghost small"
              aria-label="Write a note about {report.name}"
              on.click={@writing_about = report}
            >
              <Icon name={icons.pen_line}/>"Note"
            </button>
            <ReportMenu report={report} manager_id={overview.own.id}/>
          </div>
        }
      }
    }
  </data_table.Table>
  if @table.page_count > 1 { <data_table.Footer table={@table}/> }

  // This is outside the row, so that it stays open if they move to another page or leave the team.
  if @writing_about is some(chosen) {
    report = overview.reports.first_where(it => it.id == chosen.id) else chosen
    <NewNoteDialog
      employee_id={report.id}
      name={report.name}
      address={report.address}
      year={overview.year}
      today={overview.today}
      on.close={@writing_about = none}
    />
  }
}

view SignedRating(review: ListedReview?) {
  signed = review else return

  <div class="signed-rating">
    <small class="muted">"Rated"</small>
    <MarkChip mark={signed.rating}/>
    if not (signed.is_partial and signed.fit is some(:supported)) {
      <FitBadge rating={signed.rating} result={signed.result} fit={signed.fit}/>
    }
    if signed.is_partial { <span class="badge warning">"Part of the year"</span> }
  </div>
}

view ReportMenu(report: Glance, manager_id: Text) {
  fn step_down() {
    question = "Step down as {report.name}'s manager?"
    detail = "You won't be able to read their notebook. Your notes stay in it, for them and their next manager."
    if await dialog.confirm(question, detail, accept: "Step down", is_destructive: true) {
      await Server.managing.end(report.id, manager_id)
    }
  }

  <menus.Menu class="ghost icon small" aria-label="More for {report.name}">
    view label() { <Icon name={icons.ellipsis}/> }
    <menus.MenuItem on.click={await step_down()}>"Step down as their manager"</menus.MenuItem>
  </menus.Menu>
}
