// One year of an employee's notebook, as they and their manager both see it.
import icons { Icon }
import time { Year }
import ../../src/notebooks { Cover }
import ./figures
import ./layout { Shell }
import ./note_forms { NewNoteDialog }
import ./note_list { SearchableNotes }
import ./year_chart { YearChart }

view NotebookScreen(id: Text, year: Year) at "/notebooks/{id}/{year}" in Shell {
  live cover = await Server.notebooks.cover(id)
  live pages = await Server.notebooks.one_year(id, year)
  live assessed = figures.assess(@pages.entries, year, @cover.today)

  <title>"{@cover.name}, {year}"</title>
  <NotebookHeader cover={@cover} year={year}/>
  <YearChart entries={@pages.entries} year={@assessed} on.pick={Window.focus("note-{value}")}/>
  <SearchableNotes cover={@cover} entries={@pages.entries} year={@assessed}/>
}

view NotebookHeader(cover: Cover, year: Year) {
  var is_writing = false

  <header>
    <hgroup>
      <h1>
        if cover.is_own { "Your notebook" } else { {cover.name} }
      </h1>
      <p class="readers"><Icon name={icons.lock}/>{readers(cover)}</p>
    </hgroup>
    <nav class="years" aria-label="Year">
      for other in cover.years.reversed() {
        <a href="/notebooks/{cover.id}/{other}" aria-current={if other == year { "page" }}>
          "{other}"
        </a>
      }
    </nav>
    if not cover.is_own {
      <button class="primary" on.click={@is_writing = true}>
        <Icon name={icons.pen_line}/>"Write a note"
      </button>
    }
  </header>
  if @is_writing {
    <NewNoteDialog
      employee_id={cover.id}
      name={cover.name}
      date={if year == cover.today.year { cover.today } else { none }}
      on.close={@is_writing = false}
    />
  }
}

fn readers(cover: Cover) -> Text {
  if not cover.is_own { return "Only you and {cover.name} can read this." }
  manager = cover.manager else return "You have no manager, so only you can read this."
  "Only you and {manager} can read this."
}
