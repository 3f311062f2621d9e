// One year of an employee's notebook, as they and their manager both see it.
import icons { Icon }
import time { Year }
import widgets/tabs
import ../../src/notebooks { Cover }
import ./address_view { Address }
import ./entry_figures { assess_entries, qualities_in }
import ./layout { Shell }
import ./note_forms { NewNoteDialog }
import ./note_list { NoteFilter, SearchableNotes }
import ./quality_table { QualityTable }
import ./review_tab { ReviewTab }
import ./year_chart { YearChart }

table Tab | label: Str {
  notes   | "Notes"
  review  | "Review"
}

view NotebookScreen(
  id: Text,
  year: Year,
  edit tab: Tab = :notes,
) at "/notebooks/{id}/{year}" in Shell {
  live cover = await Server.notebooks.cover(id)
  live pages = await Server.notebooks.one_year(id, year)
  live assessed = assess_entries(@pages.entries, year, @cover.today)
  var filter = NoteFilter {}
  var is_revising = false

  fn show_note(note_id: Str) {
    @tab = :notes
    @filter = NoteFilter {}
    Window.focus("note-{note_id}")
  }

  <title>"{@cover.name}, {year}"</title>
  <NotebookHeader cover={@cover} year={year}/>
  <tabs.Tabs
    id="notebook"
    aria-label="Notebook"
    items={Tab.all}
    selected={@tab}
    on.select={@tab = value}
  >
    view label(item) { {item.label} }
  </tabs.Tabs>
  <tabs.Panel id="notebook" class="stack">
    if @tab is :review {
      <ReviewTab
        cover={@cover}
        pages={@pages}
        assessed={@assessed}
        is_revising={edit @is_revising}
      />
    }
    <YearChart entries={@pages.entries} assessed={@assessed} on.pick={show_note(value)}/>
    match @tab {
      :notes => <SearchableNotes
        cover={@cover}
        filter={edit @filter}
        entries={@pages.entries}
        assessed={@assessed}
      />
      :review => <QualityTable qualities={qualities_in(@pages.entries)}/>
    }
  </tabs.Panel>
}

view NotebookHeader(cover: Cover, year: Year) {
  var is_writing = false

  <header>
    <hgroup>
      <h1>
        if cover.is_own { "Your notebook" } else { {cover.name} }
      </h1>
      if not cover.is_own { <Address address={cover.address}/> }
      <p class="readers"><Icon name={icons.lock}/>{readers(cover)}</p>
    </hgroup>
    <nav class="years" aria-label="Year">
      for other in cover.years.reversed() {
        <a href="/notebooks/{cover.id}/{other}" aria-current={if other == year { "page" }}>
          "{other}"
        </a>
      }
    </nav>
    if not cover.is_own {
      <button class="primary" on.click={@is_writing = true}>
        <Icon name={icons.pen_line}/>"Write a note"
      </button>
    }
  </header>
  if @is_writing {
    <NewNoteDialog
      employee_id={cover.id}
      name={cover.name}
      address={cover.address}
      year={year}
      today={cover.today}
      on.close={@is_writing = false}
    />
  }
}

fn readers(cover: Cover) -> Text {
  if not cover.is_own { return "Only you and {cover.name} can read this." }
  manager = cover.manager else return "You have no manager, so only you can read this."
  "Only you and {manager} can read this."
}
