// What a year's notes add up to as they stand today.
import ../../share/assessment { Assessment }
import ../../src/notebooks { Cover, NotebookYear }
import ./comparison { Comparison }
import ./findings { Findings }
import ./proposal_form { ProposalForm }

pub view ReviewTab(cover: Cover, pages: NotebookYear, year: Assessment) {
  if year.count == 0 {
    <p class="empty">"A review is built from notes, and {year.year} has none that count."</p>
  } else if cover.is_own {
    <div class="card worksheet">
      <Comparison year={year} rating={none} rating_label="Signed rating"/>
      <Findings year={year} rating={none}/>
    </div>
  } else {
    <ProposalForm cover={cover} pages={pages} year={year}/>
  }
}
