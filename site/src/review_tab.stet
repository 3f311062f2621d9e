// A year's signed reviews, and what its notes add up to as they stand today.
import icons { Icon }
import locale
import ../../share/assessment { Assessment }
import ../../src/notebooks { Cover, ListedReview, NotebookYear }
import ./comparison { Comparison }
import ./entry_figures { withdrawn_count }
import ./findings { Findings }
import ./mark_views { MarkChip }
import ./proposal_form { ProposalForm }

pub view ReviewTab(
  cover: Cover,
  pages: NotebookYear,
  assessed: Assessment,
  edit is_revising: Bool,
) {
  live wants_form = pages.reviews.is_empty() or not pages.draft.is_blank() or @is_revising

  for i, review in pages.reviews {
    <ReviewLink employee_id={cover.id} review={review} is_replaced={i > 0}/>
  }
  if assessed.count == 0 {
    <p class="empty">"A review is built from notes, and {assessed.year} has none that count."</p>
    if pages.draft.is_blank() { return }
  }
  if @wants_form and not cover.is_own {
    <ProposalForm cover={cover} pages={pages} assessed={assessed}/>
  } else {
    <div class="row">
      <h2>"As the notes stand today"</h2>
      if not cover.is_own {
        <button class="end" on.click={@is_revising = true}>"Review this year again"</button>
      }
    </div>
    <div class="card worksheet">
      <Comparison assessed={assessed}/>
      <Findings assessed={assessed} withdrawn_count={withdrawn_count(pages.entries)}/>
    </div>
  }
}

view ReviewLink(employee_id: Text, review: ListedReview, is_replaced: Bool) {
  <a class="card row review-link" href="/reviews/{employee_id}/{review.id}">
    <MarkChip mark={review.rating}/>
    <span>"Signed by "<bdi>{review.signer}</bdi>" on {locale.date(review.signed_on)}"</span>
    if is_replaced {
      <span class="badge">"Replaced"</span>
    } else if review.is_acknowledged {
      <span class="badge success">"Acknowledged"</span>
    } else {
      <span class="badge primary">"Not acknowledged yet"</span>
    }
    <Icon class="end" name={icons.chevron_right}/>
  </a>
}
