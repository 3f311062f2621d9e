// A signed review. It's drawn from the names and figures that it kept, and works nothing out.
import icons { Icon }
import locale
import ../../src/notebooks
import ../../src/reviews { SignedReview }
import ./address_view { Address }
import ./comparison { Comparison }
import ./findings { Findings }
import ./layout { Shell }
import ./note_card { NoteCard }
import ./note_list { NoteList }
import ./quality_table { QualityTable }
import ./year_chart { YearChart }

view SignedReviewScreen(employee_id: Text, id: Text) at "/reviews/{employee_id}/{id}" in Shell {
  live cover = await Server.notebooks.cover(employee_id)
  live review = await Server.reviews.signed(employee_id, id)
  live assessed = @review.figures.assessed

  <title>"{@review.employee}'s {@review.year} review"</title>
  <header>
    <hgroup>
      <h1><bdi>{@review.employee}</bdi>"'s {@review.year} review"</h1>
      <Address address={@review.employee_address}/>
      <p>"Signed by "<bdi>{@review.signer}</bdi>" on {locale.date(@review.signed_on, :long)}"</p>
      <Address address={@review.signer_address}/>
    </hgroup>
    <a class="button ghost screen-only" href="/notebooks/{employee_id}/{@review.year}?tab=review">
      "Open the notebook"
    </a>
    <button class="screen-only" on.click={Window.print()}>
      <Icon name={icons.printer}/>"Print"
    </button>
  </header>
  if @review.replaced_by is some(later_id) {
    <p class="alert warning">
      <span>
        "This has been replaced by "
        <a href="/reviews/{employee_id}/{later_id}">"a later review"</a> "."
      </span>
    </p>
  }
  <div class="worksheet">
    <div class="card stack">
      <Comparison assessed={@assessed} rating={@review.rating} rating_label="Signed rating"/>
      <Findings
        assessed={@assessed}
        withdrawn_count={@review.withdrawn.size}
        rating={@review.rating}
        fit={@review.figures.fit}
        reason={@review.reason}
      />
    </div>
    <div class="card stack">
      <h2><bdi>{@review.signer}</bdi>"'s summary"</h2>
      <p class="words summary">{@review.summary}</p>
      <Acknowledgment id={id} review={@review} is_own={@cover.is_own}/>
    </div>
  </div>
  <YearChart entries={@review.entries} assessed={@assessed} on.pick={Window.focus("note-{value}")}/>
  <section>
    <h2>"By quality"</h2>
    <QualityTable qualities={@review.figures.qualities}/>
  </section>
  <section>
    <hgroup>
      <h2>"The notes that it was based on"</h2>
      <p>"They're kept as they were at signing, whatever has changed in the notebook since."</p>
    </hgroup>
    <NoteList entries={@review.entries} employee_name={@review.employee} assessed={@assessed}/>
  </section>
  <WithdrawnNotes review={@review}/>
}

view WithdrawnNotes(review: SignedReview) {
  if review.withdrawn.is_empty() { return }

  hindsight_days = review.figures.assessed.hindsight_days

  <section class="withdrawn-notes">
    <hgroup>
      <h2>"Withdrawn notes"</h2>
      <p>"These aren't counted. They're kept as they were at signing too, with their responses."</p>
    </hgroup>
    <ul class="notes">
      for entry in review.withdrawn {
        <NoteCard entry={entry} employee_name={review.employee} hindsight_days={hindsight_days}/>
      }
    </ul>
  </section>
}

view Acknowledgment(id: Text, review: SignedReview, is_own: Bool) {
  <div class="stack acknowledgment">
    if review.acknowledgment is some(acknowledgment) {
      <strong>
        "Acknowledged by "<bdi>{review.employee}</bdi>" on {locale.date(acknowledgment.on, :long)}"
      </strong>
      if not acknowledgment.comment.is_blank() {
        <p class="words summary">{acknowledgment.comment}</p>
      }
    } else if is_own {
      <form on.submit={await Server.reviews.acknowledge(id, form)}>
        <div>
          <label>
            "Your comment, if you have one" <textarea name="comment" rows="3"></textarea>
          </label>
        </div>
        <p class="muted">
          "This says that you've read the review, and not that you agree. You can't change it afterward."
        </p>
        <button class="primary">"Acknowledge"</button>
      </form>
    } else {
      <p class="muted"><bdi>{review.employee}</bdi>" hasn't acknowledged this yet."</p>
    }
  </div>
}
