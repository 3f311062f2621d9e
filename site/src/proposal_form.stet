// Where a manager proposes a rating.
import drafts
import editing { Draft }
import widgets/toasts
import ../../share/assessment { Assessment }
import ../../share/marks { all_marks }
import ../../src/notebooks { Cover, NotebookYear }
import ../../src/reviews
import ./comparison { Comparison }
import ./findings { Findings }
import ./mark_views { MarkChoice }

// The comparison follows the rating as it's chosen, before anything is saved.
pub view ProposalForm(cover: Cover, pages: NotebookYear, year: Assessment) {
  var draft = Draft.of(pages.draft)

  <div class="worksheet">
    <div class="card stack">
      <Comparison
        year={year}
        rating={@draft.rating.value() else none}
        rating_label="Proposed rating"
      />
      <Findings year={year} rating={@draft.rating.value() else none}/>
    </div>
    <form
      class="card"
      edits={edit @draft}
      key={year.year}
      on.submit={
        await Server.reviews.save_draft(cover.id, year.year, form)
        toasts.show("Draft saved.", kind: :success)
      }
    >
      <fieldset class="mark-picker">
        <legend>"Your proposed rating"</legend>
        for mark in all_marks {
          <MarkChoice mark={mark}>
            <input type="radio" value={mark} checked={edit @draft.rating}/>
          </MarkChoice>
        }
      </fieldset>
      <div>
        <label>
          "Summary"
          <textarea
            rows="8"
            placeholder="How did the whole year go? If your rating differs from its result, say why."
            value={edit @draft.summary}
          ></textarea>
        </label>
      </div>
      <drafts.Autosave name="review"/>
      <p class="muted">"{cover.name} can't see this until you sign it."</p>
      <footer><button>"Save draft"</button></footer>
    </form>
  </div>
}
