// Where a manager proposes a rating, and signs it.
import calls
import drafts
import editing { Draft }
import router
import widgets/dialog
import widgets/toasts
import ../../share/assessment { Assessment }
import ../../share/footing { final_reason, objection_to }
import ../../share/marks { Proposal, Reason, all_marks, mark_label }
import ../../src/notebooks { Cover, NotebookYear }
import ../../src/reviews
import ./comparison { Comparison }
import ./entry_figures { fit_to_entries, withdrawn_count }
import ./findings { Findings }
import ./mark_views { MarkChoice }

// Which of the form's two buttons sent it. Each is a field named `button` once it's pressed.
type Button = save | sign

fn pressed(button: Button) -> Button { button }

// The comparison follows the rating as it's chosen, before anything is saved.
pub view ProposalForm(cover: Cover, pages: NotebookYear, assessed: Assessment) {
  var draft = Draft.of(pages.draft)
  live proposed = @draft.rating.value() else none
  live fit = fit_to_entries(pages.entries, assessed.year, cover.today, try @proposed)
  live decision = calls.deciding_on(pages.fingerprint)
  live saved_draft = calls.deciding_on(pages.draft)

  // Returns the review's id, or none if the manager thinks better of it.
  fn sign(proposal: Proposal) -> Text? {
    rating = proposal.final_rating()
    _ = final_reason(@fit, proposal.reason)  // The server judges this again, on its own day.

    // A name can imitate an address or reverse the text after it, so it comes last, and apart.
    question =
      "Sign the {assessed.year} review of {cover.address} as {rating}, {mark_label(rating)}?"
    detail = "A signed review can't be changed or deleted. Your rating, any reason that it needs and your summary will be shown, beside these findings, to {cover.name}."
    if not await dialog.confirm(question, detail, accept: "Sign") { return none }
    await Server.reviews.sign(cover.id, assessed.year, @decision.seen, proposal)
  }

  <div class="worksheet">
    <div class="card stack">
      <Comparison assessed={assessed} rating={@proposed} rating_label="Proposed rating"/>
      <Findings
        assessed={assessed}
        withdrawn_count={withdrawn_count(pages.entries)}
        rating={@proposed}
        fit={@fit}
      />
    </div>
    <form
      class="card"
      edits={edit @draft}
      key={cover.id}
      on.submit={
        // allow(unchecked-edit): this only reads which button was pressed.
        match pressed(form) {
          :save => {
            await Server.reviews.save_draft(cover.id, assessed.year, form)
            toasts.show("Draft saved.", kind: :success)
          }
          :sign => {
            // allow(unchecked-edit): the fingerprint covers the saved draft that signing removes.
            id = (await sign(form)) else return
            form.reset()
            router.push("/reviews/{cover.id}/{id}")
          }
        }
      }
    >
      <fieldset class="mark-picker">
        <legend>"Your proposed rating"</legend>
        for mark in all_marks {
          <MarkChoice mark={mark}>
            <input type="radio" value={mark} checked={edit @draft.rating}/>
          </MarkChoice>
        }
      </fieldset>
      <ReasonField reason={edit @draft.reason} objection={objection_to(@fit)}/>
      <div>
        <label>
          "Summary"
          <textarea
            rows="8"
            placeholder="How did the whole year go?"
            value={edit @draft.summary}
          ></textarea>
        </label>
      </div>
      <drafts.Autosave name="review"/>
      <p class="muted">"{cover.name} can't see this until you sign it."</p>
      <footer>
        if not pages.draft.is_blank() {
          <button
            type="button"
            class="ghost"
            on.click={
              if not await confirm_discarding() { return }
              typed = typing_for_this_review()  // The call can take the form off the screen.
              await Server.reviews.discard_draft(cover.id, assessed.year, @saved_draft.seen)
              for kept in typed { drafts.discard(kept) }
              form.reset()
            }
          >
            "Discard draft"
          </button>
        }
        <button name="button" value="save">"Save draft"</button>
        <button name="button" value="sign" class="primary">"Sign the review"</button>
      </footer>
    </form>
  </div>
}

fn confirm_discarding() -> Bool {
  await dialog.confirm("Discard your draft?", accept: "Discard", is_destructive: true)
}

// Each tab keeps its own typing, and a reset only erases this tab's. `has_form` picks the typing
// whose form is on the screen now, which leaves out other people's reviews and other years. It
// leaves out notes too, since their forms are in dialogs, which are shut while a draft is
// discarded.
fn typing_for_this_review() -> List<drafts.Summary> { drafts.all.filter(it => it.has_form) }

// A reason that's been typed stays in sight, since the draft keeps it whatever the rating is.
view ReasonField(edit reason: Draft<Reason>, objection: Text?) {
  if objection is none and @reason.text().is_empty() { return }

  <div class="reason-field">
    <label>
      "Reason for this rating"
      <textarea rows="3" aria-describedby="reason-hint" value={edit @reason}></textarea>
    </label>
    <small id="reason-hint" class="muted">
      match objection {
        some(it) => "This rating {it}, so it needs a reason, which the review will show."
        none => "No reason is needed now, so this will be left out of the review."
      }
    </small>
  </div>
}
