// The dialogs in which a manager writes a note and edits one.
import drafts
import editing { Draft }
import time { Date }
import widgets/dialog
import widgets/toasts
import ../../share/entry { Entry }
import ../../share/marks { Observation, Quality, all_marks }
import ../../share/scores { quarter_of }
import ../../src/notes
import ./address_view { Address }
import ./layout { Field }
import ./mark_views { MarkChoice }

// The date starts as today, unless the manager is looking at another year.
pub view NewNoteDialog(
  employee_id: Text,
  name: Text,
  address: Text,
  year: Int,
  today: Date,
  on.close,
) {
  var draft =
    Draft<Observation>.blank().preset((edit new) => if year == today.year { new.date.set(today) })

  <dialog.AlertDialog class="note-dialog" aria-label="A note about {name}" on.close={on.close()}>
    <form
      edits={edit @draft}
      key={employee_id}
      on.submit={
        _ = await Server.notes.add(employee_id, form)
        if @draft.date.value() is some(day) {
          toasts.show("Added to Q{quarter_of(day)} {day.year}.", kind: :success)
        }
        form.reset()
        on.close()
      }
    >
      <hgroup><h2>"A note about {name}"</h2><Address address={address}/></hgroup>
      <NoteFields note={edit @draft}/>
      <drafts.Autosave name="note about {employee_id}"/>
      <p class="muted">"{name} can read this as soon as it's added."</p>
      <footer>
        <button
          type="button"
          on.click={
            form.reset()
            on.close()
          }
        >
          "Cancel"
        </button>
        <button class="primary">"Add note"</button>
      </footer>
    </form>
  </dialog.AlertDialog>
}

pub view EditNoteDialog(employee_id: Text, entry: Entry, on.close) {
  var draft = Draft.of(entry.evidence.observation)

  <dialog.AlertDialog class="note-dialog" aria-label="Edit this note" on.close={on.close()}>
    <form
      edits={edit @draft}
      key={entry.id}
      on.submit={
        await Server.notes.update(employee_id, entry.id, form)
        on.close()
      }
    >
      <h2>"Edit this note"</h2>
      <NoteFields note={edit @draft}/>
      <drafts.Autosave name="note {entry.id}"/>
      if entry.response is not none {
        <p class="muted">"The response will keep the wording that it answered."</p>
      }
      <footer>
        <button
          type="button"
          on.click={
            form.reset()
            on.close()
          }
        >
          "Cancel"
        </button>
        <button class="primary">"Save note"</button>
      </footer>
    </form>
  </dialog.AlertDialog>
}

view NoteFields(edit note: Draft<Observation>) {
  <div>
    <label>
      "What happened?"
      <textarea
        rows="4"
        placeholder="Say what you saw, and what came of it."
        value={edit @note.text}
        required
        autofocus
      ></textarea>
    </label>
  </div>
  <div class="field-pair">
    <Field label="When" type="date" value={edit @note.date} required/>
    <div>
      <label>
        "Quality"
        <select value={edit @note.quality} required>
          <option value="">"Choose one"</option>
          for quality in Quality.all { <option value={quality.name}>{quality.label}</option> }
        </select>
      </label>
    </div>
  </div>
  <fieldset class="mark-picker">
    <legend>"Mark"</legend>
    for mark in all_marks {
      <MarkChoice mark={mark}>
        <input type="radio" value={mark} checked={edit @note.mark}/>
      </MarkChoice>
    }
  </fieldset>
}
