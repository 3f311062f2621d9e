// One note, and the buttons with which its author changes it.
import calls
import locale
import time { Date }
import widgets/dialog
import ../../share/entry { Entry }
import ../../share/first_week { is_in_first_week }
import ../../share/marks { mark_label }
import ../../src/notes
import ./mark_views { MarkChip }
import ./note_forms { EditNoteDialog }
import ./response_views { ResponseArea }

// `children` ends its first line. A notebook puts the note's buttons there.
pub view NoteCard(
  entry: Entry,
  employee_name: Text,
  hindsight_days: Size,
  children: view() = view() {},
) {
  live note = entry.evidence.observation

  <li class="note" class.withdrawn={entry.is_withdrawn} id="note-{entry.id}" tabindex="-1">
    <div class="note-head">
      <MarkChip mark={@note.mark}/>
      <span class="badge">{@note.quality.label}</span>
      <span class="muted byline">
        "{locale.date(@note.date, :month_and_day)} · "<bdi>{entry.author}</bdi>
        if entry.is_edited { " · edited" }
        if entry.edited_on is some(day) { " on {locale.date(day, :long)}" }
      </span>
      if entry.is_withdrawn {
        <span class="badge">"Withdrawn, and not counted"</span>
      } else if entry.evidence.is_hindsight(hindsight_days) {
        <span class="badge warning">"Marked {entry.evidence.delay()} days later"</span>
      }
      children()
    </div>
    <p class="words">{@note.text}</p>
    if entry.original is some(was) {
      <p class="original">
        "Originally a {was.mark} ({mark_label(was.mark)}), dated {locale.date(was.date, :month_and_day)}"
      </p>
    }
    <ResponseArea entry={entry} name={employee_name} may_respond={entry.may_respond}/>
  </li>
}

pub view NoteButtons(employee_id: Text, entry: Entry, today: Date) {
  live decision = calls.deciding_on(entry.without_name())
  live day = locale.date(entry.evidence.observation.date, :month_and_day)
  var is_editing = false

  fn delete() {
    detail = "It will stop counting. A review that's already signed keeps its copy."
    if await dialog.confirm("Delete this note?", detail, accept: "Delete", is_destructive: true) {
      await Server.notes.delete(employee_id, @decision.seen)
    }
  }

  fn withdraw() {
    detail =
      "It will stop counting, but stay readable here and in any later review. You can't undo this."
    if await dialog.confirm(
      "Withdraw this note?",
      detail,
      accept: "Withdraw",
      is_destructive: true,
    ) {
      await Server.notes.withdraw(employee_id, @decision.seen)
    }
  }

  <div class="tools">
    if not entry.is_withdrawn {
      <button
        class="ghost small"
        aria-label="Edit the note of {@day}"
        on.click={@is_editing = true}
      >
        "Edit"
      </button>
    }
    if entry.response is none and is_in_first_week(entry.written_on, today) {
      <button class="ghost small" aria-label="Delete the note of {@day}" on.click={await delete()}>
        "Delete"
      </button>
    } else if not entry.is_withdrawn {
      <button
        class="ghost small"
        aria-label="Withdraw the note of {@day}"
        on.click={await withdraw()}
      >
        "Withdraw"
      </button>
    }
  </div>
  if @is_editing {
    <EditNoteDialog employee_id={employee_id} entry={entry} on.close={@is_editing = false}/>
  }
}
