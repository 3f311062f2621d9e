// An employee's response to a note.
import calls
import editing { Draft }
import icons { Icon }
import locale
import widgets/dialog
import ../../share/entry { Entry, ShownResponse }
import ../../share/marks { Observation, mark_label }
import ../../src/responses

pub view ResponseArea(entry: Entry, name: Text, may_respond: Bool) {
  live day = locale.date(entry.evidence.observation.date, :month_and_day)
  var is_writing = false

  if entry.response is some(response) {
    <div class="response">
      <div class="note-head">
        <strong class="byline"><bdi>{name}</bdi>" responded"</strong>
        <span class="muted byline">{locale.moment_date(response.saved_at)}</span>
        if may_respond and not @is_writing {
          <div class="tools">
            <button
              class="ghost small"
              aria-label="Edit your response to {@day}"
              on.click={@is_writing = true}
            >
              "Edit"
            </button>
            <DeleteButton
              note_id={entry.id}
              response={response}
              aria-label="Delete your response to {@day}"
            />
          </div>
        }
      </div>
      if @is_writing {
        <ResponseEditor entry={entry} response={response} on.close={@is_writing = false}/>
      } else {
        <p class="words">{response.text}</p>
      }
      <EarlierWordings response={response} current={entry.evidence.observation}/>
    </div>
  } else if may_respond {
    <NewResponse entry={entry} day={@day}/>
  }
}

view EarlierWordings(response: ShownResponse, current: Observation) {
  last_answered = response.answered_again else response.answered

  if last_answered != current {
    <p class="earlier words muted">
      "The note has been edited since. It was {quote(last_answered)}"
    </p>
  }
  if response.answered_again is not none {
    <p class="earlier words muted">
      "An earlier version of this response answered {quote(response.answered)}"
    </p>
  }
}

fn quote(note: Observation) -> Text {
  "{note.mark} ({mark_label(note.mark)}) for {note.quality.label} on {locale.date(note.date)}: “{note.text}”"
}

view NewResponse(entry: Entry, day: Text) {
  live decision = calls.deciding_on(entry.evidence.observation)
  var is_open = false

  if @is_open {
    <form class="response" on.submit={await Server.responses.add(entry.id, @decision.seen, form)}>
      <div><label>"Your response" <textarea name="text" required autofocus></textarea></label></div>
      <footer>
        <button type="button" on.click={@is_open = false}>"Cancel"</button>
        <button class="primary">"Attach response"</button>
      </footer>
    </form>
  } else {
    <button
      class="link respond"
      aria-label="Respond to the note of {day}"
      on.click={@is_open = true}
    >
      <Icon name={icons.reply}/>"Respond"
    </button>
  }
}

view ResponseEditor(entry: Entry, response: ShownResponse, on.close) {
  live decision = calls.deciding_on(entry.evidence.observation)
  var draft = Draft.of(response.text)

  <form
    edits={edit @draft}
    key={entry.id}
    on.submit={
      await Server.responses.update(entry.id, @decision.seen, form)
      on.close()
    }
  >
    <div>
      <textarea aria-label="Your response" value={edit @draft} required autofocus></textarea>
    </div>
    <footer>
      <button type="button" on.click={on.close()}>"Cancel"</button>
      <button class="primary">"Save response"</button>
    </footer>
  </form>
}

view DeleteButton(note_id: Text, response: ShownResponse, ...button) {
  live decision = calls.deciding_on(response.text)

  fn delete() {
    detail = "A review that's already signed keeps its copy."
    if await dialog.confirm(
      "Delete your response?",
      detail,
      accept: "Delete",
      is_destructive: true,
    ) {
      await Server.responses.delete(note_id, @decision.seen)
    }
  }

  <button class="ghost small" on.click={await delete()} ...>"Delete"</button>
}
