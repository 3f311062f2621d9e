// Add each new form that takes someone's words to this table.
import test_tabs { BrowserTab, css }
import server/scenarios { wait }
import ../helpers { mia_and_eli, responding, signed_review_path, signing }
import ../main { play }

with scenarios, test_tabs

table Form        | opener: Str                     | field: Str {
  new_note        | "Write a note"                  | "What happened?"
  edited_note     | "Edit the note of May 1"        | "What happened?"
  new_response    | "Respond to the note of Apr 1"  | "Your response"
  edited_response | "Edit your response to May 1"   | "Your response"
  summary         | "Review this year again"        | "Summary"
  reason          | "Review this year again"        | "Reason for this rating"
  comment         | "Your comment, if you have one" | "Your comment, if you have one"
}

const words = "Half a thought"

fn begin_typing(form: Form) -> BrowserTab {
  (mia, eli) = mia_and_eli()
  _ = (mia.note(eli, "2026-04-01"), mia.note(eli, "2026-05-01"))
  eli.send(responding(eli, "No"))
  review_id = mia.send(signing(mia, eli))

  tab = match form {
    :new_note | :edited_note => mia.open_notebook(eli)
    :new_response | :edited_response => eli.open_notebook(eli)
    :summary | :reason => mia.open_review_tab(eli)
    :comment => eli.open_tab(signed_review_path(eli, review_id))
  }

  tab.click(form.opener)
  if form is :reason { tab.click("5 Outstanding") }
  tab.type(form.field, words)
  wait(3s)
  tab
}

// Words that can't go back in their field are quoted on the screen.
fn has_words(tab: BrowserTab, form: Form) -> Bool {
  if tab.count(css("textarea")) == 0 { tab.click(form.opener) }
  tab.value(form.field) == words or tab.screen().contains(words)
}

test "what's typed in any form outlasts Escape and a reload" {
  set_time_limit(2m)
  play(() => {
    form = each(Form.all)
    tab = begin_typing(form)
    if each(true, false) { tab.press("escape") } else { tab.reload() }
    expect has_words(tab, form)
  })
}

test "Cancel discards it" {
  set_time_limit(2m)
  play(() => {
    form = each<Form>(:new_note, :edited_note, :new_response, :edited_response)
    tab = begin_typing(form)
    tab.click("Cancel")
    expect not has_words(tab, form)
  })
}
