// A user's own account.
import editing { Draft }
import ../../src/account { UserName }
import ./layout { Field, Shell }

view AccountScreen() at "/account" in Shell {
  live name = await Server.account.my_name()
  var is_changed = false

  <title>"Your account"</title>
  <h1>"Your account"</h1>
  <NameForm name={@name}/>
  <form
    class="card short-form"
    on.submit={
      @is_changed = false
      await Server.account.change_password(form)
      form.reset()
      @is_changed = true
    }
  >
    <Field
      label="Current password"
      name="old_password"
      type="password"
      required
      autocomplete="current-password"
    />
    <Field
      label="New password"
      name="new_password"
      type="password"
      required
      autocomplete="new-password"
    />
    <button class="primary">"Change password"</button>
    <p role="status">
      if @is_changed { "Your password has been changed." }
    </p>
  </form>
}

view NameForm(name: UserName) {
  var draft = Draft.of(name)
  var is_saved = false

  <form
    class="card short-form"
    edits={edit @draft}
    key="name"
    on.input={@is_saved = false}
    on.submit={
      @is_saved = false
      await Server.account.change_name(form)
      @is_saved = true
    }
  >
    <Field label="Your name" value={edit @draft} autocomplete="name"/>
    <p class="muted">"Reviews that are already signed keep the name that you had then."</p>
    <button class="primary">"Save name"</button>
    <p role="status">
      if @is_saved { "Your name has been saved." }
    </p>
  </form>
}
