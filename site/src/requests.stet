// Asking to be someone's manager, and answering someone who has asked.
import widgets/dialog
import ../../src/managing { Asker }
import ./layout { Field }

pub view ReceivedRequest(asker: Asker, manager: Text?) {
  <div class="card row request">
    <hgroup>
      // A name can imitate an address or reverse the text after it, so it ends a line of its own.
      <h2>"{asker.email} asks to be your manager"</h2>
      <p>"Go by that address, since names aren't checked. They call themselves {asker.name}"</p>
      if manager is some(name) {
        <p>"You can accept once {name} has stepped down."</p>
      } else {
        <p>
          "They'll be able to read your whole notebook, write notes and sign your reviews. You can't remove them yourself."
        </p>
      }
    </hgroup>
    <button aria-label="Decline {asker.email}" on.click={await Server.managing.decline(asker.id)}>
      "Decline"
    </button>
    if manager is none {
      <button
        class="primary"
        aria-label="Accept {asker.email}"
        on.click={await Server.managing.accept(asker.id)}
      >
        "Accept"
      </button>
    }
  </div>
}

pub view SentRequests(addresses: List<Text>) {
  if addresses.is_empty() { return }
  <ul class="list">
    for address in addresses {
      <li>
        <div>
          {address}<small>"Waiting for them to sign in and accept"</small>
        </div>
        <button
          class="ghost small"
          aria-label="Cancel the request to {address}"
          on.click={await Server.managing.cancel(address)}
        >
          "Cancel"
        </button>
      </li>
    }
  </ul>
}

pub view AskButton() {
  var is_open = false

  <button on.click={@is_open = true}>"Add someone"</button>
  if @is_open {
    <dialog.Dialog aria-label="Add someone to your team" on.close={@is_open = false}>
      <form
        on.submit={
          await Server.managing.ask(form)
          @is_open = false
        }
      >
        <h2>"Add someone to your team"</h2>
        <Field
          label="Their email"
          name="address"
          type="email"
          required
          autofocus
          autocomplete="off"
        />
        <p class="muted">
          "You can write notes once they've accepted. No mail is sent, so ask them to sign in here. Anyone without an account needs an invitation from staff first."
        </p>
        <footer>
          <button type="button" on.click={@is_open = false}>"Cancel"</button>
          <button class="primary">"Send request"</button>
        </footer>
      </form>
    </dialog.Dialog>
  }
}
