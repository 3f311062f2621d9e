// The staff's list of accounts. For anyone else the query is refused, and they get the error page.
import fields
import icons { Icon }
import extra/data_table { DataTable }
import widgets/dialog
import widgets/menus
import ../../src/account
import ../../src/managing
import ../../src/people { Manager, Person }
import ../../src/roles { Role }
import ./layout { Field, Shell }

pub data PersonRow { person: Person, manager: Text, status: Text }

pub PersonRow is fields.Fields

fn row_for(person: Person) -> PersonRow {
  status = if person.is_disabled {
    "Disabled"
  } else if person.is_invited {
    "Invited"
  } else {
    "Active"
  }

  PersonRow { person, manager: person.manager?.name else "", status }
}

view PeopleScreen() at "/people" in Shell {
  live everyone = await Server.people.list()
  live is_admin = await Server.account.is_admin()
  live columns = [
    data_table.column("person.name", "Name", cell_class: "name-cell"),
    data_table.column("person.email", "Email"),
    data_table.column("manager", "Manager", cell_class: "name-cell"),
    data_table.column("person.role", "Role"),
    data_table.column("status", "Status", filter: true),
    data_table.actions_column("Actions"),
  ]
  live table = data_table.table(
    @everyone.map(it => row_for(it)),
    row => row.person.id,
    @columns,
    default_sort: "person.name",
  )

  <title>"People"</title>
  <hgroup>
    <h1>"People"</h1>
    <p>"You look after the accounts. That doesn't let you read anyone's notebook."</p>
  </hgroup>
  <DataTable table={@table} label="People">
    view cell(row, field) {
      match field {
        "actions" => <PersonMenu person={row.person} is_admin={@is_admin}/>
        else => "{@table.cell_text(row, field)}"
      }
    }
  </DataTable>
  <InvitationForm is_admin={@is_admin}/>
}

view InvitationForm(is_admin: Bool) {
  fn invite(name: account.UserName, email: Text, role: Role) {
    await Server.people.invite(name, email.trim(), role)
  }

  <form
    class="card short-form"
    on.submit={
      await invite(form)
      form.reset()
    }
  >
    <h2>"Invite someone"</h2>
    <Field label="Their name" name="name" required autocomplete="off"/>
    // With type="email", a browser would turn a lookalike domain into ASCII, which isn't refused.
    <Field
      label="Their email"
      name="email"
      inputmode="email"
      required
      autocomplete="off"
      autocapitalize="off"
      spellcheck="false"
      data-never-store=""
    />
    <label>
      "Their role"
      <select name="role">
        for role in Role.all.filter(it => is_admin or it is :member) key role {
          <option value={role}>{role.name}</option>
        }
      </select>
    </label>
    if is_admin {
      <p class="muted">"An admin can demote or disable any other admin, including you."</p>
    }
    <button class="primary">"Invite"</button>
  </form>
}

view PersonMenu(person: Person, is_admin: Bool) {
  live may_switch = person.is_disabled or person.may_disable
  live has_account_items = person.may_change and (is_admin or @may_switch)

  fn remove(manager: Manager) {
    question = "Remove {manager.name} as {person.name}'s manager?"
    detail = "They'll lose sight of the notebook, and {person.name} can accept a new manager."
    if await dialog.confirm(question, detail, accept: "Remove", is_destructive: true) {
      await Server.managing.end(person.id, manager.id)
    }
  }

  if not @has_account_items and person.manager?.may_remove != true { return }
  <menus.Menu class="ghost icon small" aria-label="Change {person.email}">
    view label() { <Icon name={icons.ellipsis}/> }
    if person.manager is some(manager) and manager.may_remove {
      <menus.MenuItem on.click={await remove(manager)}>"Remove their manager"</menus.MenuItem>
    }
    if person.may_change {
      for role in Role.all.filter(it => is_admin and it != person.role) key role {
        <menus.MenuItem on.click={await Server.people.set_role(person.id, role)}>
          "Make {role.name}"
        </menus.MenuItem>
      }
      if @may_switch {
        <menus.MenuItem
          on.click={await Server.people.set_disabled(person.id, not person.is_disabled)}
        >
          if person.is_disabled { "Enable" } else { "Disable" }
        </menus.MenuItem>
      }
      if person.is_invited {
        <menus.MenuItem on.click={await Server.people.withdraw(person.id)}>
          "Withdraw the invitation"
        </menus.MenuItem>
      }
    }
  </menus.Menu>
}
