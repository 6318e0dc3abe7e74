// The managers' list of accounts. For anyone else the query is refused, and they get the error
// page.
import icons { Icon }
import extra/data_table
import widgets/dialog
import widgets/menus
import widgets/toasts
import ../../src/account
import ../../src/people { Person }
import ../../src/roles { Role }
import ./layout { Field, Shell }

view PeopleScreen() at "/people" in Shell {
  live everyone = await Server.people.list()
  live me = await Server.account.profile()
  live columns = [
    data_table.column("name", "Name"),
    data_table.column("email", "Email"),
    data_table.column("role", "Role"),
    data_table.column("standing", "Account", has_data: false),
    data_table.actions_column("Change"),
  ]
  live table = data_table.table(@everyone, person => person.id, @columns, default_sort: "name")
  var is_inviting = false

  <title>"People"</title>
  <header>
    <hgroup>
      <h1>"People"</h1>
      <p>"Managers can read everything. Freelancers see only the jobs that they're given."</p>
    </hgroup>
    <button class="primary" on.click={@is_inviting = true}>
      <Icon name={icons.plus}/>"Invite someone"
    </button>
  </header>
  <data_table.Search table={@table}/>
  <data_table.Table table={@table} label="People">
    view cell(person, field) {
      match field {
        "role" => "{role_label(person.role)}"
        "standing" => <AccountBadge person={person}/>
        "actions" => <PersonMenu person={person} is_admin={@me.is_admin}/>
        else => "{@table.cell_text(person, field)}"
      }
    }
  </data_table.Table>
  <data_table.Footer table={@table}/>
  if @is_inviting {
    <InviteDialog is_admin={@me.is_admin} on.close={@is_inviting = false}/>
  }
}

table role_label(role: Role) -> Str {
  :freelancer => "Freelancer"
  :manager    => "Manager"
  :admin      => "Admin"
}

view AccountBadge(person: Person) {
  if person.is_disabled {
    <span class="badge">"Disabled"</span>
  } else if person.is_invited {
    <span class="badge warning">"Invited"</span>
  } else {
    <span class="badge success">"Active"</span>
  }
}

view PersonMenu(person: Person, is_admin: Bool) {
  action make(role: Role) {
    skip if running

    detail =
      "They'll be able to read the whole memory, and will lose any jobs that they have in hand."
    question = "Give {person.name} the role of {role.name}?"
    if person.role is :freelancer
        and not await dialog.confirm(question, detail, accept: "Give it") {
      return
    }

    await Server.people.set_role(person.id, role)
  }

  action disable() {
    skip if running

    detail = "They'll be signed out, and will lose any jobs that they have in hand."
    if await dialog.confirm(
      "Disable {person.name}?",
      detail,
      accept: "Disable them",
      is_destructive: true,
    ) {
      await Server.people.set_disabled(person.id, true)
    }
  }

  if person.may_change {
    <menus.Menu class="ghost icon small" aria-label="Change {person.email}">
      view label() { <Icon name={icons.ellipsis}/> }
      for role in Role.all.filter(it => is_admin and it != person.role) key role {
        <menus.MenuItem on.click={make(role)}>"Make {role.name}"</menus.MenuItem>
      }
      if person.is_invited {
        <menus.MenuItem on.click={await Server.people.withdraw(person.id)}>
          "Withdraw invitation"
        </menus.MenuItem>
      }
      if person.is_disabled {
        <menus.MenuItem on.click={await Server.people.set_disabled(person.id, false)}>
          "Enable"
        </menus.MenuItem>
      } else {
        <menus.MenuItem on.click={disable()}>"Disable"</menus.MenuItem>
      }
    </menus.Menu>
  }
}

view InviteDialog(is_admin: Bool, on.close) {
  <dialog.Dialog aria-label="New invitation" on.close={on.close()}>
    <form
      on.submit={
        await Server.people.invite(form)
        toasts.show("They'll get a link by email, to choose a password.", kind: :success)
        await on.close()
      }
    >
      <h2>"New invitation"</h2>
      <Field label="Their name" name="name" required autofocus autocomplete="off"/>
      <Field label="Their email" name="email" type="email" required autocomplete="off"/>
      <label>
        "Their role"
        <select name="role">
          for role in Role.all.filter(it => is_admin or it is :freelancer) key role {
            <option value={role}>{role_label(role)}</option>
          }
        </select>
      </label>
      if is_admin {
        <p class="muted">"An admin can demote or disable any other admin, including you."</p>
      }
      <footer>
        <button type="button" on.click={on.close()}>"Cancel"</button>
        <button class="primary">"Invite"</button>
      </footer>
    </form>
  </dialog.Dialog>
}
