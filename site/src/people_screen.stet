// The staff's list of accounts. For anyone else the query is refused, and they get the error page.
import icons { Icon }
import extra/data_table
import widgets/dialog
import widgets/menus
import widgets/toasts
import ../../share/direction { isolate }
import ../../src/account
import ../../src/people { Person }
import ../../src/roles { Role }
import ./layout { Field, Shell }

view PeopleScreen() at "/people" in Shell {
  live everyone = await Server.people.list()
  live me = await Server.account.me()
  live columns = [
    data_table.column("name", "Name"),
    data_table.column("email", "Email"),
    data_table.column("role", "Role", filter: true),
    data_table.actions_column("Actions"),
  ]
  live table = data_table.table(@everyone, person => person.id, @columns, default_sort: "name")
  var is_inviting = false

  <title>"People"</title>
  <main class="flow">
    <header>
      <hgroup>
        <h1>"People"</h1>
        <p>"Technicians and owners see which coat is on which hand. Clients don't."</p>
      </hgroup>
      <button class="primary" on.click={@is_inviting = true}>
        <Icon name={icons.mail}/>"Invite someone"
      </button>
    </header>
    <data_table.DataTable table={@table} label="People">
      view cell(person, field) {
        match field {
          "name" => <Name person={person}/>
          "actions" => <Actions person={person} is_owner={@me.is_owner}/>
          else => "{@table.cell_text(person, field)}"
        }
      }
    </data_table.DataTable>
  </main>
  if @is_inviting {
    <InviteDialog is_owner={@me.is_owner} on.close={@is_inviting = false}/>
  }
}

view Name(person: Person) {
  <span class="row">
    {isolate(person.name)}
    if person.is_invited { <span class="badge">"Invited"</span> }
    if person.is_disabled { <span class="badge danger">"Disabled"</span> }
  </span>
}

view Actions(person: Person, is_owner: Bool) {
  fn give(role: Role) {
    detail = "Technicians and owners can see every client's name and coats."
    if await dialog.confirm(
      "Change {isolate(person.name)}'s role to {role.name}?",
      detail: detail,
      accept: "Change role",
    ) {
      await Server.people.set_role(person.id, role)
    }
  }

  fn send_new_link() {
    await Server.people.send_new_link(person.id)
    toasts.show("A new link is on its way to {person.email}.", kind: :success)
  }

  if not person.may_change { return }
  <menus.Menu class="ghost icon" aria-label="Change {person.email}">
    view label() { <Icon name={icons.ellipsis}/> }
    for role in Role.all.filter(it => is_owner and it != person.role) key role {
      <menus.MenuItem on.click={await give(role)}>"Make {role.name}"</menus.MenuItem>
    }
    <menus.MenuItem on.click={await Server.people.set_disabled(person.id, not person.is_disabled)}>
      if person.is_disabled { "Enable" } else { "Disable" }
    </menus.MenuItem>
    if person.is_invited {
      <menus.MenuItem on.click={await send_new_link()}>"Send a new link"</menus.MenuItem>
      <menus.MenuItem on.click={await Server.people.withdraw(person.id)}>
        "Delete the invitation"
      </menus.MenuItem>
    }
  </menus.Menu>
}

view InviteDialog(is_owner: Bool, on.close) {
  <dialog.Dialog aria-label="Invite someone" on.close={on.close()}>
    <form
      on.submit={
        await Server.people.invite(form)
        toasts.show("The invitation is on its way.", kind: :success)
        on.close()
      }
    >
      <h2>"Invite someone"</h2>
      <Field label="Their name" name="name" dir="auto" required autocomplete="off"/>
      <Field label="Their email" name="email" type="email" required autocomplete="off"/>
      <label>
        "Their role"
        <select name="role">
          for role in Role.all.filter(it => is_owner or it is :client) key role {
            <option value={role}>{role.name}</option>
          }
        </select>
      </label>
      if is_owner {
        <p class="muted">"An owner can demote or disable any other owner, including you."</p>
      }
      <footer>
        <button class="primary">"Invite"</button>
        <button type="button" on.click={on.close()}>"Cancel"</button>
      </footer>
    </form>
  </dialog.Dialog>
}
