// The owner's list of accounts. For anyone else the query is refused, and they get the error page.
import avatar { Avatar }
import editing { Draft }
import icons { Icon }
import extra/data_table
import widgets/dialog
import widgets/menus
import ../../share/roles { Role }
import ../../src/account { UserName }
import ../../src/people { Person }
import ./layout { Field, Shell }

view PeopleScreen() at "/people" in Shell {
  live everyone = await Server.people.list()
  live columns = [
    data_table.column("name", "Name"),
    data_table.column("email", "Email"),
    data_table.column("role", "Role"),
    data_table.column("invited_by", "Invited by"),
    data_table.actions_column("Actions"),
  ]
  live table = data_table.table(@everyone, person => person.id, @columns, default_sort: "name")
  var is_inviting = false

  <title>"Team · Fair Turn"</title>
  <header>
    <hgroup>
      <h1>"Team"</h1>
      <p>"Observers watch, developers add and take tasks, and a product owner steers."</p>
    </hgroup>
    <button class="primary" on.click={@is_inviting = true}>"Invite someone"</button>
  </header>
  <div class="card">
    <data_table.DataTable table={@table} label="People">
      view cell(person, field) {
        match field {
          "name" => <span class="row"><Avatar name={person.name}/>{person.name}</span>
          "role" => <RoleCell person={person}/>
          "actions" => <PersonMenu person={person}/>
          else => "{@table.cell_text(person, field)}"
        }
      }
    </data_table.DataTable>
  </div>
  if @is_inviting { <InviteDialog on.close={@is_inviting = false}/> }
}

view RoleCell(person: Person) {
  <span class="row">
    <span class="role">{person.role.label}</span>
    if person.is_invited { <span class="badge">"Invited"</span> }
    if person.is_disabled { <span class="badge danger">"Disabled"</span> }
  </span>
}

view PersonMenu(person: Person) {
  var is_renaming = false

  fn set_role(role: Role) {
    question = "Change {person.name}'s role to {role.label.lower_ascii()}?"
    if await confirm_if_owner(person, question, accept: "Change it") {
      await Server.people.set_role(person.id, role)
    }
  }

  fn disable() {
    if await confirm_if_owner(person, "Disable {person.name}'s account?", accept: "Disable it") {
      await Server.people.set_disabled(person.id, true)
    }
  }

  <menus.Menu aria-label="Manage {person.email}" class="ghost icon">
    view label() { <Icon name={icons.ellipsis}/> }
    <menus.MenuItem on.click={@is_renaming = true}>"Rename"</menus.MenuItem>
    if person.may_change {
      for role in Role.all if role != person.role and not person.is_invited {
        <menus.MenuItem on.click={await set_role(role)}>
          "Make {role.label.lower_ascii()}"
        </menus.MenuItem>
      }
      if person.is_disabled {
        <menus.MenuItem on.click={await Server.people.set_disabled(person.id, false)}>
          "Enable account"
        </menus.MenuItem>
      } else {
        <menus.MenuItem on.click={await disable()}>"Disable account"</menus.MenuItem>
      }
    }
    if person.is_invited {
      <menus.MenuItem on.click={await Server.people.withdraw(person.id)}>
        "Withdraw invitation"
      </menus.MenuItem>
    }
  </menus.Menu>
  if @is_renaming {
    <RenameDialog id={person.id} name={person.name} on.close={@is_renaming = false}/>
  }
}

// Removing an owner ends their invitations, and undoing it doesn't bring those back.
fn confirm_if_owner(person: Person, question: Str, accept: Str) -> Bool {
  if person.role is not :owner { return true }
  detail = "Any invitations that they've sent will end. People who have already accepted will stay."
  await dialog.confirm(question, detail, accept: accept, is_destructive: true)
}

view RenameDialog(id: Text, name: UserName, on.close) {
  var draft = Draft<UserName>.of(name)

  <dialog.AlertDialog aria-label="Rename someone" on.close={on.close()}>
    <form
      edits={edit @draft}
      key={id}
      on.submit={
        await Server.people.rename(id, form)
        on.close()
      }
    >
      <Field label="New name" value={edit @draft} required autocomplete="off"/>
      <footer>
        <button type="button" on.click={on.close()}>"Cancel"</button>
        <button class="primary">"Save"</button>
      </footer>
    </form>
  </dialog.AlertDialog>
}

view InviteDialog(on.close) {
  <dialog.AlertDialog aria-label="Invitation" on.close={on.close()}>
    <form
      on.submit={
        await Server.people.invite(form)
        form.reset()
        on.close()
      }
    >
      <h2>"Invite someone to the board"</h2>
      <Field label="Their name" name="name" required autocomplete="off"/>
      <Field label="Their email" name="email" type="email" required autocomplete="off"/>
      <label>
        "Their role"
        <select name="role" value="developer">
          for role in Role.all { <option value={role}>{role.label}</option> }
        </select>
      </label>
      <p class="muted">"A product owner can demote or disable any other, including you."</p>
      <footer>
        <button type="button" on.click={on.close()}>"Cancel"</button>
        <button class="primary">"Send invitation"</button>
      </footer>
    </form>
  </dialog.AlertDialog>
}
