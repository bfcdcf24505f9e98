// The coordinators' list of accounts.
import icons { Icon }
import extra/data_table { DataTable }
import widgets/menus
import widgets/toasts
import ../../src/access { NamedLibrary }
import ../../src/libraries
import ../../src/people { Person }
import ../../src/roles { Role }
import ./layout { DialogButtons, Field, FormDialog }
import ./shell { Shell }

view PeopleScreen() at "/people" in Shell {
  live everyone = await Server.people.list()
  live choices = await Server.libraries.names()
  live columns = [
    data_table.column("name", "Name", also_shows: ["email"]),
    data_table.column("library", "Library", filter: true),
    data_table.column("role", "Role"),
    data_table.actions_column("Actions"),
  ]
  live table = data_table.table(@everyone, person => person.id, @columns, default_sort: "name")
  var is_inviting = false

  <title>"People"</title>
  <header>
    <hgroup>
      <h1>"People"</h1>
      <p>"Each person answers for the library that you place them at, and for no other."</p>
    </hgroup>
    <button class="primary" on.click={@is_inviting = true}>"Invite someone"</button>
  </header>
  <DataTable table={@table} label="People">
    view cell(person, field) {
      match field {
        "name" => <div class="two-lines"><b>{person.name}</b><small>{person.email}</small></div>
        "library" => <LibraryCell person={person}/>
        "role" => <RoleCell person={person}/>
        else => <PersonMenu person={person} choices={@choices}/>
      }
    }
  </DataTable>
  if @is_inviting {
    <InviteDialog choices={@choices} on.close={@is_inviting = false}/>
  }
}

table role_label(role: Role) -> Str {
  :librarian   => "Librarian"
  :coordinator => "Coordinator"
}

pub fn is_waiting(person: Person) -> Bool {
  person.library is none and person.role is :librarian and not person.is_disabled
}

view LibraryCell(person: Person) {
  if person.library is some(name) {
    {name}
  } else if is_waiting(person) {
    <span class="badge warning">"Waiting to be placed"</span>
  } else {
    <span class="muted">"None"</span>
  }
}

view RoleCell(person: Person) {
  "{role_label(person.role)} "
  if person.is_invited { <span class="badge">"Invited"</span> }
  if person.is_disabled { <span class="badge danger">"Disabled"</span> }
}

view PersonMenu(person: Person, choices: [NamedLibrary]) {
  <menus.Menu class="ghost icon" aria-label="Change {person.email}">
    view label() { <Icon name={icons.ellipsis}/> }
    <menus.Submenu>
      view label() { "Place at" }
      for library in choices {
        <menus.RadioItem
          checked={person.library == library.name}
          on.click={await Server.people.place(person.id, library.id)}
        >
          {library.name}
        </menus.RadioItem>
      }
      <menus.RadioItem
        checked={person.library is none}
        on.click={await Server.people.place(person.id, none)}
      >
        "No library"
      </menus.RadioItem>
    </menus.Submenu>
    if not person.is_me {
      for role in Role.all.filter(it => it != person.role) key role {
        <menus.MenuItem on.click={await Server.people.set_role(person.id, role)}>
          "Make {role.name}"
        </menus.MenuItem>
      }
      <menus.MenuItem
        on.click={await Server.people.set_disabled(person.id, not person.is_disabled)}
      >
        if person.is_disabled { "Enable" } else { "Disable" }
      </menus.MenuItem>
    }
    if person.is_invited {
      <menus.MenuItem on.click={await Server.people.withdraw(person.id)}>
        "Withdraw invitation"
      </menus.MenuItem>
    }
  </menus.Menu>
}

view InviteDialog(choices: [NamedLibrary], on.close) {
  <FormDialog heading="Invite someone" on.close={on.close()}>
    <form
      on.submit={
        await Server.people.invite(form)
        toasts.show("The invitation is on its way.", kind: :success)
        on.close()
      }
    >
      <Field label="Their name" name="name" required autocomplete="off"/>
      <Field label="Their email" name="email" type="email" required autocomplete="off"/>
      <label>
        "Their library"
        <select name="library_id">
          <option value="">"No library"</option>
          for library in choices { <option value={library.id}>{library.name}</option> }
        </select>
      </label>
      <label>
        "Their role"
        <select name="role">
          for role in Role.all key role { <option value={role}>{role_label(role)}</option> }
        </select>
      </label>
      <p class="muted">"A coordinator can demote or disable any other, including you."</p>
      <DialogButtons accept="Invite" on.cancel={on.close()}/>
    </form>
  </FormDialog>
}
