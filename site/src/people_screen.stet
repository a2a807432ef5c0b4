// The admin's list of accounts. For anyone else the query is refused, and they get the error page.
import editing { Draft }
import icons { Icon }
import extra/data_table { DataTable }
import widgets/dialog { Dialog }
import widgets/menus { Menu, MenuItem }
import ../../src/people { Person }
import ../../src/roles { Role }
import ./layout { Field, Shell }

view PeopleScreen() at "/people" in Shell {
  live everyone = await Server.people.list()
  live columns = [
    data_table.column("name", "Name", cell_class: "name-cell"),
    data_table.column("email", "Email"),
    data_table.column("role", "Role", filter: true),
    data_table.actions_column("Change"),
  ]
  live table = data_table.table(@everyone, person => person.id, @columns)
  var is_inviting = false

  // The dialog outlasts its row, so that an admin who is too late is told why.
  var chosen: Person? = none

  <title>"People"</title>
  <header>
    <hgroup>
      <h1>"People"</h1>
      <p>"Everyone who joins is an observer until you make them a senator or a chair."</p>
    </hgroup>
    <button class="primary" on.click={@is_inviting = true}>
      <Icon name={icons.user_plus}/>"Invite someone"
    </button>
  </header>
  <DataTable table={@table} label="People">
    view cell(person, field) {
      match field {
        "role" => <RoleBadges person={person}/>
        "actions" => <PersonMenu person={person} on.correct={@chosen = person}/>
        else => "{@table.cell_text(person, field)}"
      }
    }
  </DataTable>
  if @is_inviting { <InviteDialog on.close={@is_inviting = false}/> }
  if @chosen is some(chosen) {
    <NameDialog
      person={@everyone.first_where(it => it.id == chosen.id) else chosen}
      on.close={@chosen = none}
    />
  }
}

view RoleBadges(person: Person) {
  <div class="row">
    <span
      class="badge"
      class.primary={person.role is :senator}
      class.warning={person.role is :chair | :admin}
    >
      {person.role.name}
    </span>
    if person.is_invited { <span class="badge">"invited"</span> }
    if person.is_disabled { <span class="badge danger">"disabled"</span> }
  </div>
}

view PersonMenu(person: Person, on.correct) {
  <Menu class="ghost icon" aria-label="Change {person.email}">
    view label() { <Icon name={icons.pencil}/> }
    <MenuItem on.click={on.correct()}>"Correct name"</MenuItem>
    if person.may_change { <AccountItems person={person}/> }
  </Menu>
}

view AccountItems(person: Person) {
  for role in Role.all.filter(it => it != person.role) key role {
    <MenuItem on.click={await Server.people.set_role(person.id, role)}>"Make {role.name}"</MenuItem>
  }
  <MenuItem on.click={await Server.people.set_disabled(person.id, not person.is_disabled)}>
    if person.is_disabled { "Enable" } else { "Disable" }
  </MenuItem>
  if person.is_invited {
    <MenuItem on.click={await Server.people.withdraw(person.id)}>"Withdraw invitation"</MenuItem>
  }
}

view NameDialog(person: Person, on.close) {
  var draft = Draft.of(person.name)

  <Dialog aria-label="Correct name" on.close={on.close()}>
    <form
      edits={edit @draft}
      key={person.id}
      on.submit={
        await Server.people.correct_name(person.id, form)
        on.close()
      }
    >
      <hgroup><h2>"Correct name"</h2><p>{person.email}</p></hgroup>
      <div>
        <label>"Name" <input value={edit @draft} autocomplete="off" autofocus/></label>
      </div>
      <p class="muted">
        "Adjourned debates, and minutes that are already written, keep the old name."
      </p>
      <footer>
        <button type="button" on.click={on.close()}>"Cancel"</button>
        <button class="primary">"Save"</button>
      </footer>
    </form>
  </Dialog>
}

view InviteDialog(on.close) {
  <Dialog aria-label="Invitation" on.close={on.close()}>
    <form
      on.submit={
        await Server.people.invite(form)
        on.close()
      }
    >
      <h2>"Invite someone"</h2>
      <Field label="Their name" name="name" required autocomplete="off"/>
      <Field label="Their email" name="email" type="email" required autocomplete="off"/>
      <label>
        "Their role"
        <select name="role" value="senator">
          for role in Role.all key role { <option value={role}>{role.name}</option> }
        </select>
      </label>
      <p class="muted">"An admin can demote or disable any other admin, including you."</p>
      <footer>
        <button type="button" on.click={on.close()}>"Cancel"</button>
        <button class="primary">"Invite"</button>
      </footer>
    </form>
  </Dialog>
}
