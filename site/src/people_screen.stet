// The directors' list of accounts, with how each person's follow-up is going.
import fields
import icons { Icon }
import extra/data_table
import widgets/dialog
import widgets/menus
import widgets/toasts
import ../../src/people { Person }
import ../../src/roles { Role }
import ../../src/workload { Workload }
import ./layout { Field, FormButtons, StaffLayout }

data TeamRow { person: Person, workload: Workload }

TeamRow is fields.Fields

view PeopleScreen() at "/people" in StaffLayout {
  live everyone = await Server.people.list()
  live workloads = await Server.workload.by_tutor()
  live rows = @everyone.map(person => TeamRow {
    person,
    workload: @workloads.get(person.id) else Workload {},
  })

  var is_inviting = false

  <title>"Team"</title>
  <header>
    <hgroup>
      <h1>"Team"</h1><p>"Tutors see only their own students. Directors see everyone."</p>
    </hgroup>
    <button class="primary" on.click={@is_inviting = true}>
      <Icon name={icons.user_plus}/>
      "Invite someone"
    </button>
  </header>

  stranded = (@workloads.get("")?.open else 0)
    + @rows
      .filter(row => row.person.is_disabled or row.person.is_invited)
      .sum(row => row.workload.open)

  if stranded > 0 {
    <p class="alert warning">
      "{stranded.with_noun("student", "students")} still to chase, with no tutor who can sign in. Choose one on their class's screen."
    </p>
  }
  <TeamTable rows={@rows}/>
  if @is_inviting { <InviteDialog on.close={@is_inviting = false}/> }
}

view TeamTable(rows: List<TeamRow>) {
  live columns = [
    data_table.column("person.name", "Name"),
    data_table.column("person.role", "Role", cell_class: "card-top"),
    data_table.column("workload.students", "Students"),
    data_table.column("workload.known", "Results known"),
    data_table.column("workload.open", "To chase"),
    data_table.column("workload.due", "Due now"),
    data_table.actions_column("Change"),
  ]
  live table = data_table.table(rows, row => row.person.id, @columns, is_paged: false)

  <data_table.Table table={@table} label="Team">
    view cell(row, field) {
      match field {
        "person.name" => <span class="person">
          {row.person.name}<small>{row.person.email}</small>
        </span>
        "person.role" => <RoleBadges person={row.person}/>
        "actions" => if row.person.may_change { <PersonMenu person={row.person}/> }
        else => <span class="figure">{@table.cell_text(row, field)}</span>
      }
    }
  </data_table.Table>
}

view RoleBadges(person: Person) {
  <span class="badge" class.primary={person.role is :director}>{person.role.name}</span>
  if person.is_invited { " " <span class="badge warning">"invited"</span> }
  if person.is_disabled { " " <span class="badge danger">"disabled"</span> }
}

view PersonMenu(person: Person) {
  other_role = if person.role is :tutor { Role.director } else { Role.tutor }

  <menus.Menu aria-label="Change {person.email}" class="ghost icon">
    view label() { <Icon name={icons.ellipsis}/> }
    <menus.MenuItem on.click={await Server.people.set_role(person.id, other_role)}>
      "Make {other_role.name}"
    </menus.MenuItem>
    <menus.MenuItem on.click={await Server.people.set_disabled(person.id, not person.is_disabled)}>
      if person.is_disabled { "Enable" } else { "Disable" }
    </menus.MenuItem>
    if person.is_invited {
      <menus.MenuItem on.click={await Server.people.withdraw(person.id)}>
        "Withdraw invitation"
      </menus.MenuItem>
    }
  </menus.Menu>
}

view InviteDialog(on.close) {
  <dialog.Dialog aria-label="Invitation" on.close={on.close()}>
    <form
      on.submit={
        await Server.people.invite(form)
        toasts.show("They'll get an email with a link to choose a password.", kind: :success)
        await on.close()
      }
    >
      <h2>"Invitation"</h2>
      <Field label="Their name" name="name" required autocomplete="off"/>
      <Field label="Their email" name="email" type="email" required autocomplete="off"/>
      <label>
        "Their role"
        <select name="role">
          for role in Role.all { <option value={role}>{role.name}</option> }
        </select>
      </label>
      <p class="muted">"A director can demote or disable any other, including you."</p>
      <FormButtons accept="Invite" on.cancel={on.close()}/>
    </form>
  </dialog.Dialog>
}
