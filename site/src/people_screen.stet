// The director's list of accounts. For anyone else the query is refused.
import icons { Icon }
import extra/data_table
import widgets/dialog
import widgets/menus
import widgets/toasts
import ../../share/roles { Role }
import ../../src/people { Account }
import ./layout { Shell }
import ./people_forms { InviteDialog, NameplateDialog }

view PeopleScreen() at "/people" in Shell {
  live everyone = await Server.people.list()
  live columns = [
    data_table.column("plate.name", "Name", also_shows: ["plate.post"]),
    data_table.column("email", "Email"),
    data_table.column("role", "Role"),
    data_table.actions_column("Actions"),
  ]
  live table = data_table.table(@everyone, it => it.id, @columns, default_sort: "plate.name")
  var is_inviting = false
  var edited_id: Text? = none

  <title>"People"</title>
  <header>
    <hgroup><h1>"People"</h1><p>"Everyone here has a desk that files can be sent to."</p></hgroup>
    <button class="primary" on.click={@is_inviting = true}>
      <Icon name={icons.user_plus}/>
      "Invite someone"
    </button>
  </header>
  <data_table.DataTable table={@table} label="People">
    view cell(account, field) {
      match field {
        "plate.name" => <div class="two-lines">
          {account.plate.name}<small>{account.plate.post}</small>
        </div>
        "email" => "{account.email}"
        "role" => <RoleCell account={account}/>
        else => <AccountMenu account={account} on.edit={@edited_id = account.id}/>
      }
    }
  </data_table.DataTable>

  if @is_inviting { <InviteDialog on.close={@is_inviting = false}/> }
  if @everyone.first_where(it => it.id == @edited_id) is some(account) {
    <NameplateDialog account={account} on.close={@edited_id = none}/>
  }
}

view RoleCell(account: Account) {
  "{account.role.label} "
  if account.has_left {
    <span class="badge">"Has left"</span>
  } else if account.is_invited {
    <span class="badge warning">"Invited"</span>
  }
}

view AccountMenu(account: Account, on.edit) {
  action invite_again() {
    skip if running

    await Server.people.invite_again(account.id)
    toasts.show("A new invitation is on its way.", kind: :success)
  }

  action mark_as_left() {
    skip if running

    is_sure = await dialog.confirm(
      "Has {account.plate.name} left?",
      detail: "They'll be signed out, and no more files can be sent to them. The registry can then recover any that are still on their desk.",
      accept: "They have left",
      is_destructive: true,
    )

    if is_sure { await Server.people.set_left(account.id, true) }
  }

  <menus.Menu class="ghost icon" aria-label="Change {account.email}">
    view label() { <Icon name={icons.ellipsis}/> }
    <menus.MenuItem on.click={on.edit()}>"Edit name and post"</menus.MenuItem>
    if not account.is_me {
      for role in Role.all if role != account.role {
        <menus.MenuItem on.click={Server.people.set_role(account.id, role)}>
          "Make {role.label.lower_ascii()}"
        </menus.MenuItem>
      }
      if account.has_left {
        <menus.MenuItem on.click={Server.people.set_left(account.id, false)}>
          "Let back in"
        </menus.MenuItem>
      } else if account.is_invited {
        <menus.MenuItem on.click={invite_again()}>"Invite again"</menus.MenuItem>
        <menus.MenuItem on.click={Server.people.withdraw(account.id)}>
          "Withdraw invitation"
        </menus.MenuItem>
      } else {
        <menus.MenuItem on.click={mark_as_left()}>"Mark as having left"</menus.MenuItem>
      }
    }
  </menus.Menu>
}
