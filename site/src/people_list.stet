// The people at a restaurant, as its manager sees them.
import avatar { Avatar }
import icons { Icon }
import extra/data_table
import widgets/menus
import widgets/toasts
import ../../share/roles { Role }
import ../../src/people { Person, Roster }
import ./people_forms { InviteDialog, JobDialog }

pub view PeopleList(restaurant: Text, roster: Roster) {
  var is_inviting = false
  live columns = [
    data_table.column("name", "Name", also_shows: ["email"]),
    data_table.column("job.role", "Role", options: Role.all.map(it => data_table.FilterOption {
      value: it.name,
      label: it.label,
    })),
    data_table.column("crew_name", "Crew"),
    data_table.actions_column("Actions"),
  ]
  live table = data_table.table(roster.people, person => person.id, @columns, default_sort: "name")

  <section class="stack">
    <header class="row">
      <h2>"People"</h2>
      <button class="primary end" on.click={@is_inviting = true}>
        <Icon name={icons.mail}/>"Invite someone"
      </button>
    </header>
    <data_table.Search table={@table}/>
    <data_table.Table table={@table} label="People">
      view cell(person, field) {
        match field {
          "name" => <PersonName person={person}/>
          "job.role" => "{person.job.role.label}"
          "crew_name" => "{person.crew_name}"
          else => if person.may_change {
            <PersonMenu person={person} roles_to_give={roster.roles_to_give}/>
          }
        }
      }
    </data_table.Table>
    if @table.page_count > 1 { <data_table.Footer table={@table}/> }
    if @is_inviting {
      <InviteDialog
        restaurant={restaurant}
        roles_to_give={roster.roles_to_give}
        on.close={@is_inviting = false}
      />
    }
  </section>
}

view PersonName(person: Person) {
  <span class="named">
    <Avatar name={person.name}/>
    <span class="two-lines"><strong>{person.name}</strong> <small>{person.email}</small></span>
    if person.is_invited { <span class="badge warning">"Invited"</span> }
    if person.is_disabled { <span class="badge">"Disabled"</span> }
  </span>
}

view PersonMenu(person: Person, roles_to_give: List<Role>) {
  var is_editing = false

  action send_new_link() {
    skip if running

    await Server.people.send_new_link(person.id)
    toasts.show("A new link is on its way to {person.email}.", kind: :success)
  }

  <menus.Menu class="ghost icon" aria-label="Change {person.name}">
    view label() { <Icon name={icons.ellipsis}/> }
    <menus.MenuItem on.click={@is_editing = true}>"Change role or crew"</menus.MenuItem>
    if person.is_invited {
      <menus.MenuItem on.click={send_new_link()}>"Send a new link"</menus.MenuItem>
      <menus.MenuItem on.click={await Server.people.withdraw(person.id)}>
        "Withdraw invitation"
      </menus.MenuItem>
    } else {
      <menus.MenuItem
        on.click={await Server.people.set_disabled(person.id, not person.is_disabled)}
      >
        if person.is_disabled { "Enable account" } else { "Disable account" }
      </menus.MenuItem>
    }
  </menus.Menu>
  if @is_editing {
    <JobDialog person={person} roles_to_give={roles_to_give} on.close={@is_editing = false}/>
  }
}
