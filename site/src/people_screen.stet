// The coordinator's list of accounts. For anyone else the query is refused, and they get the error
// page.
import calls
import icons { Icon }
import messages
import extra/data_table
import extra/data_table { DataTable, FilterOption }
import widgets/menus
import widgets/toasts
import ../../src/invitations { Invitee }
import ../../src/people
import ../../src/roles { Role }
import ../../src/roster { Person }
import ./layout { Shell }
import ./newcomers { InviteButton, Newcomers }
import ./spelling
import ./stamping
import ./words

table Say                   | text: Literal? {
  heading                   | `People`
  lead                      | `Every rider's account is a vote, so confirm only riders whom the workshop knows, and each of them once.`
  name                      | `Name`
  email                     | `Email`
  role                      | `Role`
  invited                   | `Invited`
  disabled                  | `Disabled`
  change                    | `Change`
  change_named(email: Text) | `Change {email}`
  disable                   | `Disable this account`
  enable                    | `Enable this account`
  withdraw                  | `Withdraw the invitation`
  withdrawn                 | `These invitations were withdrawn, since their sender is no longer a coordinator:`
}

Say is translated

view PeopleScreen() at "/people" in Shell {
  live roster = await Server.people.list()
  live roles = Role.all.map(role => FilterOption { value: role.name, label: words.role_name(role) })
  live columns = [
    data_table.column("name", say(:name), also_shows: ["spellings"]),
    data_table.column("email", say(:email)),
    data_table.column("role", say(:role), options: @roles),
    data_table.actions_column(say(:change), width: 72),
  ]
  live rows =
    @roster.people.map(person => Person { ..person, spellings: spelling.both_ways(person.name) })
  live table = data_table.table(@rows, person => person.id, @columns, default_sort: "name")

  <title>{say(:heading)}</title>
  <main class="flow">
    <header>
      <hgroup><h1>{say(:heading)}</h1><p>{say(:lead)}</p></hgroup>
      <InviteButton decision_count={@roster.decision_count}/>
    </header>
    <Newcomers
      waiting={@roster.people.filter(person => person.role is :newcomer and not person.is_disabled)}
    />
    <DataTable table={@table} label={say(:heading)}>
      view cell(person, field) {
        match field {
          "name" => <strong><bdi>{person.name}</bdi></strong>
          "email" => <bdi>{person.email}</bdi>
          "role" => <RoleCell person={person}/>
          else => if person.may_change { <PersonMenu person={person}/> }
        }
      }
    </DataTable>
  </main>
}

view RoleCell(person: Person) {
  <span class="row">
    <span>{words.role_name(person.role)}</span>
    if person.is_invited { <span class="badge">{say(:invited)}</span> }
    if person.is_disabled { <span class="badge danger">{say(:disabled)}</span> }
  </span>
}

// The notice stays until it's dismissed, since nothing else has these names any more.
fn tell_of(withdrawn: [Invitee]) {
  if withdrawn.is_empty() { return }
  lines = withdrawn.map(it => "• {it.name} · {it.email} · {words.role_name(it.role)}")
  toasts.show("{say(:withdrawn)}\n{lines.join("\n")}", kind: :warning, duration: 0s)
}

view PersonMenu(person: Person) {
  live decision = calls.deciding_on(stamping.of_account(person))

  <menus.Menu class="ghost icon" aria-label={say(:change_named(person.email))}>
    view label() { <Icon name={icons.ellipsis}/> }
    for role in Role.all.filter(it => it is not :newcomer) key role {
      <menus.RadioItem
        checked={role == person.role}
        on.click={tell_of(await Server.people.set_role(@decision.seen, role))}
      >
        {words.role_name(role)}
      </menus.RadioItem>
    }
    <hr/>
    <menus.MenuItem
      on.click={tell_of(await Server.people.set_disabled(@decision.seen, not person.is_disabled))}
    >
      {say(if person.is_disabled { :enable } else { :disable })}
    </menus.MenuItem>
    if person.is_invited {
      <menus.MenuItem on.click={await Server.people.withdraw(@decision.seen)}>
        {say(:withdraw)}
      </menus.MenuItem>
    }
  </menus.Menu>
}
