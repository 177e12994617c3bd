// What the server does to the accounts each time that it starts.
import server/members
import server/rules
import ./roles
import ./roles { Role }
import ./state { database }

// If the role went to whoever joined first, a stranger could take over a new server. If no
// coordinator can sign in, a new ADMIN_EMAIL adds another, who can then disable the old ones.
pub fn add_first_coordinator() {
  members.add_admin_from_env_with(
    "ADMIN_EMAIL",
    "ADMIN_PASSWORD",
    database,
    Role.coordinator.rank(),
    (draft, added) => { draft.state.names.insert(added.id, "Coordinator") },
  )
}

// An earlier release may have changed the accounts without keeping the list of riders.
pub fn list_the_riders() {
  database.change(rules.no_caller(), (db, tx) => roles.copy_riders(edit db.riders, tx.members))
}
