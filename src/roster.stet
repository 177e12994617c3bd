// The accounts, as the People screen lists them.
import fields
import server/backend { Staff }
import ./account
import ./decisions
import ./roles
import ./roles { Role }
import ./state { database }

pub data Person {
  key id: Text,
  name: Text,
  email: Text,
  role: Role,
  is_invited: Bool,
  is_disabled: Bool,
  last_decision: Int,
  may_change: Bool,
  spellings: Text = "",  // The page fills this in, for its search.
}

pub Person is fields.Fields

// `decision_count` is for inviting an address that has no row, and so no `last_decision`.
pub data Roster { people: List<Person>, decision_count: Int }

pub fn seen_by(staff: Staff) -> Roster {
  // This is read before the accounts, so that it never counts a decision that they don't show.
  db = database.state()
  people = database.members().list().items.map(member => Person {
    id: member.id,
    name: account.name_of(db, member.id),
    email: member.name,
    role: roles.with_rank(member.role),
    is_invited: member.invited,
    is_disabled: member.disabled,
    last_decision: decisions.last_on(db, member.name),
    may_change: member.id != staff.id,
  })

  Roster { people, decision_count: db.decision_count }
}

pub fn newcomer_count() -> Int {
  database.members()
    .list().items
    .count(member => roles.with_rank(member.role) is :newcomer and not member.disabled)
}
