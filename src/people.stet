// What a coordinator does to other people's accounts. Coordinators can demote or disable each
// other, but nobody can change their own account, so one is always left.
//
// Nothing here sets a password or an address, since whoever can do that can sign in as anyone, and
// read what's private to them. People choose their own passwords, by a link that's mailed to them.
import calls { Seen }
import fields
import server/backend { After, Staff, Tx }
import server/members
import server/password_reset
import server/rules
import ./account
import ./account { UserName }
import ./account_mail
import ./roles
import ./roles { Role }
import ./state { database, State }

// If the role went to whoever joined first, a stranger could take over a new server. If no
// coordinator can sign in, a new ADMIN_EMAIL adds another, who can then disable the old ones.
pub fn add_first_coordinator() {
  members.add_admin_from_env_with(
    "ADMIN_EMAIL",
    "ADMIN_PASSWORD",
    database,
    Role.coordinator.rank(),
    (draft, added) => { draft.state.names.insert(added.id, "Coordinator") },
  )
}

// An earlier release may have changed the accounts without keeping the list of riders.
pub fn list_the_riders() {
  database.change(rules.no_caller(), (db, tx) => roles.copy_riders(edit db.riders, tx.members))
}

pub data Person {
  key id: Text,
  name: Text,
  email: Text,
  role: Role,
  is_invited: Bool,
  is_disabled: Bool,
  may_change: Bool,
  spellings: Text = "",  // The page fills this in, for its search.
}

pub Person is fields.Fields

export query list(staff: Staff) -> List<Person> {
  database.members().list().items.map(member => Person {
    id: member.id,
    name: account.name_of(database.state(), member.id),
    email: member.name,
    role: roles.with_rank(member.role),
    is_invited: member.invited,
    is_disabled: member.disabled,
    may_change: member.id != staff.id,
  })
}

export query newcomer_count(_: Staff) -> Int {
  database.members()
    .list().items
    .count(member => roles.with_rank(member.role) is :newcomer and not member.disabled)
}

// Adds a member, and mails them a link. Until they've used it, inviting them again sends a new one.
// Checking the mail settings needs a port, which a transaction can't use. So this returns `After`,
// and Invitation's `save` is the transaction.
export mutation invite(_: Staff, name: UserName, email: Text, role: Role) -> After<Invitation, ()> {
  account_mail.check_can_send()
  After(Invitation { name, email, role })
}

pub data Invitation { name: UserName, email: Text, role: Role }

Invitation is backend.Change {
  fn save(self, staff: Staff, edit db: State, edit tx: Tx) {
    member = password_reset.invite(edit tx, @email, members.as_staff(staff), database)
    members.set_role(edit tx, member.id, @role.rank(), members.as_staff(staff), database)
    db.names.put(member.id, @name)
    db.senders.put(member.id, tx.user_id)
  }
}

export mutation withdraw(staff: Staff, edit db: State, edit tx: Tx, id: Text) {
  remove_invitee(staff, edit db, edit tx, id)
}

// Removes someone who hasn't accepted, which ends their link and frees their address.
fn remove_invitee(staff: Staff, edit db: State, edit tx: Tx, id: Str) {
  members.withdraw_invitation(edit tx, id, members.as_staff(staff), database)
  db.names.remove(id)
  db.senders.remove(id)
}

// Withdraws and returns each unaccepted invitation whose sender is no longer a coordinator. They
// could otherwise get back in by one that they had sent to themselves.
fn withdraw_lapsed(staff: Staff, edit db: State, edit tx: Tx) -> List<Invitation> {
  var withdrawn = List<Invitation>()
  for (id, sender_id) in db.senders.all().to_list() {
    if roles.is_coordinator(tx.members, sender_id) { continue }
    db.senders.remove(id)
    if tx.members.get(id) is some(member) and member.invited {
      name = account.name_of(db, id)
      withdrawn.push(Invitation { name, email: member.name, role: roles.with_rank(member.role) })
      remove_invitee(staff, edit db, edit tx, id)
    }
  }

  withdrawn
}

// An account as a coordinator saw it, so that a late press can't undo what was decided since.
pub data Standing { id: Text, role: Role, is_disabled: Bool }

// Returns the account's id, unless its standing has changed.
fn unchanged_account(tx: Tx, seen: Seen<Standing>) -> Text {
  member = tx.members.get(seen.value.id) else fail calls.not_found()
  seen.check_unchanged(Standing {
    id: member.id,
    role: roles.with_rank(member.role),
    is_disabled: member.disabled,
  })

  member.id
}

// This and `set_disabled` return the invitations that were withdrawn as a result.
export mutation set_role(
  staff: Staff,
  edit db: State,
  edit tx: Tx,
  seen: Seen<Standing>,
  role: Role,
) -> List<Invitation> {
  id = unchanged_account(tx, seen)
  members.set_role(edit tx, id, role.rank(), members.as_staff(staff), database)
  withdraw_lapsed(staff, edit db, edit tx)
}

// For someone who has left. They're signed out and can't sign in, and their rows stay.
export mutation set_disabled(
  staff: Staff,
  edit db: State,
  edit tx: Tx,
  seen: Seen<Standing>,
  is_disabled: Bool,
) -> List<Invitation> {
  id = unchanged_account(tx, seen)
  if is_disabled {
    members.disable(edit tx, id, members.as_staff(staff), database)
  } else {
    members.enable(edit tx, id, members.as_staff(staff), database)
  }

  withdraw_lapsed(staff, edit db, edit tx)
}
