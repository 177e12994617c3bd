// What a coordinator does to other people's accounts. Coordinators can demote or disable each
// other, but nobody can change their own account, so one is always left.
//
// Nothing here sets a password or an address, since whoever can do that can sign in as anyone, and
// read what's private to them. People choose their own passwords, by a link that's mailed to them.
import calls { Seen }
import fields
import server/backend { After, Staff, Tx }
import server/members
import server/password_reset
import server/rules
import ./account
import ./account { UserName }
import ./account_mail
import ./decisions
import ./roles
import ./roles { Role }
import ./state { database, State }

// If the role went to whoever joined first, a stranger could take over a new server. If no
// coordinator can sign in, a new ADMIN_EMAIL adds another, who can then disable the old ones.
pub fn add_first_coordinator() {
  members.add_admin_from_env_with(
    "ADMIN_EMAIL",
    "ADMIN_PASSWORD",
    database,
    Role.coordinator.rank(),
    (draft, added) => { draft.state.names.insert(added.id, "Coordinator") },
  )
}

// An earlier release may have changed the accounts without keeping the list of riders.
pub fn list_the_riders() {
  database.change(rules.no_caller(), (db, tx) => roles.copy_riders(edit db.riders, tx.members))
}

pub data Person {
  key id: Text,
  name: Text,
  email: Text,
  role: Role,
  is_invited: Bool,
  is_disabled: Bool,
  last_decision: Int,
  may_change: Bool,
  spellings: Text = "",  // The page fills this in, for its search.
}

pub Person is fields.Fields

// `decision_count` is for inviting an address that has no row, and so no `last_decision`.
pub data Roster { people: List<Person>, decision_count: Int }

export query list(staff: Staff) -> Roster {
  // This is read before the accounts, so that it never counts a decision that they don't show.
  db = database.state()
  people = database.members().list().items.map(member => Person {
    id: member.id,
    name: account.name_of(db, member.id),
    email: member.name,
    role: roles.with_rank(member.role),
    is_invited: member.invited,
    is_disabled: member.disabled,
    last_decision: decisions.last_on(db, member.name),
    may_change: member.id != staff.id,
  })

  Roster { people, decision_count: db.decision_count }
}

export query newcomer_count(_: Staff) -> Int {
  database.members()
    .list().items
    .count(member => roles.with_rank(member.role) is :newcomer and not member.disabled)
}

// Adds a member, and mails them a link. Until they've used it, inviting them again sends a new one.
// Checking the mail settings needs a port, which a transaction can't use. So this returns `After`,
// and Inviting's `save` is the transaction.
export mutation invite(
  _: Staff,
  decision_count: Seen<Int>,
  name: UserName,
  email: Text,
  role: Role,
) -> After<Inviting, ()> {
  account_mail.check_can_send()
  After(Inviting { decision_count, invitation: Invitation { name, email, role } })
}

pub data Invitation { name: UserName, email: Text, role: Role }
data Inviting { decision_count: Seen<Int>, invitation: Invitation }

Inviting is backend.Change {
  fn save(self, staff: Staff, edit db: State, edit tx: Tx) {
    Invitation { name, email, role } = @invitation
    @decision_count.check_unchanged(decisions.caught_up(db, email, @decision_count.value))
    decisions.record(edit db, email)
    member = password_reset.invite(edit tx, email, members.as_staff(staff), database)
    members.set_role(edit tx, member.id, role.rank(), members.as_staff(staff), database)
    db.names.put(member.id, name)
    db.senders.put(member.id, tx.user_id)
  }
}

export mutation withdraw(staff: Staff, edit db: State, edit tx: Tx, seen: Seen<Standing>) {
  id = decide_on_account(edit db, tx, seen)
  remove_invitee(staff, edit db, edit tx, id)
}

// Removes someone who hasn't accepted, which ends their link and frees their address.
fn remove_invitee(staff: Staff, edit db: State, edit tx: Tx, id: Str) {
  members.withdraw_invitation(edit tx, id, members.as_staff(staff), database)
  db.names.remove(id)
  db.senders.remove(id)
}

// Withdraws and returns each unaccepted invitation whose sender is no longer a coordinator. They
// could otherwise get back in by one that they had sent to themselves.
fn withdraw_lapsed(staff: Staff, edit db: State, edit tx: Tx) -> List<Invitation> {
  var withdrawn = List<Invitation>()
  for (id, sender_id) in db.senders.all().to_list() {
    if roles.is_coordinator(tx.members, sender_id) { continue }
    db.senders.remove(id)
    if tx.members.get(id) is some(member) and member.invited {
      name = account.name_of(db, id)
      withdrawn.push(Invitation { name, email: member.name, role: roles.with_rank(member.role) })
      decisions.record(edit db, member.name)
      remove_invitee(staff, edit db, edit tx, id)
    }
  }

  withdrawn
}

// An account as a coordinator saw it, so that a late press can't undo what was decided since.
pub data Standing { id: Text, email: Text, last_decision: Int }

// Records a new decision about the account and returns its id, unless the press is out of date.
fn decide_on_account(edit db: State, tx: Tx, seen: Seen<Standing>) -> Text {
  member = tx.members.get(seen.value.id)
  email = member?.name else seen.value.email  // The invitation may have been withdrawn.
  last_decision = decisions.caught_up(db, email, seen.value.last_decision)
  seen.check_unchanged(Standing { ..seen.value, last_decision })
  decisions.record(edit db, email)
  member?.id else fail calls.not_found()
}

// This and `set_disabled` return the invitations that were withdrawn as a result.
export mutation set_role(
  staff: Staff,
  edit db: State,
  edit tx: Tx,
  seen: Seen<Standing>,
  role: Role,
) -> List<Invitation> {
  id = decide_on_account(edit db, tx, seen)
  members.set_role(edit tx, id, role.rank(), members.as_staff(staff), database)
  withdraw_lapsed(staff, edit db, edit tx)
}

// For someone who has left. They're signed out and can't sign in, and their rows stay.
export mutation set_disabled(
  staff: Staff,
  edit db: State,
  edit tx: Tx,
  seen: Seen<Standing>,
  is_disabled: Bool,
) -> List<Invitation> {
  id = decide_on_account(edit db, tx, seen)
  if is_disabled {
    members.disable(edit tx, id, members.as_staff(staff), database)
  } else {
    members.enable(edit tx, id, members.as_staff(staff), database)
  }

  withdraw_lapsed(staff, edit db, edit tx)
}
