// An invitation is an account whose owner hasn't yet chosen a password. It lasts only while its
// sender is a coordinator.
import server/backend { Staff, Tx }
import server/members
import server/password_reset
import ./account
import ./account { UserName }
import ./decisions
import ./roles
import ./roles { Role }
import ./state { database, State }

pub data Invitee { name: UserName, email: Text, role: Role }

// Adds a member, and mails them a link. Until they've used it, inviting them again sends a new one.
pub fn send(staff: Staff, edit db: State, edit tx: Tx, invitee: Invitee) {
  member = password_reset.invite(edit tx, invitee.email, members.as_staff(staff), database)
  members.set_role(edit tx, member.id, invitee.role.rank(), members.as_staff(staff), database)
  db.names.put(member.id, invitee.name)
  db.senders.put(member.id, tx.user_id)
}

// Removes someone who hasn't accepted, which ends their link and frees their address.
pub fn withdraw(staff: Staff, edit db: State, edit tx: Tx, id: Str) {
  members.withdraw_invitation(edit tx, id, members.as_staff(staff), database)
  db.names.remove(id)
  db.senders.remove(id)
}

// Withdraws and returns each unaccepted invitation whose sender is no longer a coordinator. They
// could otherwise get back in by one that they had sent to themselves.
pub fn withdraw_lapsed(staff: Staff, edit db: State, edit tx: Tx) -> List<Invitee> {
  var withdrawn = List<Invitee>()
  for (id, sender_id) in db.senders.all().to_list() {
    if roles.is_coordinator(tx.members, sender_id) { continue }
    db.senders.remove(id)
    if tx.members.get(id) is some(member) and member.invited {
      name = account.name_of(db, id)
      withdrawn.push(Invitee { name, email: member.name, role: roles.with_rank(member.role) })
      decisions.record(edit db, member.name)
      withdraw(staff, edit db, edit tx, id)
    }
  }

  withdrawn
}
