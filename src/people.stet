// The calls that the People screen makes. Coordinators can demote or disable each other, but nobody
// can change their own account, so one is always left.
//
// Nothing here sets a password or an address, since whoever can do that can sign in as anyone, and
// read what's private to them. People choose their own passwords, by a link that's mailed to them.
import calls { Seen }
import server/backend { After, Staff, Tx }
import server/members
import ./account { UserName }
import ./account_mail
import ./decisions
import ./decisions { AccountStamp }
import ./invitations
import ./invitations { Invitee }
import ./roles { Role }
import ./roster
import ./roster { Roster }
import ./state { database, State }

export query list(staff: Staff) -> Roster { roster.seen_by(staff) }

export query newcomer_count(_: Staff) -> Int { roster.newcomer_count() }

// Checking the mail settings needs a port, which a transaction can't use. So this returns `After`,
// and Inviting's `save` is the transaction.
export mutation invite(
  _: Staff,
  decision_count: Seen<Int>,
  name: UserName,
  email: Text,
  role: Role,
) -> After<Inviting, ()> {
  account_mail.check_can_send()
  After(Inviting { decision_count, invitee: Invitee { name, email, role } })
}

data Inviting { decision_count: Seen<Int>, invitee: Invitee }

Inviting is backend.Change {
  fn save(self, staff: Staff, edit db: State, edit tx: Tx) {
    decisions.record_press(edit db, @invitee.email, @decision_count.value)
    invitations.send(staff, edit db, edit tx, @invitee)
  }
}

export mutation withdraw(staff: Staff, edit db: State, edit tx: Tx, seen: Seen<AccountStamp>) {
  id = decisions.record_press_on_account(edit db, tx, seen.value)
  invitations.withdraw(staff, edit db, edit tx, id)
}

// This and `set_disabled` return those whose invitations were withdrawn as a result.
export mutation set_role(
  staff: Staff,
  edit db: State,
  edit tx: Tx,
  seen: Seen<AccountStamp>,
  role: Role,
) -> List<Invitee> {
  id = decisions.record_press_on_account(edit db, tx, seen.value)
  members.set_role(edit tx, id, role.rank(), members.as_staff(staff), database)
  invitations.withdraw_lapsed(staff, edit db, edit tx)
}

// For someone who has left. They're signed out and can't sign in, and their rows stay.
export mutation set_disabled(
  staff: Staff,
  edit db: State,
  edit tx: Tx,
  seen: Seen<AccountStamp>,
  is_disabled: Bool,
) -> List<Invitee> {
  id = decisions.record_press_on_account(edit db, tx, seen.value)
  if is_disabled {
    members.disable(edit tx, id, members.as_staff(staff), database)
  } else {
    members.enable(edit tx, id, members.as_staff(staff), database)
  }

  invitations.withdraw_lapsed(staff, edit db, edit tx)
}
