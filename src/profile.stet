// A person's own name, and how the workshop can reach them.
import calls { Edit }
import server/backend { Tx, User }
import server/private_rows { Private }
import ./access
import ./account { UserName, name_of }
import ./state { Contact, Phone, State, Town }

pub data Profile { name: UserName, phone: Phone, town: Town }

export query mine(user: User, db: State) -> Profile { saved_profile(db, user) }

export mutation update(user: User, edit db: State, edit tx: Tx, change: Edit<Profile>) -> Profile {
  profile = change.over(saved_profile(db, user))
  db.names.put(tx.user_id, profile.name)
  db.contacts.put(tx.user_id, Private(tx.user_id, Contact {
    phone: profile.phone,
    town: profile.town,
  }))

  profile
}

fn saved_profile(db: State, user: User) -> Profile {
  contact = access.own_contact(db, user) else Contact {}
  Profile { name: name_of(db, user.id), phone: contact.phone, town: contact.town }
}
