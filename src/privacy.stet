// Proves that a phone number or a town makes no difference to what anyone else is sent, unless
// they're in the workshop and a remedy is waiting for its owner. Nothing calls this code.
import server/backend { User }
import server/private_rows { Private }
import ./account
import ./board
import ./detail
import ./follow_up
import ./new_chair
import ./problem { Part }
import ./profile
import ./promises { is_in_the_workshop, is_waiting_for }
import ./state { Contact, State }

type Outcome<T, E> = replied(T) | refused(E)

fn outcome<T, E>(query: fn() -> T fails E) -> Outcome<T, E> {
  :replied(query() catch refusal { return :refused(refusal) })
}

spec fn may_see_contact(db: State, user: User, owner_id: Str) -> Bool {
  user.id == owner_id
    or (is_in_the_workshop(user) and any id: Text {
      db.problems.row(id) is some(problem) and is_waiting_for(problem, db.riders, owner_id)
    })
}

// Whether a query gives the same reply or refusal once that contact is set, changed or removed.
fn ignores_contact<T: Owned, E>(
  edit db: State,
  owner_id: Str,
  other: Contact?,
  query: fn(State) -> T fails E,
) -> ProofOnly<Bool> {
  before = outcome(() => query(db))
  if other is some(contact) {
    db.contacts.put(owner_id, Private(owner_id, contact))
  } else {
    db.contacts.remove(owner_id)
  }

  after = outcome(() => query(db))
  proof_only(identical(before, after))
}

// Every query that takes the State, with its arguments. Add a case for each new one.
pub type Query = me | profile | board | solved | about(Part) | detail(Text) | follow_up | ties

pub fn hidden_contact_changes_no_reply(
  edit db: State,
  user: User,
  query: Query,
  owner_id: Str,
  other: Contact?,
) -> ProofOnly<Bool> fails nothing {
  proved require not may_see_contact(db, user, owner_id)
  claim result

  match query {
    :me => ignores_contact(edit db, owner_id, other, it => account.me(user, it))
    :profile => ignores_contact(edit db, owner_id, other, it => profile.mine(user, it))
    :board => ignores_contact(edit db, owner_id, other, it => board.current(user, it))
    :solved => ignores_contact(edit db, owner_id, other, it => board.solved(user, it))
    :about(part) => ignores_contact(edit db, owner_id, other, it => board.about(user, it, part))
    :detail(id) => ignores_contact(edit db, owner_id, other, it => detail.of(user, it, id))
    :follow_up => ignores_contact(edit db, owner_id, other, it => follow_up.list(user, it))
    :ties => ignores_contact(edit db, owner_id, other, it => new_chair.ties(user, it))
  }
}
