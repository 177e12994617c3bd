// What a press sends so that the server can tell if it's late. src/stamps.stet has the whole idea.
//
// Send a value by `calls.deciding_on` if the person has to notice a change in it, as with a
// problem's words. That stops their next press once it has changed on their screen. Send a count or
// a Stamp by `unread`, which leaves the check to the server.
import calls { Seen }
import ../../src/decisions { AccountStamp }
import ../../src/roster { Person }

pub fn unread<T: Copy>(value: T) -> Seen<T> {
  // allow(unchecked-edit): Nobody reads this value, which is only for the server to compare.
  Seen.of(value)
}

pub fn of_account(person: Person) -> AccountStamp {
  AccountStamp { id: person.id, email: person.email, last_decision: person.last_decision }
}
