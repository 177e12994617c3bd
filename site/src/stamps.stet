// What a press sends so that the server can tell if it's late.
import ../../src/decisions { AccountStamp }
import ../../src/roster { Person }

pub fn of_account(person: Person) -> AccountStamp {
  AccountStamp { id: person.id, email: person.email, last_decision: person.last_decision }
}
