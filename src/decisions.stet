// Numbers the coordinators' decisions about accounts, so that a press which one has overtaken can
// be refused. They're kept by address, since withdrawing an invitation removes its account.
import calls
import unicode
import server/backend { Tx }
import ./state { State }

// Which account a screen showed, and the last decision about it that the screen had.
pub data AccountStamp { id: Text, email: Text, last_decision: Int }

// The number of the last decision about this address, or 0 if none has been recorded.
pub fn last_on(db: State, email: Str) -> Int { db.decisions.get(key_of(email)) else 0 }

pub fn record(edit db: State, email: Str) {
  db.decision_count += 1
  db.decisions.put(key_of(email), db.decision_count)
}

// Records a press as a decision, or refuses it if there's been one about this address since its
// screen was drawn. That screen had all those up to the number `last_seen`.
pub fn record_press(edit db: State, email: Str, last_seen: Int) {
  if last_on(db, email) > last_seen { fail overtaken() }
  record(edit db, email)
}

// The same for a press in an account's row. It returns that account's id.
pub fn record_press_on_account(edit db: State, tx: Tx, stamp: AccountStamp) -> Text {
  member = tx.members.get(stamp.id)
  email = member?.name else stamp.email  // The invitation may have been withdrawn.
  record_press(edit db, email, stamp.last_decision)
  member?.id else fail calls.not_found()
}

// This has the words and the code with which `Seen.check_unchanged` refuses other late presses.
fn overtaken() -> calls.CallError {
  calls.invalid(
    "That didn't go through, because this has changed since you saw it. Please check it and try again."
  ).with_code("changed_elsewhere")
}

// The accounts take an address to be the same in any case, and however its accents are encoded.
fn key_of(email: Str) -> Text { unicode.nfc(unicode.fold_simple(unicode.nfc(email))) }
