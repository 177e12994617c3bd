// Numbers the coordinators' decisions about accounts, so that a press which one has overtaken can
// be refused. They're kept by address, since withdrawing an invitation removes its account.
import unicode
import ./state { State }

// The number of the last decision about this address, or 0 if none has been recorded.
pub fn last_on(db: State, email: Str) -> Int { db.decisions.get(key_of(email)) else 0 }

// The number that a screen sent, unless it has missed a later decision about this address.
pub fn caught_up(db: State, email: Str, seen: Int) -> Int { max(seen, last_on(db, email)) }

pub fn record(edit db: State, email: Str) {
  db.decision_count += 1
  db.decisions.put(key_of(email), db.decision_count)
}

// The accounts take an address to be the same in any case, and however its accents are encoded.
fn key_of(email: Str) -> Text { unicode.nfc(unicode.fold_simple(unicode.nfc(email))) }
