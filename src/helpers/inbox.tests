// Reading the mail that the server has sent.
import server/scenarios { Checkpoint, becomes_true, last_as_reply }

pub fn mails_to(name: Str, since: Checkpoint) -> List<Text> {
  since.outgoing_calls("MAIL {name}@example.com").map(call => call.body)
}

// Returns the code in the newest mail to them, which starts with that or with a link that ends in
// it.
pub fn mailed_code(name: Str, since: Checkpoint) -> Text {
  to_them: Text = "MAIL {name.lower_ascii()}@example.com"
  expect becomes_true(20s, () => not since.outgoing_calls(to_them).is_empty())
  line = copy last_as_reply(since.outgoing_calls(to_them)).body.lines()[0]
  Text(line.cut('#').1 else line)
}

// The three mails about a remedy, each with words that only it has.
pub table LetterKind | says: Str {
  offer              | "The workshop has offered a remedy"
  reminder           | "says that it has fitted"
  setback            | "You can back this problem now"
}

pub fn letters_to(name: Str, since: Checkpoint, kind: LetterKind) -> List<Text> {
  mails_to(name, since).filter(body => body.contains(kind.says))
}

// The kind of each letter that they've had, in the table's order.
pub fn kinds_sent_to(name: Str, since: Checkpoint) -> List<LetterKind> {
  LetterKind.all.flat_map(kind => List.filled(letters_to(name, since, kind).size, kind))
}
