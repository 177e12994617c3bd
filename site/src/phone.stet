// A rider's phone entry. It's kept as it was typed, which may be several numbers, or words.
import unicode

pub view Phone(entry: Text) {
  if dialable(entry) is some(number) {
    <a href="tel:{number}"><AsTyped entry={entry}/></a>
  } else if not entry.is_blank() {
    <AsTyped entry={entry}/>
  }
}

// Returns none unless the entry is one number. A link would escape a plus sign, so that becomes
// Jordan's prefix for calling abroad.
fn dialable(entry: Str) -> Text? {
  after_plus = past(entry, is_filler).strip_prefix("+")
  var digits = ""
  for character in (after_plus else entry).chars {
    match character {
      '0'..='9' => digits.push_char(character)
      '٠'..='٩' => digits.add("{Int(character) - Int('٠')}")
      else => if not is_filler(character) { return none }
    }
  }

  if not (7 <= digits.size <= 15) { return none }
  if after_plus is none { digits } else { "00{digits}" }
}

// Whether it's a space, a hyphen or an invisible mark.
fn is_filler(character: Char) -> Bool {
  character is '-' | '\u{2010}' | '\u{2011}'
    or unicode.trim("{character}").is_empty()
    or unicode.is_default_ignorable(character)
}

// Words take their own direction. Each number is held from left to right, since a browser reverses
// the order of its groups if they're in Arabic digits or beside Arabic words.
view AsTyped(entry: Text) {
  <bdi class="phone">
    for i, piece in pieces_of(entry) key i {
      match piece {
        :words(words) => "{words}"
        :number(number) => <bdo dir="ltr">{number}</bdo>
      }
    }
  </bdi>
}

type Piece = words(Text) | number(Text)

fn pieces_of(entry: Str) -> List<Piece> {
  var unforced = ""
  for character in entry.chars {
    // These marks, which come with a pasted number, would overrule either direction.
    if character is not ('\u{202a}'..='\u{202e}' | '\u{2066}'..='\u{2069}') {
      unforced.push_char(character)
    }
  }

  var pieces = List<Piece>(), done = 0
  for (at, _) in unicode.char_indices(unforced) {
    if at < done { continue }
    rest = past_number(unforced[at..]) else continue
    pieces.push(:words(unforced[done..at]))
    done = unforced.size - rest.size
    pieces.push(:number(unforced[at..done]))
  }

  pieces.push(:words(unforced[done..]))
  pieces
}

// If the text starts with a number, such as +962 (6) 555-0101 or 5:30, returns what follows that.
fn past_number(text: Str) -> Str? {
  var rest = try past_group(if text.starts_with("+") { past(text[1..], is_filler) } else { text })
  loop {
    rest = past_group(past(rest, is_filler))
      else past_group(past(rest, unicode.is_punctuation_or_symbol))
      else return rest
  }
}

// A group is a run of digits, which may be in brackets.
fn past_group(text: Str) -> Str? {
  in_brackets = text.strip_prefix("(+") else text.strip_prefix("(")
  (digits, rest) = unicode.split_prefix_where(in_brackets else text, unicode.is_digit)
  if digits.is_empty() { return none }
  if in_brackets is none { rest } else { rest.strip_prefix(")") }
}

fn past(text: Str, skips: fn(Char) -> Bool) -> Str { unicode.split_prefix_where(text, skips).1 }
