// A rider's phone entry. It's kept as it was typed, which may be several numbers, or words.
import browser { RegExp }

// Spaces, hyphens and invisible marks.
const filler = `[\s\-\u2010\u2011\p{Default_Ignorable_Code_Point}]`

pub view Phone(entry: Text) {
  if dialable(entry) is some(number) {
    <a href="tel:{number}"><AsTyped entry={entry}/></a>
  } else if not entry.is_blank() {
    <AsTyped entry={entry}/>
  }
}

// Returns none unless the entry is one number. A link would escape a plus sign, so that becomes
// Jordan's prefix for calling abroad.
fn dialable(entry: Str) -> Text? {
  bare = RegExp(filler, "gu").replace(entry, "")
  if not RegExp(`^\+?[0-9٠-٩]{7,15}$`).test(bare) { return none }

  var number = ""
  for character in bare.chars {
    match character {
      '+' => number.add("00")
      '٠'..='٩' => number.add("{Int(character) - Int('٠')}")
      else => number.push_char(character)
    }
  }

  number
}

// Words take their own direction. Each number is held from left to right, since a browser reverses
// the order of its groups if they're in Arabic digits or beside Arabic words.
view AsTyped(entry: Text) {
  <bdi class="phone">
    for i, piece in words_and_numbers(entry) key i {
      if i % 2 == 0 { {piece} } else { <bdo dir="ltr">{piece}</bdo> }
    }
  </bdi>
}

// Cuts an entry into pieces, of which every second is a number, such as +962 (6) 555-0101.
fn words_and_numbers(entry: Str) -> List<Text> {
  // These marks, which come with a pasted number, would overrule both directions.
  unforced = RegExp(`[\u202a-\u202e\u2066-\u2069]`, "g").replace(entry, "")
  digits = `(?:\p{Nd}|\(\+?\p{Nd}+\))`
  joint = "(?:{filler}*|{`[^\p{L}\s]`})"
  RegExp("((?:\\+{filler}*)?{digits}(?:{joint}{digits})*)", "u").split(unforced)
}
