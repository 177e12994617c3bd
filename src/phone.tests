// How Follow up shows what a rider has saved as their phone.
import test_tabs { BrowserTab, css }
import server/scenarios
import ./main { play }
import ./helpers/accounts { give_contact, mechanic, rider }
import ./helpers/story { offer, shared_problem }

with scenarios, test_tabs

// Opens Follow up, in which the only row has this entry.
fn follow_up_with(entry: Str, language: Str) -> BrowserTab {
  (amal, musa) = (rider("amal"), mechanic("musa"))
  give_contact(amal, entry, "")
  offer(musa, shared_problem([amal], "Sand"))
  musa.open_tab("/follow-up?lang={language}")
}

const links = "tbody a[href^='tel:']"

test "an entry that's one number is a link to it" {
  (entry, number) = each(
    ("079 555-0101", "0795550101"),
    ("+962 79 555 0303", "00962795550303"),
    ("٠٧٧ ٥٥٥ ٠٢٠٢", "0775550202"),
  )

  play(() => {
    tab = follow_up_with(entry, each("en", "ar"))
    expect tab.texts(css(links)) == [entry] and tab.attribute(css(links), "href") == "tel:{number}"
  })
}

// A bdo draws what's in it from left to right, whatever that is.
test "any other entry is shown whole, with only its numbers forced from left to right" {
  (entry, numbers): (Str, List<Text>) = each(
    ("0791234567 / 0781234567", ["0791234567", "0781234567"]),
    ("0791234567 0781234567", ["0791234567 0781234567"]),
    ("0791234567 هاتف أخي", ["0791234567"]),
    ("ask my son", []),
    ("123456", ["123456"]),
    ("(06) 555 0101", ["(06) 555 0101"]),
    ("079–555–0101", ["079–555–0101"]),
    ("۰۷۹۱۲۳۴۵۶۷", ["۰۷۹۱۲۳۴۵۶۷"]),
  )

  play(() => {
    tab = follow_up_with(entry, each("en", "ar"))
    expect tab.count(css(links)) == 0 and tab.texts(css("tbody td")).has(entry)
    expect tab.texts(css("tbody bdo[dir=ltr]")) == numbers
  })
}

type Digit = Int where 0 <= it <= 9

table Filler   | text: Str {
  nothing      | ""
  space        | " "
  hard_space   | "\u{a0}"
  hyphen       | "-"
  hard_hyphen  | "\u{2011}"
  arabic_mark  | "\u{61c}"
  rtl_mark     | "\u{200f}"
  rtl_override | "\u{202e}"
}

type Digits = List<(Digit, Bool, Filler)> where 1 <= it.size <= 18
type Stray = letter | slash | dot | late_plus

test "an entry is a link just when it's 7 to 15 digits, and then it calls those" (
  has_plus: Bool,
  digits: Digits,
  stray: Stray?,
) {
  var entry = if has_plus { "+" } else { "" }, number = if has_plus { "00" } else { "" }
  for i, (digit, is_arabic, filler) in digits {
    if i < 10 { entry.add(filler.text) }  // That keeps it to 30 characters.
    entry.add(if is_arabic { "٠١٢٣٤٥٦٧٨٩"[2 * digit..2 * digit + 2] } else { "{digit}" })
    number.add("{digit}")
    if i == 0 and stray is some(it) {
      entry.add(match it {
        :letter => "x"
        :slash => "/"
        :dot => "."
        :late_plus => "+"
      })
    }
  }

  play(() => {
    tab = follow_up_with(entry, "ar")
    if 7 <= digits.size <= 15 and stray is none {
      expect tab.attribute(css(links), "href") == "tel:{number}"
    } else {
      expect tab.count(css(links)) == 0
    }
  })
}

test "the shortest and the longest numbers are links, and none beyond them" {
  (size, is_link) = each((6, false), (7, true), (15, true), (16, false))
  play(() => {
    tab = follow_up_with("{each("", "+")}{"7".repeat(size)}", "en")
    expect (tab.count(css(links)) == 1) == is_link
  })
}

table Number | text: Str {
  spaced     | "079 12"
  foreign    | "+962 7"
  arabic     | "٠٧ ٥٥"
  hyphened   | "06-٥٥"
  bracketed  | "(06) 5"
  time       | "5:30"
}

table Words | text: Str {
  arabic    | " هاتف أخي "
  english   | " or "
  touching  | "أو"
  aside     | " (أخي) "
  slash     | " / "
  comma     | "، "
}

// Left to itself, a browser puts a number's groups and its plus sign in reverse beside Arabic.
test "however words and numbers are mixed, each number is drawn whole from left to right" (
  first: Number,
  between: Words,
  second: Number,
  opening: Words?,
) {
  entry = Text("{opening?.text else ""}{first.text}{between.text}{second.text}".trim())
  if entry.char_count() > 30 { return }  // It can't be saved.
  play(() => {
    tab = follow_up_with(entry, each("en", "ar"))
    expect tab.count(css(links)) == 0 and tab.texts(css("tbody bdi")).has(entry)
    expect tab.texts(css("tbody bdi > bdo[dir=ltr]")) == [first.text, second.text]
  })
}

test "an invisible mark that was pasted with an entry can't turn it backward" {
  play(() => {
    tab = follow_up_with("\u{202e}{each("0791234567", "ask my son")}", "en")
    expect not tab.screen().contains("\u{202e}")
  })
}
