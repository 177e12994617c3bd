// How Follow up shows what a rider has saved as their phone.
import test_tabs { BrowserTab, css }
import server/scenarios
import ./busy { give_contact }
import ./main { play }
import ./people { mechanic, rider }
import ./story { offer, shared_problem }

with scenarios, test_tabs

// Opens Follow up, in which the only row has this entry.
fn follow_up_with(entry: Str, language: Str) -> BrowserTab {
  (amal, musa) = (rider("amal"), mechanic("musa"))
  give_contact(amal, entry, "")
  offer(musa, shared_problem([amal], "Sand"))
  musa.open_tab("/follow-up?lang={language}")
}

const links = "tbody a[href^='tel:']"

test "an entry that's one number is a link to it" {
  (entry, number) = each(
    ("079 555-0101", "0795550101"),
    ("+962 79 555 0303", "00962795550303"),
    ("٠٧٧ ٥٥٥ ٠٢٠٢", "0775550202"),
  )

  play(() => {
    tab = follow_up_with(entry, each("en", "ar"))
    expect tab.texts(css(links)) == [entry] and tab.attribute(css(links), "href") == "tel:{number}"
  })
}

// A bdo draws what's in it from left to right, whatever that is.
test "any other entry is shown whole, with only its numbers forced from left to right" {
  (entry, numbers): (Str, List<Text>) = each(
    ("0791234567 / 0781234567", ["0791234567", "0781234567"]),
    ("0791234567 0781234567", ["0791234567 0781234567"]),
    ("0791234567 هاتف أخي", ["0791234567"]),
    ("ask my son", []),
    ("123456", ["123456"]),
  )

  play(() => {
    tab = follow_up_with(entry, each("en", "ar"))
    expect tab.count(css(links)) == 0 and tab.texts(css("tbody td")).has(entry)
    expect tab.texts(css("tbody bdo[dir=ltr]")) == numbers
  })
}
