// The example in README.md, press by press, in one browser.
import test_tabs { BrowserTab, css, open_tab }
import server/scenarios { checkpoint }
import ./main { play }
import ./helpers/inbox { mailed_code }
import ./helpers/page { send_verdict, sign_in_by_form }

with scenarios, test_tabs

fn change_to(tab: BrowserTab, name: Str) {
  tab.click("Your account")
  tab.click("Sign out")
  sign_in_by_form(tab, name, "a long password")
}

test "README's example goes from an empty server to a solved problem" {
  play(() => {
    (tab, since) = (open_tab("/"), checkpoint())
    sign_in_by_form(tab, "admin", "a-password")
    tab.click("People")
    names = ["Musa", "Amal", "Bilal", "Dana"]
    for name in names {
      tab.click("Invite someone")
      tab.type("Their name", name)
      tab.type("Their email", "{name.lower_ascii()}@example.com")
      tab.type("Their role", if name == "Musa" { "mechanic" } else { "rider" })
      tab.click("Invite")
    }

    for name in names {
      tab.visit("/reset#{mailed_code(name, since)}")
      tab.type("Password", "a long password")
      tab.click("Set password")
    }

    tab.click("Sign in with it")
    sign_in_by_form(tab, "amal", "a long password")
    title = "Front wheels jam with sand"
    tab.click("Post a problem")
    tab.click("Front wheels")
    tab.type("What keeps going wrong?", title)
    tab.click("Post it")
    for name in ["bilal", "dana"] {
      change_to(tab, name)
      tab.click("I have this too: {title}")
    }

    expect tab.is_visible("3 backers")
    change_to(tab, "musa")
    tab.click("Take it up")
    tab.type("What is it, and how do riders get it?", "We fit sealed bearings. Come any morning.")
    tab.click("Offer this remedy")

    for name in ["amal", "bilal"] {
      change_to(tab, name)
      tab.click("Give my verdict: {title}")
      send_verdict(tab, "It worked")
      if name == "amal" { expect tab.is_visible("1 more “it worked” will solve it") }
    }

    expect tab.has_text(css(".alert"), "when 2 of 3 said that the remedy worked.")
    tab.visit("/solved")
    expect tab.is_visible(title) and tab.is_visible("1 rider still needs it")
  })
}
