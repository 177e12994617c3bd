// Steps that are taken in a tab, and words that several tests look for there.
import test_tabs { BrowserTab, css, role }
import server/scenarios { checkpoint, wait }
import ./inbox { mailed_code }

pub const outdated = "That didn't go through, because this has changed since you saw it. Please check it and try again."

pub const chair_button = "I have a different chair now"
pub const chair_confirmation = "Yes, do all of this"

pub fn join_by_form(tab: BrowserTab, name: Str) {
  tab.click("Create an account")
  tab.type("Email", "{name}@example.com")
  tab.type("Name", name)
  tab.type("Password", "a-password")
  since = checkpoint()
  tab.click("Join")
  tab.type("Code", mailed_code(name, since))
  tab.click("Join")
}

pub fn sign_in_by_form(tab: BrowserTab, name: Str, password: Str) {
  tab.type("Email", "{name}@example.com")
  tab.type("Password", password)
  tab.click("Sign in")
}

pub fn answer_in(tab: BrowserTab, answer: Str, note: Str = "") {
  wait(2s)
  tab.click(role(:radio, answer))
  tab.type("Anything to add? (optional)", note)
  tab.click("Send my answer")
}

pub fn filter_for_the_unfitted(tab: BrowserTab) {
  tab.click("Filter by Fitting")
  tab.click(css("label:has([type=checkbox])", showing: "Not yet fitted"))
  tab.press("escape")
}

pub fn send_verdict(tab: BrowserTab, answer: Str) {
  tab.click(answer)
  tab.click("Send my verdict")
}
