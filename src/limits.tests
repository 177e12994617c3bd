// The limits on what people type. They count characters, and an Arabic letter is two bytes.
import test_tabs { BrowserTab }
import server/scenarios
import ./detail
import ./main { play }
import ./profile
import ./helpers/accounts { rider }
import ./helpers/page { send_verdict }
import ./helpers/sand { Sand, sand_in_the_queue, sand_on_trial }
import ./helpers/story { take_up }

with scenarios, test_tabs

// Sends the form with one letter too many, and then with the most that's allowed, which it returns.
fn send_longest(tab: BrowserTab, field: Str, limit: Int, refusal: Str, send: fn()) -> Text {
  tab.type(field, "ع".repeat(limit + 1))
  send()
  expect tab.is_visible(refusal)
  tab.type(field, "ع".repeat(limit))
  send()
  expect not tab.is_visible(refusal)
  "ع".repeat(limit)
}

test "a name can have 100 characters, a phone entry 30 and a town 100" {
  play(() => {
    amal = rider("amal")
    tab = amal.open_tab("/account")
    typed = [
      ("Name", 100, "Enter a name of up to 100 characters."),
      ("Phone (optional)", 30, "Keep the number to 30 characters."),
      ("Town or neighborhood (optional)", 100, "Keep this to 100 characters."),
    ].map(((field, limit, refusal)) => {
      send_longest(tab, field, limit, refusal, () => tab.click("Save"))
    })

    saved = amal.send(Server.profile.mine())
    expect (saved.name, saved.phone, saved.town) == (typed[0], typed[1], typed[2])
  })
}

test "a verdict's note can have 500 characters" {
  play(() => {
    Sand { amal, sand, .. } = sand_on_trial()
    (tab, field) = (amal.open_tab("/problems/{sand.id}"), "Anything to add? (optional)")
    refusal = "Keep the note to 500 characters."
    note = send_longest(tab, field, 500, refusal, () => send_verdict(tab, "It worked"))
    expect amal.send(Server.detail.of(sand.id)).progress is :on_trial(trial)
      and trial.voices[0].note == note
  })
}

test "a remedy can have 4,000 characters" {
  play(() => {
    Sand { musa, sand, .. } = sand_in_the_queue()
    take_up(musa, sand)
    (tab, field) = (musa.open_tab("/problems/{sand.id}"), "What is it, and how do riders get it?")
    refusal = "Describe the remedy, in up to 4,000 characters."
    remedy = send_longest(tab, field, 4_000, refusal, () => tab.click("Offer this remedy"))
    expect musa.send(Server.detail.of(sand.id)).progress is :on_trial(trial)
      and trial.instructions == remedy
  })
}
