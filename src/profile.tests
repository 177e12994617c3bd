import test_tabs
import server/scenarios
import ./main { play }
import ./helpers/accounts { joined, mechanic, rider, signed_in }

test "a rider corrects their name and adds a phone number" with scenarios, test_tabs {
  play(() => {
    amal = rider("amla")
    tab = amal.open_tab("/")
    tab.click("Your account")
    expect tab.is_visible("Rider")
    tab.type("Name", "Amal")
    tab.type("Phone (optional)", "079 555 0101")
    tab.type("Town or neighborhood (optional)", "Salt")
    tab.click("Save")
    expect tab.is_visible("Your details have been saved.")
    expect amal.send(Server.profile.mine())
      == Profile { name: "Amal", phone: "079 555 0101", town: "Salt" }
  })
}

test "everyone with an account can change their own details, and reads back only those"
    with scenarios {
  play(() => {
    everyone = [joined("nour"), rider("amal"), mechanic("musa"), signed_in("admin")]
    profiles =
      List.filled_by(4, i => Profile { name: "Name {i}", phone: "07{i}", town: "Town {i}" })
    for i, person in everyone {
      _ = person.send(
        Server.profile.update(Edit.of(person.send(Server.profile.mine()), profiles[i]))
      )
    }

    expect everyone.map(person => person.send(Server.profile.mine())) == profiles
  })
}
