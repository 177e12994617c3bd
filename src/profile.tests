import test_tabs
import server/scenarios
import ./main { play }
import ./people { rider }

test "a rider corrects their name and adds a phone number" with scenarios, test_tabs {
  play(() => {
    amal = rider("amla")
    tab = amal.open_tab("/")
    tab.click("Your account")
    expect tab.is_visible("Rider")
    tab.type("Name", "Amal")
    tab.type("Phone (optional)", "079 555 0101")
    tab.type("Town or neighborhood (optional)", "Salt")
    tab.click("Save")
    expect tab.is_visible("Your details have been saved.")
    expect amal.send(Server.profile.mine())
      == Profile { name: "Amal", phone: "079 555 0101", town: "Salt" }
  })
}
