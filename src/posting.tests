import test_tabs { open_tab }
import server/scenarios
import ./account { join_by_form }
import ./main { play }

with scenarios

test "a blank title is explained, and a real one is posted" with test_tabs {
  play(() => {
    tab = open_tab("/")
    join_by_form(tab, "amal")
    tab.click("Front wheels")
    tab.type("What keeps going wrong?", " ")
    tab.click("Post it")
    expect tab.is_visible("Say what goes wrong, in up to 100 characters.")
    tab.type("What keeps going wrong?", "Sand jams them")
    tab.click("Post it")
    expect tab.value("What keeps going wrong?") == ""
  })
}
