import test_tabs { css }
import server/scenarios
import ./busy { busy_workshop }
import ./main { play }
import ./people { rider }

with scenarios

test "a queued problem shows its place and its backers" with test_tabs {
  play(() => {
    tab = busy_workshop().zaid.open_tab("/")
    tab.click("It won't fold small enough for a taxi")
    expect tab.is_visible("Posted by Hadi on March 1, 2027")
    expect tab.texts(css("[aria-current=step]")) == ["In the queue"]
    expect tab.texts(css("#standing h2")) == ["It's number 2 in the queue."]

    // That makes it level with the first, which is older.
    tab.click("I have this too: It won't fold small enough for a taxi")
    expect tab.texts(css("#backers bdi")) == ["Hadi", "Lina", "Omar", "Zaid (you)"]
    expect tab.texts(css("#standing h2")) == ["It's number 2 in the queue."]
  })
}

test "a problem on the bench shows who has it" with test_tabs {
  play(() => {
    workshop = busy_workshop()
    tab = workshop.amal.open_tab("/problems/{workshop.seat.id}")
    expect tab.texts(css("[aria-current=step]")) == ["On the bench"]
    expect tab.is_visible("Musa has been working on it since March 1, 2027.")
    expect tab.texts(css("#backers h2")) == ["5 backers"]
  })
}

test "an address with no problem at it says so" with test_tabs {
  play(() => {
    tab = rider("amal").open_tab("/problems/nothing")
    expect tab.is_visible("There's no such problem. Its author may have deleted it.")
  })
}
