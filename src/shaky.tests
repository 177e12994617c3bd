// A second press lands on whichever row has taken the first one's place.
import test_tabs { css }
import server/scenarios { wait }
import ./account { joined, signed_in }
import ./main { play }
import ./people { rider }
import ./story { shared_problem }

with scenarios, test_tabs

test "a double press on Confirm doesn't give the next stranger a vote" {
  play(() => {
    (nour, stranger) = (joined("nour"), joined("mal"))
    tab = signed_in("admin").open_tab("/people")
    for _ in 0..2 {
      tab.click(css("#newcomers li:first-child button:not(.ghost)"))
      wait(300ms)
    }

    expect nour.send(Server.account.me()).role is :rider
    expect stranger.send(Server.account.me()).role is :newcomer
  })
}

test "in every list, a second press does nothing at once, and works after a pause" {
  play(() => {
    admin = signed_in("admin")
    _ = (joined("nour"), joined("mal"), shared_problem([rider("bilal")], "Sand"))
    (tab, button) = match each(0..3) {
      0 => (admin.open_tab("/people"), css("#newcomers li:first-child button:not(.ghost)"))
      1 => (admin.open_tab("/people"), css("#newcomers li:first-child button.ghost"))
      else => (rider("amal").open_tab("/"), css("#queue button"))
    }

    tab.click(button)
    after_one_press = tab.screen()
    wait(each(100ms, 800ms))
    tab.click(button)
    wait(2s)
    expect tab.screen() == after_one_press
    tab.click(button)
    expect tab.screen() != after_one_press
  })
}
