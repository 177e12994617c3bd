// A second press lands on whichever row has taken the first one's place.
import test_tabs { css }
import server/scenarios { wait }
import ./account { joined, signed_in }
import ./main { play }

with scenarios, test_tabs

test "a double press on Confirm doesn't give the next stranger a vote" {
  play(() => {
    (nour, stranger) = (joined("nour"), joined("mal"))
    tab = signed_in("admin").open_tab("/people")
    for _ in 0..2 {
      tab.click(css("#newcomers li:first-child button:not(.ghost)"))
      wait(300ms)
    }

    expect nour.send(Server.account.me()).role is :rider
    expect stranger.send(Server.account.me()).role is :newcomer
  })
}
