// A second press lands on whichever row has taken the first one's place.
import test_tabs { css, role }
import server/scenarios { wait }
import ./account
import ./main { play }
import ./helpers/accounts { joined, rider, signed_in }
import ./helpers/page { answer_in, chair_button, chair_confirmation, filter_for_the_unfitted }
import ./helpers/sand { Sand, sand_on_trial }
import ./helpers/story { ask, queue_seen_by, shared_problem, verdict_on }

with scenarios, test_tabs

test "a double press on Confirm doesn't give the next stranger a vote" {
  play(() => {
    (nour, stranger) = (joined("nour"), joined("mal"))
    tab = signed_in("admin").open_tab("/people")
    for _ in 0..2 {
      tab.click(css("#newcomers li:first-child button:not(.ghost)"))
      wait(300ms)
    }

    expect nour.send(Server.account.me()).role is :rider
    expect stranger.send(Server.account.me()).role is :newcomer
  })
}

test "a second press doesn't back the next problem, however slow the reply" {
  reply_takes = each(50ms, 500ms, 3s)
  play(() => {
    amal = rider("amal")
    for title in ["Sand", "Seat"] { _ = shared_problem([copy amal], title) }
    tab = rider("eid").open_tab("/")
    tab.set_network(:late_reply(reply_takes))
    tab.click("I have this too: Sand")
    wait(300ms)
    tab.click("I have this too: Seat")
    wait(reply_takes + 1700ms)
    expect queue_seen_by(amal) == ["Sand: 2", "Seat: 1"]
    tab.click("I have this too: Seat")
    expect queue_seen_by(amal) == ["Sand: 2", "Seat: 2"]
  })
}

test "in every list, a second press does nothing at once, and works after a pause" {
  play(() => {
    admin = signed_in("admin")
    _ = (joined("nour"), joined("mal"), shared_problem([rider("bilal")], "Sand"))
    (tab, button) = match each(0..3) {
      0 => (admin.open_tab("/people"), css("#newcomers li:first-child button:not(.ghost)"))
      1 => (admin.open_tab("/people"), css("#newcomers li:first-child button.ghost"))
      else => (rider("amal").open_tab("/"), css("#queue button"))
    }

    tab.click(button)
    after_one_press = tab.screen()
    wait(each(100ms, 800ms))
    tab.click(button)
    wait(2s)
    expect tab.screen() == after_one_press
    tab.click(button)
    expect tab.screen() != after_one_press
  })
}

test "a second press doesn't open a request where a form has just been sent" {
  play(() => {
    scene = sand_on_trial()
    Sand { amal, bilal, eid, sand, .. } = scene
    is_a_verdict = each(false, true)
    ask(eid, sand)
    amal.send(verdict_on(sand, :worked))
    tab = (if is_a_verdict { bilal } else { eid }).open_tab("/problems/{sand.id}")
    if is_a_verdict {
      tab.click(role(:radio, "It worked"))
      tab.click("Send my verdict")
    } else {
      answer_in(tab, "I no longer need it")
    }

    after_one_press = scene.requests()
    wait(each(100ms, 800ms))
    tab.click("I need this too: Sand")
    wait(2s)
    expect scene.requests() == after_one_press
    tab.click("I need this too: Sand")
    expect scene.requests() != after_one_press
  })
}

test "a second press on Fitted neither undoes the mark nor marks the next rider" {
  play(() => {
    scene = sand_on_trial()
    tab = scene.musa.open_tab("/follow-up")
    is_filtered = each(false, true)
    if is_filtered { filter_for_the_unfitted(tab) }
    for _ in 0..2 {
      tab.click(css("tbody tr:first-child button"))
      wait(each(100ms, 800ms))
    }

    wait(2s)
    expect scene.marks() == ["amal by musa"]
    tab.click(css("tbody tr:first-child button"))
    expect scene.marks() == if is_filtered { ["amal by musa", "bilal by musa"] } else { [] }
  })
}

test "a second press on “I have a different chair now” neither confirms nor cancels" {
  play(() => {
    eid = rider("eid")
    _ = shared_problem([copy eid], "Sand")
    (tab, pause) = (eid.open_tab("/account"), each(100ms, 800ms))
    tab.click(chair_button)
    wait(pause)
    tab.click(each(chair_confirmation, "Cancel"))
    wait(2s)
    expect tab.is_visible(chair_confirmation) and queue_seen_by(eid) == ["Sand: 1"]

    // Nor does one on Cancel ask them again.
    tab.click("Cancel")
    wait(pause)
    tab.click(chair_button)
    wait(2s)
    expect not tab.is_visible(chair_confirmation)

    tab.click(chair_button)
    wait(2s)
    tab.click(chair_confirmation)
    expect queue_seen_by(eid) == ["Sand: 0"]
  })
}
