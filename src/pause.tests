// The pause that guards against a shaking hand, whose second press lands on whatever has taken the
// first one's place.
import test_tabs { BrowserTab, css, role }
import server/scenarios { now, wait }
import ./account
import ./main { play }
import ./helpers/accounts { joined, rider, signed_in }
import ./helpers/page {
  answer_in, chair_button, chair_confirmation, filter_for_the_unfitted, send_verdict,
}
import ./helpers/sand { Sand, sand_on_trial }
import ./helpers/story { ask, back, mark, queue_seen_by, shared_problem, verdict_on }

with scenarios, test_tabs

// ## What a second press would have done

test "a shaky double press backs a problem, and doesn't undo it" {
  play(() => {
    _ = shared_problem([rider("amal")], "Sand")
    tab = rider("dana").open_tab("/")
    tab.click("I have this too: Sand")
    wait(300ms)
    tab.click(css("#queue button"))
    wait(5s)
    expect tab.is_visible("2 backers")
  })
}

test "a double press on Confirm doesn't give the next stranger a vote" {
  play(() => {
    (nour, stranger) = (joined("nour"), joined("mal"))
    tab = signed_in("admin").open_tab("/people")
    for _ in 0..2 {
      tab.click(css("#newcomers li:first-child button:not(.ghost)"))
      wait(300ms)
    }

    expect nour.send(Server.account.me()).role is :rider
    expect stranger.send(Server.account.me()).role is :newcomer
  })
}

test "a second press doesn't back the next problem, however slow the reply" {
  reply_takes = each(50ms, 500ms, 3s)
  play(() => {
    amal = rider("amal")
    for title in ["Sand", "Seat"] { _ = shared_problem([copy amal], title) }
    tab = rider("eid").open_tab("/")
    tab.set_network(:late_reply(reply_takes))
    tab.click("I have this too: Sand")
    wait(300ms)
    tab.click("I have this too: Seat")
    wait(reply_takes + 1700ms)
    expect queue_seen_by(amal) == ["Sand: 2", "Seat: 1"]
    tab.click("I have this too: Seat")
    expect queue_seen_by(amal) == ["Sand: 2", "Seat: 2"]
  })
}

test "in every list, a second press does nothing at once, and works after a pause" {
  play(() => {
    admin = signed_in("admin")
    _ = (joined("nour"), joined("mal"), shared_problem([rider("bilal")], "Sand"))
    (tab, button) = match each(0..3) {
      0 => (admin.open_tab("/people"), css("#newcomers li:first-child button:not(.ghost)"))
      1 => (admin.open_tab("/people"), css("#newcomers li:first-child button.ghost"))
      else => (rider("amal").open_tab("/"), css("#queue button"))
    }

    tab.click(button)
    after_one_press = tab.screen()
    wait(each(100ms, 800ms))
    tab.click(button)
    wait(2s)
    expect tab.screen() == after_one_press
    tab.click(button)
    expect tab.screen() != after_one_press
  })
}

test "a second press doesn't open a request where a form has just been sent" {
  play(() => {
    scene = sand_on_trial()
    Sand { amal, bilal, eid, sand, .. } = scene
    is_a_verdict = each(false, true)
    ask(eid, sand)
    amal.send(verdict_on(sand, :worked))
    tab = (if is_a_verdict { bilal } else { eid }).open_tab("/problems/{sand.id}")
    if is_a_verdict {
      tab.click(role(:radio, "It worked"))
      tab.click("Send my verdict")
    } else {
      answer_in(tab, "I no longer need it")
    }

    after_one_press = scene.requests()
    wait(each(100ms, 800ms))
    tab.click("I need this too: Sand")
    wait(2s)
    expect scene.requests() == after_one_press
    tab.click("I need this too: Sand")
    expect scene.requests() != after_one_press
  })
}

test "a second press on Fitted neither undoes the mark nor marks the next rider" {
  play(() => {
    scene = sand_on_trial()
    tab = scene.musa.open_tab("/follow-up")
    is_filtered = each(false, true)
    if is_filtered { filter_for_the_unfitted(tab) }
    for _ in 0..2 {
      tab.click(css("tbody tr:first-child button"))
      wait(each(100ms, 800ms))
    }

    wait(2s)
    expect scene.marks() == ["amal by musa"]
    tab.click(css("tbody tr:first-child button"))
    expect scene.marks() == if is_filtered { ["amal by musa", "bilal by musa"] } else { [] }
  })
}

test "a second press on “I have a different chair now” neither confirms nor cancels" {
  play(() => {
    eid = rider("eid")
    _ = shared_problem([copy eid], "Sand")
    (tab, pause) = (eid.open_tab("/account"), each(100ms, 800ms))
    tab.click(chair_button)
    wait(pause)
    tab.click(each(chair_confirmation, "Cancel"))
    wait(2s)
    expect tab.is_visible(chair_confirmation) and queue_seen_by(eid) == ["Sand: 1"]

    // Nor does one on Cancel ask them again.
    tab.click("Cancel")
    wait(pause)
    tab.click(chair_button)
    wait(2s)
    expect not tab.is_visible(chair_confirmation)

    tab.click(chair_button)
    wait(2s)
    tab.click(chair_confirmation)
    expect queue_seen_by(eid) == ["Sand: 0"]
  })
}

// ## The two forms

test "an answer that's sent during the pause is ignored, and stays in its form" {
  play(() => {
    scene = sand_on_trial()
    tab = scene.eid.open_tab("/problems/{scene.sand.id}")
    (choice, note) = (role(:radio, "It hasn't reached me yet"), "Anything to add? (optional)")
    tab.click("I need this too: Sand")
    pressed_at = now()
    tab.click(choice)
    tab.type(note, "No lift")
    tab.click("Send my answer")
    expect now() - pressed_at < 1_000
    wait(2s)
    expect scene.requests() == ["eid: asked"]

    tab.click("Send my answer")
    expect scene.requests() == ["eid: not_reached No lift"]
    expect tab.is_visible("Thank you. Your request is still open.")
    expect not tab.is_checked(choice) and tab.value(note) == ""
  })
}

test "a verdict doesn't wait for the pause" {
  play(() => {
    Sand { amal, sand, .. } = sand_on_trial()
    tab = amal.open_tab("/problems/{sand.id}")
    pressed_at = now()
    send_verdict(tab, "It failed")
    tab.click("Change my verdict")
    send_verdict(tab, "It worked")
    expect now() - pressed_at < 1_000
    expect tab.texts(css("#verdicts .said-worked bdi")) == ["amal (you)"]
  })
}

// ## Every press that brings a pause, whether it's taken or refused and however slow its reply

table Press    | by: Str | button: Str {
  back         | "eid"   | "I have this too: Brakes"
  stop         | "dana"  | "Undo your backing: Brakes"
  ask          | "eid"   | "I need this too: Sand"
  answer       | "hadi"  | "Send my answer"
  verdict      | "bilal" | "Send my verdict"
  change_chair | "dana"  | chair_confirmation
  mark         | "musa"  | "Fitted: bilal, Sand"
  unmark       | "musa"  | "Undo the mark: dana, Sand"
  confirm      | "admin" | "Confirm as a rider: nour@example.com"
  turn_away    | "admin" | "Turn away: nour@example.com"
}

fn set_the_scene() -> Sand {
  scene = sand_on_trial()
  _ = (joined("nour"), joined("mal"), shared_problem([copy scene.amal], "Seat"))
  back(scene.dana, shared_problem([copy scene.amal], "Brakes"))
  ask(rider("hadi"), scene.sand)
  mark(scene.musa, scene.sand, "dana")
  scene
}

// Opens a device on which the press is the next thing to do.
fn ready_for(press: Press, scene: Sand) -> BrowserTab {
  tab = signed_in(press.by).open_tab(match press {
    :back | :stop => "/"
    :ask | :answer | :verdict => "/problems/{scene.sand.id}"
    :change_chair => "/account"
    :mark | :unmark => "/follow-up"
    :confirm | :turn_away => "/people"
  })

  if press is :answer | :verdict { tab.click(role(:radio, "It worked")) }
  if press is :change_chair {
    tab.click(chair_button)
    wait(2s)
  }

  tab
}

// Another of that person's buttons, which waits for the pause and goes once it has worked.
table next_button(by: Str) -> Str {
  "musa"  => "Fitted: amal, Sand"
  "admin" => "Confirm as a rider: mal@example.com"
  else    => "I have this too: Seat"
}

test "the pause covers the second after a press and the second after its reply" {
  set_time_limit(5m)

  // The page sends a press again after two seconds, so a slower reply comes no later than that.
  (press, is_refused, reply_takes) = (each(Press.all), each(false, true), each(500ms, 1800ms))
  play(() => {
    scene = set_the_scene()
    (tab, other) = (ready_for(press, scene), ready_for(press, scene))
    tab.set_network(if is_refused { :late_request(reply_takes) } else { :late_reply(reply_takes) })
    pressed_at = now()
    tab.click(press.button)
    if is_refused { other.click(press.button) }

    // These screens have no other button that waits, and the next screen comes only with the reply.
    has_to_leave = press is :ask | :answer | :verdict | :change_chair
    if has_to_leave { tab.click("Problems") }

    next = next_button(press.by)
    for delay in [300ms, 900ms, reply_takes + 300ms, reply_takes + 900ms].sorted() {
      if has_to_leave and delay < reply_takes { continue }
      wait(delay - Duration.from_ms(now() - pressed_at))
      expect tab.is_visible(next)
      tab.click(next)
    }

    wait(1s)
    expect tab.is_visible(next)
    tab.click(next)
    expect not tab.is_visible(next)
  })
}
