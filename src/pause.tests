// Every press that brings a pause, whether it's taken or refused and however slow its reply.
import test_tabs { BrowserTab, role }
import server/scenarios { now, wait }
import ./main { play }
import ./helpers/accounts { joined, rider, signed_in }
import ./helpers/page { chair_button, chair_confirmation }
import ./helpers/sand { Sand, sand_on_trial }
import ./helpers/story { ask, back, mark, shared_problem }

with scenarios, test_tabs

table Press    | by: Str | button: Str {
  back         | "eid"   | "I have this too: Brakes"
  stop         | "dana"  | "Undo your backing: Brakes"
  ask          | "eid"   | "I need this too: Sand"
  answer       | "hadi"  | "Send my answer"
  verdict      | "bilal" | "Send my verdict"
  change_chair | "dana"  | chair_confirmation
  mark         | "musa"  | "Fitted: bilal, Sand"
  unmark       | "musa"  | "Undo the mark: dana, Sand"
  confirm      | "admin" | "Confirm as a rider: nour@example.com"
  turn_away    | "admin" | "Turn away: nour@example.com"
}

fn set_the_scene() -> Sand {
  scene = sand_on_trial()
  _ = (joined("nour"), joined("mal"), shared_problem([copy scene.amal], "Seat"))
  back(scene.dana, shared_problem([copy scene.amal], "Brakes"))
  ask(rider("hadi"), scene.sand)
  mark(scene.musa, scene.sand, "dana")
  scene
}

// Opens a device on which the press is the next thing to do.
fn ready_for(press: Press, scene: Sand) -> BrowserTab {
  tab = signed_in(press.by).open_tab(match press {
    :back | :stop => "/"
    :ask | :answer | :verdict => "/problems/{scene.sand.id}"
    :change_chair => "/account"
    :mark | :unmark => "/follow-up"
    :confirm | :turn_away => "/people"
  })

  if press is :answer | :verdict { tab.click(role(:radio, "It worked")) }
  if press is :change_chair {
    tab.click(chair_button)
    wait(2s)
  }

  tab
}

// Another of that person's buttons, which waits for the pause and goes once it has worked.
table next_button(by: Str) -> Str {
  "musa"  => "Fitted: amal, Sand"
  "admin" => "Confirm as a rider: mal@example.com"
  else    => "I have this too: Seat"
}

test "the pause covers the second after a press and the second after its reply" {
  set_time_limit(5m)

  // The page sends a press again after two seconds, so a slower reply comes no later than that.
  (press, is_refused, reply_takes) = (each(Press.all), each(false, true), each(500ms, 1800ms))
  play(() => {
    scene = set_the_scene()
    (tab, other) = (ready_for(press, scene), ready_for(press, scene))
    tab.set_network(if is_refused { :late_request(reply_takes) } else { :late_reply(reply_takes) })
    pressed_at = now()
    tab.click(press.button)
    if is_refused { other.click(press.button) }

    // These screens have no other button that waits, and the next screen comes only with the reply.
    has_to_leave = press is :ask | :answer | :verdict | :change_chair
    if has_to_leave { tab.click("Problems") }

    next = next_button(press.by)
    for delay in [300ms, 900ms, reply_takes + 300ms, reply_takes + 900ms].sorted() {
      if has_to_leave and delay < reply_takes { continue }
      wait(delay - Duration.from_ms(now() - pressed_at))
      expect tab.is_visible(next)
      tab.click(next)
    }

    wait(1s)
    expect tab.is_visible(next)
    tab.click(next)
    expect not tab.is_visible(next)
  })
}
