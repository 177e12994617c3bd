// A press in People that's held up mustn't undo what a coordinator has decided since.
import test_tabs { BrowserTab, css, role }
import server/scenarios { anonymous, checkpoint, wait }
import ./account
import ./main { play }
import ./people
import ./reset
import ./roles { Role }
import ./helpers/accounts {
  decide_on, id_of, invitation, invite_as, joined, rider, signed_in, withdrawal,
}
import ./helpers/inbox { mailed_code }
import ./helpers/page { outdated }

with scenarios, test_tabs

// The press reaches the server only after `meanwhile`.
fn hold_up(tab: BrowserTab, button: Str, meanwhile: fn()) {
  tab.set_network(:offline)
  tab.click(button)
  meanwhile()
  tab.set_network(:ok)
  wait(20s)
}

fn nours_menu() -> BrowserTab {
  tab = signed_in("admin").open_tab("/people")
  tab.click("Change nour@example.com")
  tab
}

fn start_inviting_nour(tab: BrowserTab) {
  tab.click("Invite someone")
  tab.type("Their name", "nour")
  tab.type("Their email", "nour@example.com")
  tab.type("Their role", "rider")
}

fn nours_role() -> Role? {
  signed_in("admin").send(Server.people.list()).people.first_where(it => it.name == "nour")?.role
}

test "a late Coordinator is refused, though the role has been changed back" {
  play(() => {
    _ = rider("nour")
    slow = nours_menu()
    hold_up(slow, role(:menuitemradio, "Coordinator"), () => {
      for given in [Role.coordinator, :rider] { decide_on("nour", :make(given)) }
    })

    expect nours_role() == :rider and slow.screen().contains(outdated)
  })
}

test "a late Disable is refused, though the account has been enabled again" {
  play(() => {
    _ = rider("nour")
    slow = nours_menu()
    hold_up(slow, "Disable this account", () => {
      decide_on("nour", :disable)
      decide_on("nour", :enable)
    })

    expect slow.screen().contains(outdated)
    expect signed_in("nour").send(Server.account.me()).role is :rider
  })
}

test "a late answer to a newcomer is refused, though they're waiting again" {
  play(() => {
    _ = joined("nour")
    slow = signed_in("admin").open_tab("/people")
    hold_up(slow, "{each("Confirm as a rider", "Turn away")}: nour@example.com", () => {
      decide_on("nour", :disable)
      decide_on("nour", :enable)
    })

    expect slow.screen().contains(outdated) and slow.count(css("#newcomers li")) == 1
  })
}

test "a change to someone else doesn't make a press late" {
  play(() => {
    _ = (rider("nour"), rider("omar"))
    slow = nours_menu()
    hold_up(slow, role(:menuitemradio, "Mechanic"), () => decide_on("omar", :disable))
    expect nours_role() == :mechanic and not slow.screen().contains(outdated)
  })
}

test "a late Invite is refused once that address has been invited, and works when it's pressed again" {
  is_withdrawn = each(false, true)
  play(() => {
    admin = signed_in("admin")
    slow = admin.open_tab("/people")
    start_inviting_nour(slow)
    hold_up(slow, "Invite", () => {
      invite_as(admin, "nour", :mechanic)
      if is_withdrawn { admin.send(withdrawal(admin, id_of(admin, "nour"))) }
    })

    expect nours_role() == if is_withdrawn { none } else { some(Role.mechanic) }
    expect slow.screen().contains(outdated)
    slow.click("Invite")
    expect nours_role() == :rider
  })
}

test "a late “Withdraw the invitation” leaves a newer one, and works when it's pressed again" {
  play(() => {
    admin = signed_in("admin")
    invite_as(admin, "nour", :rider)
    (slow, since) = (nours_menu(), checkpoint())
    hold_up(slow, "Withdraw the invitation", () => invite_as(admin, "nour", :mechanic))
    expect nours_role() == :mechanic and slow.screen().contains(outdated)
    if each(true, false) {
      anonymous().send(Server.reset.set_password(mailed_code("nour", since), "a-password"))
      expect signed_in("nour").send(Server.account.me()).role is :mechanic
    } else {
      slow.click("Change nour@example.com")
      slow.click("Withdraw the invitation")
      expect nours_role() is none
    }
  })
}

test "an invitation that was sent while the dialog hid the list makes Invite late too" {
  play(() => {
    admin = signed_in("admin")
    tab = admin.open_tab("/people")
    start_inviting_nour(tab)
    invite_as(admin, "nour", :mechanic)
    wait(1m)
    tab.click("Invite")
    expect nours_role() == :mechanic and tab.screen().contains(outdated)
    tab.click("Invite")
    expect nours_role() == :rider
  })
}

test "a coordinator's own presses don't make their next one late" {
  play(() => {
    tab = signed_in("admin").open_tab("/people")
    for button in [
      role(:menuitemradio, "Rider"),
      role(:menuitemradio, "Mechanic"),
      "Withdraw the invitation",
    ] {
      start_inviting_nour(tab)
      tab.click("Invite")
      tab.click("Change nour@example.com")
      tab.click(button)
      expect not tab.screen().contains(outdated)
    }

    expect nours_role() is none
  })
}

test "a late Invite goes by the address, in just those spellings that the accounts take for it" {
  (first, second) = each(
    ("nour", "NOUR"),
    ("nour", "ｎour"),
    ("zoé", "ZOE\u{301}"),
    ("ǰo", "J\u{30c}o"),
    ("أمل", "ا\u{654}مل"),
    ("أمل", "امل"),
    ("weiß", "weiss"),
    ("σας", "ΣΑΣ"),
    ("ali", "ALİ"),
    ("ali\u{307}", "ALİ"),
    ("ali\u{307}", "ALI\u{307}"),
  )

  play(() => {
    admin = signed_in("admin")
    held_up = invitation(admin, "second", "{second}@example.com", :rider)
    admin.send(invitation(admin, "first", "{first}@example.com", :mechanic))
    was_late = admin.post_call(held_up).contains("changed_elsewhere")
    admin.send(invitation(admin, "second", "{second}@example.com", :rider))
    is_one_account = admin.send(Server.people.list()).people.size == 2
    expect was_late == is_one_account
  })
}
