// What becomes of a coordinator's invitations once they're no longer one.
import tasks
import test_tabs { css, role }
import server/scenarios { TestClient, anonymous, checkpoint, kill, start, wait }
import ./account
import ./main { play }
import ./people
import ./reset
import ./roles { Role }
import ./helpers/accounts { decide_on, decision, invitation, invite_as, invited, signed_in }
import ./helpers/inbox { mailed_code, mails_to }
import ./helpers/old_release { change_accounts_unrecorded, play_with_old_release }

with scenarios, test_tabs

// Returns the code in their link.
fn send_invitation(sender: TestClient, name: Str, given: Role) -> Text {
  since = checkpoint()
  invite_as(sender, name, given)
  mailed_code(name, since)
}

fn accept(code: Str) {
  anonymous().send(Server.reset.set_password(code, "a-password"))
}

test "a coordinator's unaccepted invitations go when they're disabled or given another role" {
  set_time_limit(2m)
  (is_disabled, restarts) = (each(true, false), each(false, true))
  play(() => {
    ((rana, _), admin) = (invited("Rana", :coordinator), signed_in("admin"))
    withdrawn_codes = [
      send_invitation(rana, "Hala", :coordinator),
      send_invitation(rana, "Omar", :rider),
    ]
    _ = send_invitation(rana, "Lina", :rider)
    accept(send_invitation(rana, "Sami", :mechanic))
    linas_code = send_invitation(admin, "Lina", :rider)
    if restarts {
      kill()
      start([])
    }

    office = admin.open_tab("/people")
    office.click("Change rana@example.com")
    office.click(
      if is_disabled { "Disable this account" } else { role(:menuitemradio, "Mechanic") }
    )
    for is_restored in [false, true] {
      if is_restored {
        decide_on("rana", if is_disabled { :enable } else { :make(:coordinator) })
      }

      for code in withdrawn_codes { expect accept(code) fails e and e.kind is :invalid }
      since = checkpoint()
      wait(11m)  // No second link is sent within ten minutes of the first.
      for name in ["hala", "omar"] {
        anonymous().send(Server.reset.send_link("{name}@example.com"))
      }

      wait(1m)
      expect mails_to("hala", since) == [] and mails_to("omar", since) == []
      expect office.texts(css("tbody strong")) == ["Coordinator", "Lina", "Rana", "Sami"]
    }

    // The notice has stayed for all that time.
    expect office.has_text(css(".toast"), "These invitations were withdrawn")
    expect office.screen().contains("Hala · hala@example.com · Coordinator")
    expect office.screen().contains("Omar · omar@example.com · Rider")
    expect not office.screen().contains("Lina ·") and not office.screen().contains("Sami ·")

    accept(linas_code)
    accept(send_invitation(admin, "Omar", :rider))
    expect ["lina", "omar", "sami"].map(name => signed_in(name).send(Server.account.me()).role)
      == [:rider, :rider, :mechanic]
  })
}

test "nobody gets in by an invitation that's reported as withdrawn, whatever crosses the press" {
  play(() => {
    ((rana, rana_id), admin) = (invited("Rana", :coordinator), signed_in("admin"))
    code = send_invitation(rana, "Hala", :coordinator)
    calls = [
      (anonymous(), Server.reset.set_password(code, "a-password")),
      (rana, invitation(rana, "Omar", "omar@example.com", :coordinator)),
    ]
    disabling = decision(admin, rana_id, :disable)
    simulate(only: [], () => {
      replies = tasks.map_index(3, i => {
        if i < 2 { calls[i].0.post_call(calls[i].1) } else { admin.post_call(disabling) }
      })

      (has_accepted, was_invited) = (replies[0].status() == 200, replies[1].status() == 200)
      expect replies[2].contains("hala@example.com") == (not has_accepted)
      expect replies[2].contains("omar@example.com") == was_invited
      expect admin.send(Server.people.list()).people.map(it => it.name)
        == if has_accepted { ["Coordinator", "Rana", "Hala"] } else { ["Coordinator", "Rana"] }
    })
  })
}

test "they're told even if the reply is lost or late, and they've left People by then" {
  play(() => {
    invite_as(invited("Rana", :coordinator).0, "Hala", :coordinator)
    office = signed_in("admin").open_tab("/people")
    office.click("Change rana@example.com")
    office.set_network(each(:lost_reply(1), :late_reply(1s)))
    office.click("Disable this account")
    office.click("Solved")
    wait(1m)
    expect office.has_text(css(".toast"), "hala@example.com")
  })
}

test "an invitation from before senders were recorded stays" {
  play_with_old_release(change_accounts_unrecorded, () => {
    _ = invited("Rana", :coordinator)
    start(["BUILD=old"])
    since = checkpoint()
    start(["BUILD=new"])
    decide_on("rana", :disable)
    accept(mailed_code("zaid", since))
  })
}
