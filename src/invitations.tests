// What becomes of a coordinator's invitations once they're no longer one.
import test_tabs { css, role }
import server/scenarios { TestClient, anonymous, checkpoint, kill, start, wait }
import ./account { mailed_code, signed_in }
import ./main { play }
import ./people { decide_on, invite_as, invited }
import ./remedy_mail { mails_to }
import ./reset
import ./roles { Role }

with scenarios, test_tabs

// Returns the code in their link.
fn send_invitation(sender: TestClient, name: Str, given: Role) -> Text {
  since = checkpoint()
  invite_as(sender, name, given)
  mailed_code(name, since)
}

fn accept(code: Str) {
  anonymous().send(Server.reset.set_password(code, "a-password"))
}

test "a coordinator's unaccepted invitations go when they're disabled or given another role" {
  (is_disabled, restarts) = (each(true, false), each(false, true))
  play(() => {
    ((rana, _), admin) = (invited("Rana", :coordinator), signed_in("admin"))
    withdrawn_codes = [
      send_invitation(rana, "Hala", :coordinator),
      send_invitation(rana, "Omar", :rider),
    ]
    _ = send_invitation(rana, "Lina", :rider)
    accept(send_invitation(rana, "Sami", :mechanic))
    linas_code = send_invitation(admin, "Lina", :rider)
    if restarts {
      kill()
      start([])
    }

    office = admin.open_tab("/people")
    office.click("Change rana@example.com")
    office.click(
      if is_disabled { "Disable this account" } else { role(:menuitemradio, "Mechanic") }
    )
    for is_restored in [false, true] {
      if is_restored {
        decide_on("rana", if is_disabled { :enable } else { :make(:coordinator) })
      }

      for code in withdrawn_codes { expect accept(code) fails e and e.kind is :invalid }
      since = checkpoint()
      wait(11m)  // No second link is sent within ten minutes of the first.
      for name in ["hala", "omar"] {
        anonymous().send(Server.reset.send_link("{name}@example.com"))
      }

      wait(1m)
      expect mails_to("hala", since) == [] and mails_to("omar", since) == []
      expect office.texts(css("tbody strong")) == ["Coordinator", "Lina", "Rana", "Sami"]
    }

    // The notice has stayed for all that time.
    told = office.screen().lines().filter(line => line.contains("were withdrawn"))
    expect told.size == 1
    expect office.screen().contains("Hala · hala@example.com · Coordinator")
    expect office.screen().contains("Omar · omar@example.com · Rider")
    expect not office.screen().contains("Lina ·") and not office.screen().contains("Sami ·")

    accept(linas_code)
    accept(send_invitation(admin, "Omar", :rider))
    expect ["lina", "omar", "sami"].map(name => signed_in(name).send(Server.account.me()).role)
      == [:rider, :rider, :mechanic]
  })
}
