import server/scenarios { TestClient, start, stored_rows }
import ./main { play }
import ./people
import ./helpers/accounts {
  Decision, decide, id_of, invitation, joined, rider, signed_in, withdrawal,
}
import ./helpers/old_release { change_accounts_unrecorded, play_with_old_release }

with scenarios

fn expect_the_riders_listed(admin: TestClient) {
  riders =
    admin.send(Server.people.list()).people.filter(it => it.role is :rider and not it.is_disabled)
  listed = stored_rows("riders")
  expect listed.size == riders.size
  expect riders.all(person => listed.any(row => row.key.contains(person.id)))
}

type Subject = amal | nour | hadi
type Decisions = List<(Subject, Decision)> where it.size <= 12

test "the list of riders follows whatever a coordinator does to the accounts" (
  decisions: Decisions,
  invited_as: Role,
) {
  play(() => {
    _ = (rider("amal"), joined("nour"))
    admin = signed_in("admin")
    for role in [Role.rider, invited_as] {
      admin.send(invitation(admin, "hadi", "hadi@example.com", role))
      expect_the_riders_listed(admin)
    }

    for (subject, choice) in decisions {
      decide(admin, id_of(admin, subject.name), choice)
      expect_the_riders_listed(admin)
    }

    admin.send(withdrawal(admin, id_of(admin, "hadi")))
    expect_the_riders_listed(admin)
  })
}

test "a start lists the riders as an earlier release left them" {
  play_with_old_release(change_accounts_unrecorded, () => {
    (_, _, admin) = (rider("amal"), joined("nour"), signed_in("admin"))
    start(["BUILD=old"])
    start(["BUILD=new"])
    expect admin.send(Server.people.list()).people.map(it => (it.role, it.is_disabled))
      == [(:coordinator, false), (:rider, true), (:rider, false)]
    expect_the_riders_listed(admin)
  })
}
