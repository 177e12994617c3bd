import server/password_reset
import server/rules
import server/saved_state
import server/scenarios { TestClient, start, stored_rows }
import ./main { play, play_on }
import ./people
import ./state { database }
import ./helpers/accounts {
  Decision, decide, id_of, invitation, joined, rider, signed_in, withdrawal,
}

with scenarios

fn expect_the_riders_listed(admin: TestClient) {
  riders =
    admin.send(Server.people.list()).people.filter(it => it.role is :rider and not it.is_disabled)
  listed = stored_rows("riders")
  expect listed.size == riders.size
  expect riders.all(person => listed.any(row => row.key.contains(person.id)))
}

type Subject = amal | nour | hadi
type Decisions = List<(Subject, Decision)> where it.size <= 12

test "the list of riders follows whatever a coordinator does to the accounts" (
  decisions: Decisions,
  invited_as: Role,
) {
  play(() => {
    _ = (rider("amal"), joined("nour"))
    admin = signed_in("admin")
    for role in [Role.rider, invited_as] {
      admin.send(invitation(admin, "hadi", "hadi@example.com", role))
      expect_the_riders_listed(admin)
    }

    for (subject, choice) in decisions {
      decide(admin, id_of(admin, subject.name), choice)
      expect_the_riders_listed(admin)
    }

    admin.send(withdrawal(admin, id_of(admin, "hadi")))
    expect_the_riders_listed(admin)
  })
}

pub fn either_build() -> u8 {
  if Env.get("BUILD") != "old" { return main.main() }
  old_build() catch _ { return 1 }
  0
}

// This stands for a release that changes the accounts, and keeps no list of riders or senders.
fn old_build() {
  with saved_state.Store = database.open(state.store_options) {
    database.change(rules.no_caller(), (_, tx) => {
      for member in tx.members.list().items {
        if member.name == "amal@example.com" {
          members.disable(edit tx, member.id, members.allowed_by_app(), database)
        } else if member.name == "nour@example.com" {
          members.set_role(
            edit tx,
            member.id,
            Role.rider.rank(),
            members.allowed_by_app(),
            database,
          )
        } else if member.name == "rana@example.com" {
          _ = password_reset.invite(edit tx, "zaid@example.com", members.allowed_by_app(), database)
        }
      }
    })
  }
}

test "a start lists the riders as an earlier release left them" {
  play_on(either_build, () => {
    (_, _, admin) = (rider("amal"), joined("nour"), signed_in("admin"))
    start(["BUILD=old"])
    start(["BUILD=new"])
    expect admin.send(Server.people.list()).people.map(it => (it.role, it.is_disabled))
      == [(:coordinator, false), (:rider, true), (:rider, false)]
    expect_the_riders_listed(admin)
  })
}
