// Scenes in which an earlier release has used the same data.
import server/members
import server/password_reset
import server/rules
import server/saved_state
import ../main { play_on }
import ../roles { Role }
import ../state { database }

// In this scene, `start(["BUILD=old"])` runs `old_release` to its end, and
// `start(["BUILD=new"])` starts the real server again.
pub fn play_with_old_release<E>(old_release: concurrent fn() fails E, scene: fn()) {
  play_on(() => either_build(old_release), scene)
}

fn either_build<E>(old_release: concurrent fn() fails E) -> u8 {
  if Env.get("BUILD") != "old" { return main.main() }
  old_release() catch _ { return 1 }
  0
}

// This stands for a release that keeps no list of riders or senders. It disables Amal, makes Nour a
// rider, and invites Zaid if Rana has an account.
pub fn change_accounts_unrecorded() {
  with saved_state.Store = database.open(state.store_options) {
    database.change(rules.no_caller(), (_, tx) => {
      for member in tx.members.list().items {
        if member.name == "amal@example.com" {
          members.disable(edit tx, member.id, members.allowed_by_app(), database)
        } else if member.name == "nour@example.com" {
          members.set_role(
            edit tx,
            member.id,
            Role.rider.rank(),
            members.allowed_by_app(),
            database,
          )
        } else if member.name == "rana@example.com" {
          _ = password_reset.invite(edit tx, "zaid@example.com", members.allowed_by_app(), database)
        }
      }
    })
  }
}
