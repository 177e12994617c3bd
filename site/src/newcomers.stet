// The two ways in: the coordinator confirms someone who has joined, or invites them.
import avatar { Avatar }
import calls
import icons { Icon }
import messages
import widgets/dialog
import widgets/toasts
import ../../src/people
import ../../src/account { UserName }
import ../../src/roles { Role }
import ../../src/roster { Person }
import ./layout { Field }
import ./stamping
import ./steady { SteadyButton }
import ./words

table Say        | text: Literal? {
  waiting        | `Waiting to be confirmed`
  confirm        | `Confirm as a rider`
  turn_away      | `Turn away`
  invite_someone | `Invite someone`
  their_name     | `Their name`
  their_email    | `Their email`
  their_role     | `Their role`
  equals         | `A coordinator can demote or disable any other coordinator, including you.`
  invite         | `Invite`
  cancel         | `Cancel`
  sent           | `The invitation is on its way.`
}

Say is translated

pub view Newcomers(waiting: List<Person>) {
  if waiting.is_empty() { return }
  <div id="newcomers" class="card stack">
    <h2>{say(:waiting)}</h2>
    <ul class="people">
      for person in waiting { <Newcomer person={person}/> }
    </ul>
  </div>
}

view Newcomer(person: Person) {
  live decision = calls.deciding_on(stamping.of_account(person))

  <li>
    <Avatar name={person.name}/>
    <div class="who"><bdi>{person.name}</bdi><bdi class="muted">{person.email}</bdi></div>
    <SteadyButton
      aria-label="{say(:confirm)}: {person.email}"
      on.press={_ = await Server.people.set_role(@decision.seen, :rider)}
    >
      <Icon name={icons.check}/>{say(:confirm)}
    </SteadyButton>
    <SteadyButton
      class="ghost"
      aria-label="{say(:turn_away)}: {person.email}"
      on.press={_ = await Server.people.set_disabled(@decision.seen, true)}
    >
      {say(:turn_away)}
    </SteadyButton>
  </li>
}

pub view InviteButton(decision_count: Int) {
  var is_open = false

  <button class="primary" on.click={@is_open = true}>
    <Icon name={icons.user_plus}/>{say(:invite_someone)}
  </button>
  if @is_open {
    <InviteDialog decision_count={decision_count} on.close={@is_open = false}/>
  }
}

view InviteDialog(decision_count: Int, on.close) {
  // The dialog hides the list, so this doesn't follow it until they've been told of a change.
  var count_at_opening: Int? = decision_count

  fn send(name: UserName, email: Text, role: Role) {
    seen = stamping.unread(@count_at_opening else decision_count)
    await Server.people.invite(seen, name, email, role) catch refusal {
      if refusal.code == "changed_elsewhere" { @count_at_opening = none }
      fail refusal
    }
  }

  <dialog.Dialog aria-label={say(:invite_someone)} on.close={on.close()}>
    <form
      on.submit={
        await send(form)
        toasts.show(say(:sent), kind: :success)
        await on.close()
      }
    >
      <h2>{say(:invite_someone)}</h2>
      <Field label={say(:their_name)} name="name" dir="auto" required autocomplete="off"/>
      <Field label={say(:their_email)} name="email" type="email" required autocomplete="off"/>
      <label>
        {say(:their_role)}
        <select name="role">
          for role in Role.all.filter(it => it is not :newcomer) key role {
            <option value={role}>{words.role_name(role)}</option>
          }
        </select>
      </label>
      <p class="muted">{say(:equals)}</p>
      <footer>
        <button type="button" on.click={on.close()}>{say(:cancel)}</button>
        <button class="primary">{say(:invite)}</button>
      </footer>
    </form>
  </dialog.Dialog>
}
