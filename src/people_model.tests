// Plays generated stories about accounts on the running server, and compares each step with a plain
// model that's written from NOTES.md.
import calls
import server/scenarios { Checkpoint, anonymous, checkpoint, kill, start, wait }
import ./account { mailed_code, signed_in }
import ./main { play }
import ./people
import ./people { Decision, decide, id_of, invite_as, invited }
import ./remedy_mail { mails_to }
import ./reset
import ./roles { Role }

with scenarios

type Who = admin | rana | hala | omar
type Press = invite(Role) | withdraw | decide(Decision)

// The number picks who presses, from those who are coordinators by then.
type Step = press(u8, Who, Press) | accept(Who) | restart
type Steps = List<Step> where it.size <= 14

data Account {
  role: Role,
  is_disabled: Bool = false,
  sender: Who? = none,  // Who last invited them, until they accept.
  has_link: Bool = false,
}

type Model { accounts: Map<Who, Account> }

fn Model.coordinators(self) -> List<Who> {
  Who.all.filter(who => {
    @accounts.get(who) is some(it)
      and it.role is :coordinator
      and not it.is_disabled
      and it.sender is none
  })
}

// Returns false if the press is refused.
fn Model.press(edit self, by: Who, on: Who, press: Press) -> Bool {
  if by == on { return false }
  match press {
    :invite(role) => {
      if @accounts.get(on) is some(it) and (it.sender is none or it.is_disabled) { return false }
      @accounts[on] = Account { role, sender: by, has_link: true }
    }
    :withdraw => {
      if @accounts.get(on)?.sender is none { return false }
      _ = @accounts.swap_remove(on)
    }
    :decide(decision) => {
      var changed = @accounts.get(on) else return false
      match decision {
        :make(role) => changed.role = role
        :enable => changed.is_disabled = false
        :disable => changed = Account { ..changed, is_disabled: true, has_link: false }
      }

      @accounts[on] = changed
    }
  }

  // An invitation lasts only while its sender is a coordinator.
  coordinators = @coordinators()
  @accounts.retain((_, it) => it.sender is not some(sender) or coordinators.has(sender))
  true
}

// Returns whether their newest link lets them in.
fn Model.accept(edit self, who: Who) -> Bool {
  invitee = @accounts.get(who) else return false
  if not invitee.has_link { return false }
  @accounts[who] = Account { role: invitee.role }
  true
}

type Story { model: Model, since: Checkpoint }

fn Story.press(edit self, pick: u8, on: Who, press: Press) {
  coordinators = @model.coordinators()
  by = coordinators[Int(pick) % coordinators.size]
  if press is not :invite(_) and not @model.accounts.has(on) { return }  // They have no row.

  staff = signed_in(by.name)
  expect is_taken(() => match press {
    :invite(role) => invite_as(staff, on.name, role)
    :withdraw => staff.send(Server.people.withdraw(id_of(staff, on.name)))
    :decide(decision) => decide(staff, id_of(staff, on.name), decision)
  }) == @model.press(by, on, press)

  wait(1s)  // for any mail
}

fn Story.accept(edit self, who: Who) {
  if mails_to(who.name, @since).is_empty() { return }
  code = mailed_code(who.name, @since)
  expect is_taken(() => anonymous().send(Server.reset.set_password(code, "a-password")))
    == @model.accept(who)
}

fn is_taken(call: fn() fails calls.CallError) -> Bool {
  call() catch refusal {
    expect refusal.kind is :invalid | :forbidden
    return false
  }

  true
}

fn Story.expect_agreement(self) {
  listed = signed_in(@model.coordinators()[0].name).send(Server.people.list())
  expect listed.size == @model.accounts.size
  for who, account in @model.accounts {
    person = listed.first_where(it => it.email == "{who.name}@example.com")
    expect person.map(it => (it.role, it.is_disabled, it.is_invited))
      == (account.role, account.is_disabled, account.sender is not none)
  }
}

// It begins with two coordinators, and ends with everyone trying their newest link.
fn play_story(steps: [Step]) {
  play(() => {
    _ = invited("rana", :coordinator)
    accounts = Map.of([Who.admin, :rana], who => (who, Account { role: :coordinator }))
    var story = Story { model: Model { accounts }, since: checkpoint() }
    for step in steps + Who.all.map(who => Step.accept(who)) {
      match step {
        :press(pick, on, press) => story.press(pick, on, press)
        :accept(who) => story.accept(who)
        :restart => {
          kill()
          start([])
        }
      }

      story.expect_agreement()
    }
  })
}

test "the accounts agree with a plain model" (steps: Steps) {
  set_time_limit(5m)
  play_story(steps)
}

type FewSteps = List<Step> where it.size <= 4

test "an invitation lasts just while its last sender is a coordinator" (
  given: Role,
  meanwhile: FewSteps,
  decision: Decision,
  afterward: FewSteps,
) {
  set_time_limit(5m)
  var steps: List<Step> = [:press(1, :hala, :invite(given)), :press(1, :omar, :invite(:rider))]
  steps.extend(meanwhile)
  steps.push(:press(0, :rana, :decide(decision)))
  steps.extend(afterward)
  play_story(steps)
}
