// Plays generated stories about accounts on the running server, and compares each step with a plain
// model that's written from NOTES.md.
import calls { ExportCall }
import server/scenarios { Checkpoint, TestClient, anonymous, checkpoint, kill, start, wait }
import ./invitations { Invitee }
import ./main { play }
import ./people
import ./reset
import ./roles { Role }
import ./helpers/accounts { Decision, decision, id_of, invitation, invited, signed_in, withdrawal }
import ./helpers/inbox { mailed_code, mails_to }
import ./helpers/page { outdated }

with scenarios

type Who = admin | rana | hala | omar
type Press = invite(Role) | withdraw | decide(Decision)

// A press's number picks who makes it, from those who are coordinators by then. `deliver` picks any
// press so far, which may be one that was held up or one that has already been used.
type Step = press(u8, Who, Press) | hold(u8, Who, Press) | deliver(u8) | accept(Who) | restart
type Steps = List<Step> where it.size <= 14

data Account {
  role: Role,
  is_disabled: Bool = false,
  sender: Who? = none,  // Who last invited them, until they accept.
  has_link: Bool = false,
}

type Model {
  accounts: Map<Who, Account>,
  decided: List<Who> = [],  // Whom each decision so far was about.
}

fn Model.coordinators(self) -> List<Who> {
  Who.all.filter(who => {
    @accounts.get(who) is some(it)
      and it.role is :coordinator
      and not it.is_disabled
      and it.sender is none
  })
}

// Returns false if the press is refused.
fn Model.press(edit self, by: Who, on: Who, press: Press) -> Bool {
  if by == on { return false }
  match press {
    :invite(role) => {
      if @accounts.get(on) is some(it) and (it.sender is none or it.is_disabled) { return false }
      @accounts[on] = Account { role, sender: by, has_link: true }
    }
    :withdraw => {
      if @accounts.get(on)?.sender is none { return false }
      _ = @accounts.swap_remove(on)
    }
    :decide(choice) => {
      var changed = @accounts.get(on) else return false
      match choice {
        :make(role) => changed.role = role
        :enable => changed.is_disabled = false
        :disable => changed = Account { ..changed, is_disabled: true, has_link: false }
      }

      @accounts[on] = changed
    }
  }

  @decided.push(on)

  // An invitation lasts only while its sender is a coordinator.
  for who in Who.all {
    if @accounts.get(who)?.sender is some(sender) and not @coordinators().has(sender) {
      _ = @accounts.swap_remove(who)
      @decided.push(who)
    }
  }

  true
}

// Returns whether their newest link lets them in.
fn Model.accept(edit self, who: Who) -> Bool {
  invitee = @accounts.get(who) else return false
  if not invitee.has_link { return false }
  @accounts[who] = Account { role: invitee.role }
  true
}

// A press as its screen made it.
type Call = plain(ExportCall<()>) | deciding(ExportCall<List<Invitee>>)
data Made { by: Who, on: Who, press: Press, call: Call, decisions_seen: Int }

type Story { model: Model, since: Checkpoint, made: List<Made> = [] }

// Returns false if there's no row to press in.
fn Story.make(edit self, pick: u8, on: Who, press: Press) -> ignorable Bool {
  if press is not :invite(_) and not @model.accounts.has(on) { return false }
  coordinators = @model.coordinators()
  by = coordinators[Int(pick) % coordinators.size]
  staff = signed_in(by.name)
  call: Call = match press {
    :invite(role) => :plain(invitation(staff, on.name, "{on.name}@example.com", role))
    :withdraw => :plain(withdrawal(staff, id_of(staff, on.name)))
    :decide(choice) => :deciding(decision(staff, id_of(staff, on.name), choice))
  }

  @made.push(Made { by, on, press, call, decisions_seen: @model.decided.size })
  true
}

fn Story.deliver(edit self, index: Int) {
  Made { by, on, press, call, decisions_seen } = copy @made[index]
  if not @model.coordinators().has(by) { return }  // access.tests has what they can do then.

  (staff, earlier) = (signed_in(by.name), @model.decided.size)
  if @model.decided[decisions_seen..].has(on) {
    expect send(staff, call) fails e and e.code == "changed_elsewhere" and e.message == outdated
  } else if @model.press(by, on, press) {
    withdrawn = @model.decided[earlier + 1..].map(who => Text(who.name))
    expect send(staff, call).sorted() == withdrawn.sorted()
    wait(1s)  // for any mail
  } else {
    expect send(staff, call) fails e and e.kind is :invalid | :forbidden and e.message != outdated
  }
}

// Returns the names of those whose invitations the coordinator is told were withdrawn.
fn send(staff: TestClient, call: Call) -> List<Text> {
  match call {
    :plain(it) => {
      staff.send(it)
      []
    }
    :deciding(it) => staff.send(it).map(withdrawn => Text(withdrawn.name))
  }
}

fn Story.accept(edit self, who: Who) {
  if mails_to(who.name, @since).is_empty() { return }
  code = mailed_code(who.name, @since)
  accepting = Server.reset.set_password(code, "a-password")
  if @model.accept(who) {
    anonymous().send(accepting)
  } else {
    expect anonymous().send(accepting) fails e and e.kind is :invalid
  }
}

fn Story.expect_agreement(self) {
  listed = signed_in(@model.coordinators()[0].name).send(Server.people.list()).people
  expect listed.size == @model.accounts.size
  for who, account in @model.accounts {
    person = listed.first_where(it => it.email == "{who.name}@example.com")
    expect person.map(it => (it.role, it.is_disabled, it.is_invited))
      == (account.role, account.is_disabled, account.sender is not none)
  }
}

// It begins with two coordinators, and ends with everyone trying their newest link. Then every
// press arrives once more.
fn play_story(steps: [Step]) {
  play(() => {
    _ = invited("rana", :coordinator)
    accounts = Map.of([Who.admin, :rana], who => (who, Account { role: :coordinator }))
    var story = Story { model: Model { accounts }, since: checkpoint() }
    for step in steps + Who.all.map(who => Step.accept(who)) {
      match step {
        :press(pick, on, press) => if story.make(pick, on, press) {
          story.deliver(story.made.size - 1)
        }
        :hold(pick, on, press) => story.make(pick, on, press)
        :deliver(pick) => if not story.made.is_empty() {
          story.deliver(Int(pick) % story.made.size)
        }
        :accept(who) => story.accept(who)
        :restart => {
          kill()
          start([])
        }
      }

      story.expect_agreement()
    }

    for index in 0..story.made.size {
      story.deliver(index)
      story.expect_agreement()
    }
  })
}

test "the accounts agree with a plain model" (steps: Steps) {
  set_time_limit(5m)
  play_story(steps)
}

type FewSteps = List<Step> where it.size <= 4

test "an invitation lasts just while its last sender is a coordinator" (
  given: Role,
  meanwhile: FewSteps,
  choice: Decision,
  afterward: FewSteps,
) {
  set_time_limit(5m)
  var steps: List<Step> = [:press(1, :hala, :invite(given)), :press(1, :omar, :invite(:rider))]
  steps.extend(meanwhile)
  steps.push(:press(0, :rana, :decide(choice)))
  steps.extend(afterward)
  play_story(steps)
}

type FewPresses = List<(Bool, Press)> where it.size <= 3

// Hala is a stranger, an invitee or a member. Each press meanwhile is about her or about Omar.
test "a held-up press is refused just when there's been a decision about that person" (
  late: Press,
  meanwhile: FewPresses,
) {
  set_time_limit(5m)
  var steps: List<Step> = [:press(1, :hala, :invite(:rider)), :accept(:hala)]
  steps.truncate(each(0..3))
  steps.push(:hold(0, :hala, late))
  for (is_about_her, press) in meanwhile {
    steps.push(:press(1, if is_about_her { :hala } else { :omar }, press))
  }

  play_story(steps)
}
