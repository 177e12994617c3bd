// Plays generated stories on the real server and on a plain model of NOTES.md, and compares what
// was refused and what the screens would show. The claims each cover one call, and this covers the
// way there and back: the session, the routes, the disk, and one call after another.
import calls { ExportCall, Seen }
import server/scenarios { TestClient, kill, start }
import ./account { signed_in }
import ./backing
import ./board
import ./detail
import ./follow_up
import ./main { play }
import ./people { Decision, decide, id_of, mechanic, rider }
import ./remedy { Verdict }
import ./repairs
import ./story { bench_seen_by, queue_seen_by, remedy_for, shared_problem }
import ./summary { Subject }
import ./verdicts { Ballot }

type Rider = amal | bilal | dana
type Mechanic = musa | omar
type Status = riding | disabled | in_the_workshop | unconfirmed  // Of someone who began as a rider.
type Fault = sand | brakes | seat  // In the order that they're posted.

type Step =
  | back(Rider, Fault)
  | stop(Rider, Fault)
  | take_up(Mechanic, Fault)
  | put_back(Mechanic, Fault)
  | offer(Mechanic, Fault)
  | withdraw(Mechanic, Fault)
  | judge(Rider, Fault, Verdict)

// ## The model

type Place = queue | bench(Mechanic) | trial(Mechanic) | solved

data Card {
  fault: Fault,
  backers: List<Rider>,
  place: Place = :queue,
  offers: Int = 0,
  take_ups: Int = 0,
  changes_of_mind: List<Int>,                     // About backing it, by rider. Posting isn't one.
  list: List<Rider> = [],                         // The latest remedy's.
  verdicts: List<Verdict?> = [none, none, none],  // On that remedy, by rider.
}

fn Card.verdict_of(self, backer: Rider) -> Verdict? { @verdicts[Int(backer)] }

data Model { cards: List<Card>, statuses: List<Status> = [:riding, :riding, :riding] }

fn Model.status_of(self, backer: Rider) -> Status { @statuses[Int(backer)] }
fn Model.rides(self, backer: Rider) -> Bool { @status_of(backer) is :riding }

// Those who are shown as its backers.
fn Model.counted(self, card: Card) -> List<Rider> {
  if card.place is :trial(_) | :solved { card.list } else { card.backers.filter(it => @rides(it)) }
}

// Whether it would be solved if everyone who can still answer said that it worked.
fn Model.can_pass(self, card: Card) -> Bool {
  best = card.list.map(it => if @rides(it) { some(Verdict.worked) } else { card.verdict_of(it) })
  3 * best.count(it => it == :worked) >= 2 * card.list.size
}

fn Model.queue(self) -> List<Card> {
  @cards.filter(it => it.place is :queue).sorted_by(it => (-@counted(it).size, Int(it.fault)))
}

fn Model.next_for(self, fixer: Mechanic) -> Fault? {
  if @cards.any(it => it.place == :bench(fixer)) { return none }
  first = try @queue().first()
  if @counted(first).is_empty() { none } else { first.fault }
}

// Returns the card as the step leaves it, or none if the step should be refused.
fn Model.after(self, step: Step) -> Card? {
  var card = copy @cards[Int(step.fault())]
  is_open = card.place is :queue | :bench(_)
  match step {
    :back(backer, _) if is_open and @rides(backer) => if not card.backers.has(backer) {
      card.backers.push(backer)
    }
    :stop(backer, _) if is_open and @status_of(backer) is :riding | :in_the_workshop =>
      card.backers.retain(it => it != backer)
    :take_up(fixer, fault) if @next_for(fixer) == fault => {
      card.place = :bench(fixer)
      card.take_ups += 1
    }
    :put_back(fixer, _) if card.place == :bench(fixer) => card.place = :queue
    :withdraw(fixer, _) if card.place == :trial(fixer) => card.place = :queue
    :offer(fixer, _) if card.place == :bench(fixer) and not @counted(card).is_empty() => {
      card.list = @counted(card)
      card.place = :trial(fixer)
      card.offers += 1
      card.verdicts = [none, none, none]
    }
    :judge(backer, _, verdict)
        if card.place is :trial(_) and card.list.has(backer) and @rides(backer) => {
      card.verdicts[Int(backer)] = verdict
      if 3 * card.verdicts.count(it => it == :worked) >= 2 * card.list.size { card.place = :solved }
      if 3 * card.verdicts.count(it => it == :failed) > card.list.size { card.place = :queue }
    }
    else => return none
  }

  for backer in Rider.all {
    if card.backers.has(backer) != @cards[Int(card.fault)].backers.has(backer) {
      card.changes_of_mind[Int(backer)] += 1
    }
  }

  card
}

// A press to back, stop or take up is outdated just when this has changed since it was made.
fn Model.turn_of(self, step: Step) -> Int? {
  card = @cards[Int(step.fault())]
  match step {
    :back(backer, _) | :stop(backer, _) => card.changes_of_mind[Int(backer)]
    :take_up(_, _) => card.take_ups
    else => none
  }
}

fn Step.fault(self) -> Fault {
  match self {
    :back(_, fault) | :stop(_, fault) | :judge(_, fault, _) => fault
    :take_up(_, fault) | :put_back(_, fault) | :offer(_, fault) | :withdraw(_, fault) => fault
  }
}

fn Step.backer(self) -> Rider? {
  :back(backer, _) | :stop(backer, _) | :judge(backer, _, _) = self else return none
  backer
}

// Most steps are refused at any moment, so a story that only drew from them all would get nowhere.
type Turn =
  | any_step(Step)
  | fair_step(u16)
  | fair_work(u16)
  | become(Rider, Status)
  | restart
  | hold(Step)  // Makes a press that doesn't arrive yet.
  | hold_fair(u16)
  | deliver  // The oldest of those arrives.

type Turns = List<Turn> where it.size <= 40

fn Model.fair_steps(self) -> List<Step> {
  var steps = List<Step>()
  for fault in Fault.all {
    for fixer in Mechanic.all {
      steps.extend([
        :take_up(fixer, fault),
        :offer(fixer, fault),
        :put_back(fixer, fault),
        :withdraw(fixer, fault),
      ])
    }

    for backer in Rider.all {
      steps.extend([:back(backer, fault), :stop(backer, fault)])
      for verdict in Verdict.all { steps.push(:judge(backer, fault, verdict)) }
    }
  }

  steps.filter(step => @after(step) is not none)
}

// ## The server

data Cast {
  admin: TestClient,
  riders: List<TestClient>,
  mechanics: List<TestClient>,
  subjects: List<Subject>,
}

fn Cast.change_status(edit self, backer: Rider, was: Status, status: Status) {
  id = id_of(@admin, backer.name)
  if was is :disabled {
    decide(@admin, id, :enable)
    @riders[Int(backer)] = signed_in(backer.name)
  }

  decide(@admin, id, match status {
    :riding => Decision.make(:rider)
    :disabled => :disable
    :in_the_workshop => :make(:mechanic)
    :unconfirmed => :make(:newcomer)
  })
}

data Press { step: Step, turn: Int?, call: ExportCall<()> }

// The call that this step's button would make, from a screen that's up to date. Someone who has no
// such screen makes one up.
fn Cast.press(self, step: Step, model: Model) -> Press {
  card = model.cards[Int(step.fault())]
  (subject, member) = (@subjects[Int(step.fault())], @taker_of(step))
  shown = some(member.send(Server.detail.of(subject.id))) catch _ { none }
  changes = Seen.of(shown?.summary.my_backing_changes else model.turn_of(step) else 0)
  call = match step {
    :back(_, _) => Server.backing.back(Seen.of(subject), changes)
    :stop(_, _) => Server.backing.stop(subject.id, changes)
    :take_up(_, _) =>
      Server.repairs.take_up(Seen.of(subject), Seen.of(shown?.summary.take_ups else 0))
    :put_back(_, _) => Server.repairs.put_back(subject.id, bench_seen_by(member, subject))
    :offer(_, _) => remedy_for(member, subject, "Try this")
    :withdraw(_, _) => Server.repairs.withdraw(subject.id, card.offers)
    :judge(backer, _, verdict) => {
      forged = Ballot {
        problem_id: subject.id,
        remedy_number: card.offers,
        given: none,
        given_at: none,
      }

      Server.verdicts.give(Seen.of(shown?.ballot else forged), verdict, "")
    }
  }

  Press { step, turn: model.turn_of(step), call }
}

fn Cast.taker_of(self, step: Step) -> TestClient {
  match step {
    :back(backer, _) | :stop(backer, _) | :judge(backer, _, _) => @riders[Int(backer)]
    :take_up(fixer, _) | :put_back(fixer, _) | :offer(fixer, _) | :withdraw(fixer, _) =>
      @mechanics[Int(fixer)]
  }
}

fn Cast.send(self, press: Press) { @taker_of(press.step).send(press.call) }

fn Cast.expect_refusal(self, press: Press, model: Model, is_late: Bool = false) {
  is_signed_out = press.step.backer() is some(backer) and model.status_of(backer) is :disabled
  expect @send(press) fails e
    and if is_signed_out {
      e.kind is :signed_out
    } else {
      e.kind is :invalid | :forbidden or (is_late and e.code == "changed_elsewhere")
    }
}

// Sends a press that may have been held up. `used` has those that have changed something, each of
// which used up what its screen showed, so has to be refused however often it comes again.
fn Cast.deliver(self, press: Press, edit model: Model, edit used: List<Press>) {
  (step, at) = (press.step, Int(press.step.fault()))
  if press.turn != model.turn_of(step) { return @expect_refusal(press, model, is_late: true) }
  card = model.after(step) else return @expect_refusal(press, model)
  @send(press)
  if card != model.cards[at] or step is :judge(_, _, _) { used.push(press) }
  model.cards[at] = card
  for late in used.filter(it => it.step.fault() == step.fault()) {
    @expect_refusal(late, model, is_late: true)
  }
}

fn Cast.expect_to_see(self, model: Model) {
  cards = model.cards
  (musa, trials) = (@mechanics[0], cards.filter(it => it.place is :trial(_)))
  expect queue_seen_by(musa) == model.queue().map(it => "{it.fault.name}: {model.counted(it).size}")
  expect musa.send(Server.board.solved()).map(it => it.summary.backers).sorted()
    == cards.filter(it => it.place is :solved).map(it => it.list.size).sorted()

  for fixer in Mechanic.all {
    shown = @mechanics[Int(fixer)].send(Server.board.current())
    expect shown.next_to_take == model.next_for(fixer).map(it => @subjects[Int(it)].id)
    expect shown.on_bench.filter(it => it.is_mine).map(it => it.summary.subject.details.title)
      == cards.filter(it => it.place == :bench(fixer)).map(it => Text(it.fault.name))
    expect shown.on_bench.map(it => it.summary.backers)
      == cards.filter(it => it.place is :bench(_)).map(it => model.counted(it).size)
    expect shown.on_trial.map(it => it.summary.backers) == trials.map(it => it.list.size)
    expect shown.on_trial.map(it => it.can_pass) == trials.map(it => model.can_pass(it))
    expect shown.on_trial.map(trial => trial.missing.map(it => (it.name, it.is_rider)).sorted())
      == trials.map(
        card => card.list
          .filter(it => card.verdict_of(it) is none)
          .map(it => (Text(it.name), model.rides(it)))
          .sorted()
      )
  }

  for card in cards {
    shown = musa.send(Server.detail.of(@subjects[Int(card.fault)].id))
    expect shown.backers.map(it => it.name).sorted()
      == model.counted(card).map(it => Text(it.name)).sorted()
    if shown.progress is :on_trial(trial) { expect trial.can_pass == model.can_pass(card) }
  }

  var awaited = List<Text>()
  for card in trials {
    for backer in card.list.filter(it => model.rides(it)) {
      match card.verdict_of(backer) {
        none => awaited.push("{card.fault.name} {backer.name} missing")
        some(:not_reached) => awaited.push("{card.fault.name} {backer.name} not_reached")
        some(:worked | :failed) => {}
      }
    }
  }

  for card in cards.filter(it => it.place is :solved) {
    for backer in card.list.filter(it => model.rides(it)) {
      match card.verdict_of(backer) {
        none => awaited.push("{card.fault.name} {backer.name} unanswered")
        some(:not_reached) => awaited.push("{card.fault.name} {backer.name} not_reached")
        some(:worked | :failed) => {}
      }
    }
  }

  rows = musa.send(Server.follow_up.list())
  expect rows.map(it => "{it.problem} {it.rider} {it.holdup.name}").sorted() == awaited.sorted()

  // Each of them is sent a ballot for just the remedies that they may judge.
  for backer in Rider.all {
    if model.status_of(backer) is :disabled | :unconfirmed { continue }
    ballots = @riders[Int(backer)].send(Server.board.current()).on_trial.map(it => it.ballot)
    expect ballots.map(ballot => ballot.map(it => (it.remedy_number, it.given)))
      == trials.map(it => if it.list.has(backer) and model.rides(backer) {
        some((it.offers, it.verdict_of(backer)))
      } else {
        none
      })
  }
}

fn play_story(turns: [Turn]) {
  riders = Rider.all.map(it => rider(it.name))
  var cast = Cast {
    riders,
    mechanics: Mechanic.all.map(it => mechanic(it.name)),
    admin: signed_in("admin"),
    subjects: [
      shared_problem(riders[..2], "sand"),
      shared_problem(riders, "brakes"),
      shared_problem(riders[1..], "seat"),
    ],
  }

  var model = Model {
    cards: [
      Card { fault: :sand, backers: [:amal, :bilal], changes_of_mind: [0, 1, 0] },
      Card { fault: :brakes, backers: [:amal, :bilal, :dana], changes_of_mind: [0, 1, 1] },
      Card { fault: :seat, backers: [:bilal, :dana], changes_of_mind: [0, 0, 1] },
    ],
  }

  var used = List<Press>(), held = List<Press>()
  for turn in turns {
    match (turn, turn.step(model)) {
      (:restart, _) => {
        kill()
        start([])
      }
      (:become(backer, status), _) => {
        cast.change_status(backer, model.status_of(backer), status)
        model.statuses[Int(backer)] = status
      }
      (:deliver, _) => if not held.is_empty() {
        cast.deliver(held.remove(0), edit model, edit used)
      }
      (:hold(_) | :hold_fair(_), some(step)) => if model.turn_of(step) is not none {
        held.push(cast.press(step, model))
      }
      (_, some(step)) => cast.deliver(cast.press(step, model), edit model, edit used)
      (_, none) => {}
    }

    cast.expect_to_see(model)
  }
}

fn Turn.step(self, model: Model) -> Step? {
  (steps, choice) = match self {
    :any_step(step) | :hold(step) => return step
    :become(_, _) | :restart | :deliver => return none
    :fair_step(choice) => (model.fair_steps(), choice)
    :fair_work(choice) => (
      model.fair_steps().filter(it => it is :take_up(_, _) | :offer(_, _) | :judge(_, _, _)),
      choice,
    )
    :hold_fair(choice) => (model.fair_steps().filter(it => model.turn_of(it) is not none), choice)
  }

  steps.get(Int(choice) % max(steps.size, 1))
}

test "the workshop agrees with a plain model" (turns: Turns) with scenarios {
  set_time_limit(5m)
  play(() => play_story(turns))
}

// Generated stories are short, so this one goes the long way round.
test "it agrees through a tie, an abandoned bench, a failure and a second remedy" with scenarios {
  steps: List<Step> = [
    :take_up(:musa, :brakes), :take_up(:musa, :sand), :take_up(:omar, :seat),
    :take_up(:omar, :sand), :stop(:amal, :sand), :stop(:bilal, :sand), :offer(:omar, :sand),
    :put_back(:omar, :sand), :take_up(:omar, :seat), :offer(:omar, :seat), :take_up(:omar, :sand),
    :offer(:musa, :brakes), :judge(:amal, :brakes, :worked), :judge(:bilal, :brakes, :failed),
    :judge(:amal, :seat, :worked), :judge(:dana, :brakes, :failed), :take_up(:omar, :brakes),
    :offer(:omar, :brakes), :judge(:bilal, :brakes, :worked), :judge(:dana, :brakes, :not_reached),
    :judge(:dana, :brakes, :worked), :withdraw(:omar, :brakes), :judge(:dana, :seat, :failed),
  ]

  play(() => play_story(steps.flat_map(step => [Turn.any_step(step), :restart])))
}

test "it agrees when a problem comes back to the same bench, or a rider to the same verdict"
    with scenarios {
  opening: List<Step> = [
    :take_up(:musa, :brakes), :offer(:musa, :brakes), :judge(:amal, :brakes, :failed),
  ]
  same_bench: List<Step> = [:judge(:dana, :brakes, :failed), :take_up(:musa, :brakes)]
  same_verdict: List<Step> = [:judge(:amal, :brakes, :worked), :judge(:amal, :brakes, :failed)]
  steps = opening + each(same_bench, same_verdict)
  play(() => play_story(steps.map(step => Turn.any_step(step))))
}

test "it agrees when riders leave and come back at each stage of a problem" with scenarios {
  left = each(Status.disabled, :in_the_workshop, :unconfirmed)
  turns: List<Turn> = [
    :become(:amal, left),
    :any_step(:take_up(:musa, :sand)),
    :any_step(:take_up(:musa, :brakes)),
    :any_step(:offer(:musa, :brakes)),
    :become(:amal, :riding),
    :any_step(:judge(:amal, :brakes, :worked)),
    :any_step(:judge(:bilal, :brakes, :not_reached)),
    :become(:bilal, left),
    :restart,
    :any_step(:judge(:bilal, :brakes, :worked)),
    :any_step(:judge(:dana, :brakes, :failed)),
    :any_step(:take_up(:omar, :brakes)),
    :become(:bilal, :riding),
    :any_step(:offer(:omar, :brakes)),
    :any_step(:judge(:amal, :brakes, :failed)),
    :any_step(:judge(:bilal, :brakes, :worked)),
    :become(:bilal, left),
    :become(:dana, left),
    :any_step(:stop(:dana, :seat)),
    :any_step(:judge(:amal, :brakes, :worked)),
    :become(:dana, :riding),
  ]

  play(() => play_story(turns))
}

test "it agrees on which held-up presses have been overtaken, whatever happened meanwhile"
    with scenarios {
  set_time_limit(2m)
  held_up = each(Step.stop(:amal, :brakes), :back(:dana, :sand), :take_up(:musa, :brakes))
  meanwhile: List<Step> = match each(0..5) {
    0 => [:stop(:amal, :brakes), :back(:amal, :brakes), :back(:dana, :sand), :stop(:dana, :sand)]
    1 => [:stop(:bilal, :brakes), :back(:bilal, :brakes), :stop(:bilal, :sand)]
    2 => [:stop(:amal, :sand), :stop(:dana, :seat), :back(:amal, :brakes), :stop(:dana, :sand)]
    3 => [:take_up(:omar, :brakes), :put_back(:omar, :brakes)]
    else => [:take_up(:musa, :brakes), :offer(:musa, :brakes), :withdraw(:musa, :brakes)]
  }

  opening: List<Turn> = [:hold(held_up)]
  ending: List<Turn> = [:restart, :deliver]
  play(() => play_story(opening + meanwhile.map(step => Turn.any_step(step)) + ending))
}

test "it agrees on a press that's made up while its rider is disabled, and sent once they're back"
    with scenarios {
  turns: List<Turn> = [
    :any_step(:stop(:bilal, :seat)), :become(:bilal, :disabled), :hold(:back(:bilal, :seat)),
    :become(:bilal, :riding), :deliver,
  ]

  play(() => play_story(turns))
}
