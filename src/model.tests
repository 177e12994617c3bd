// Plays generated stories on the real server and on a plain model of NOTES.md, and compares what
// was refused and what the screens would show. The claims each cover one call, and this covers the
// way there and back: the session, the routes, the disk, and one call after another.
import calls { ExportCall, Seen }
import server/scenarios { TestClient, kill, start }
import ./backing
import ./board
import ./detail
import ./follow_up
import ./main { play }
import ./marks
import ./need { Answer }
import ./new_chair
import ./remedy { Verdict }
import ./repairs
import ./requests
import ./stamps { Stamp }
import ./summary { Subject }
import ./verdicts { Ballot }
import ./helpers/accounts { Decision, decide, id_of, mechanic, rider, signed_in }
import ./helpers/story { bench_seen_by, chair_change, queue_seen_by, remedy_for, shared_problem }

type Rider = amal | bilal | dana
type Mechanic = musa | omar
type Status = riding | disabled | in_the_workshop | unconfirmed  // Of someone who began as a rider.
type Fault = sand | brakes | seat  // In the order that they're posted.

type Step =
  | back(Rider, Fault)
  | stop(Rider, Fault)
  | take_up(Mechanic, Fault)
  | put_back(Mechanic, Fault)
  | offer(Mechanic, Fault)
  | withdraw(Mechanic, Fault)
  | judge(Rider, Fault, Verdict)
  | ask(Rider, Fault)
  | answer(Rider, Fault, Answer)
  | mark(Mechanic, Rider, Fault)
  | unmark(Mechanic, Rider, Fault)

// ## The model

type Place = queue | bench(Mechanic) | trial(Mechanic) | solved

type Wish = never_asked | asked | answered(Answer)

// One rider's part in the present remedy, outside the vote.
data Slip { wish: Wish = :never_asked, fitter: Mechanic? = none, events: Int = 0 }

const blank_slips: List<Slip> = [Slip {}, Slip {}, Slip {}]

data Card {
  fault: Fault,
  backers: List<Rider>,
  place: Place = :queue,
  offers: Int = 0,
  take_ups: Int = 0,
  changes_of_mind: List<Int>,                     // About backing it, by rider. Posting isn't one.
  list: List<Rider> = [],                         // The latest remedy's.
  verdicts: List<Verdict?> = [none, none, none],  // On that remedy, by rider.
  slips: List<Slip> = blank_slips,
}

fn Card.verdict_of(self, backer: Rider) -> Verdict? { @verdicts[Int(backer)] }

fn Card.slip_of(self, backer: Rider) -> Slip { @slips[Int(backer)] }
fn Card.has_remedy(self) -> Bool { @place is :trial(_) | :solved }

fn Card.is_asked_by(self, backer: Rider) -> Bool {
  @slip_of(backer).wish is :asked | :answered(:not_reached)
}

fn Card.is_undecided_by(self, backer: Rider) -> Bool {
  @list.has(backer) and @verdict_of(backer) is not some(:worked | :failed)
}

fn Card.note_event(edit self, backer: Rider, wish: Wish? = none, fitter: Mechanic? = none) {
  was = copy @slip_of(backer)
  @slips[Int(backer)] = Slip { wish: wish else was.wish, fitter, events: was.events + 1 }
}

fn Card.solve(edit self) {
  @place = :solved
  for backer in Rider.all {
    if not @is_undecided_by(backer) { continue }
    @slips[Int(backer)].wish = if @verdict_of(backer) is none {
      :asked
    } else {
      :answered(:not_reached)
    }
  }
}

data Model { cards: List<Card>, statuses: List<Status> = [:riding, :riding, :riding] }

fn Model.status_of(self, backer: Rider) -> Status { @statuses[Int(backer)] }
fn Model.rides(self, backer: Rider) -> Bool { @status_of(backer) is :riding }

fn Model.follows_up(self, card: Card, backer: Rider) -> Bool {
  @rides(backer)
    and (card.is_asked_by(backer) or (card.place is :trial(_) and card.is_undecided_by(backer)))
}

fn Model.may_ask(self, card: Card, backer: Rider) -> Bool {
  @rides(backer)
    and not card.is_asked_by(backer)
    and (card.place is :solved or (card.place is :trial(_) and not card.list.has(backer)))
}

// Those who are shown as its backers.
fn Model.counted(self, card: Card) -> List<Rider> {
  if card.place is :trial(_) | :solved { card.list } else { card.backers.filter(it => @rides(it)) }
}

// Whether it would be solved if everyone who can still answer said that it worked.
fn Model.can_pass(self, card: Card) -> Bool {
  best = card.list.map(it => if @rides(it) { some(Verdict.worked) } else { card.verdict_of(it) })
  3 * best.count(it => it == :worked) >= 2 * card.list.size
}

fn Model.queue(self) -> List<Card> {
  @cards.filter(it => it.place is :queue).sorted_by(it => (-@counted(it).size, Int(it.fault)))
}

fn Model.next_for(self, fixer: Mechanic) -> Fault? {
  if @cards.any(it => it.place == :bench(fixer)) { return none }
  first = try @queue().first()
  if @counted(first).is_empty() { none } else { first.fault }
}

// Returns the card as the step leaves it, or none if the step should be refused.
fn Model.after(self, step: Step) -> Card? {
  var card = copy @cards[Int(step.fault())]
  is_open = card.place is :queue | :bench(_)
  match step {
    :back(backer, _) if is_open and @rides(backer) => if not card.backers.has(backer) {
      card.backers.push(backer)
    }
    :stop(backer, _) if is_open and @status_of(backer) is :riding | :in_the_workshop =>
      card.backers.retain(it => it != backer)
    :take_up(fixer, fault) if @next_for(fixer) == fault => {
      card.place = :bench(fixer)
      card.take_ups += 1
    }
    :put_back(fixer, _) if card.place == :bench(fixer) => card.place = :queue
    :withdraw(fixer, _) if card.place == :trial(fixer) => card.place = :queue
    :offer(fixer, _) if card.place == :bench(fixer) and not @counted(card).is_empty() => {
      card.list = @counted(card)
      card.place = :trial(fixer)
      card.offers += 1
      card.verdicts = [none, none, none]
    }
    :judge(backer, _, verdict)
        if card.place is :trial(_) and card.list.has(backer) and @rides(backer) => {
      card.verdicts[Int(backer)] = verdict
      card.note_event(backer)
      if 3 * card.verdicts.count(it => it == :worked) >= 2 * card.list.size { card.solve() }
      if 3 * card.verdicts.count(it => it == :failed) > card.list.size { card.place = :queue }
    }
    :ask(backer, _) if @may_ask(card, backer) => card.note_event(backer, wish: :asked)
    :answer(backer, _, answer) if @rides(backer) and card.is_asked_by(backer) =>
      card.note_event(backer, wish: :answered(answer))
    :mark(fixer, backer, _) if @follows_up(card, backer) and card.slip_of(backer).fitter is none =>
      card.note_event(backer, fitter: fixer)
    :unmark(_, backer, _)
      if @follows_up(card, backer) and card.slip_of(backer).fitter is not none =>
        card.note_event(backer)
    else => return none
  }

  if not card.has_remedy() { card.slips = blank_slips }
  for backer in Rider.all {
    if card.backers.has(backer) != @cards[Int(card.fault)].backers.has(backer) {
      card.changes_of_mind[Int(backer)] += 1
    }
  }

  card
}

// A press to back, stop or take up, or one on a request or a mark, is outdated just when this has
// changed since it was made. The first number is the remedy's, where that matters.
fn Model.turn_of(self, step: Step) -> (Int, Int)? {
  card = @cards[Int(step.fault())]
  match step {
    :back(backer, _) | :stop(backer, _) => (0, card.changes_of_mind[Int(backer)])
    :take_up(_, _) => (0, card.take_ups)
    :ask(backer, _) | :answer(backer, _, _) | :mark(_, backer, _) | :unmark(_, backer, _) =>
      (if card.has_remedy() { card.offers } else { 0 }, card.slip_of(backer).events)
    else => none
  }
}

// A press on a request or a mark carries a stamp, so only one that some screen offers is held up.
fn Model.can_hold(self, step: Step) -> Bool {
  match step {
    :back(_, _) | :stop(_, _) | :take_up(_, _) => true
    else => @turn_of(step) is not none and @after(step) is not none
  }
}

// The separate presses that “I have a different chair now” stands for.
fn Model.chair_steps(self, backer: Rider) -> List<Step> {
  var steps = List<Step>()
  for card in @cards {
    if card.place is :queue | :bench(_) and card.backers.has(backer) {
      steps.push(:stop(backer, card.fault))
    }

    if card.is_asked_by(backer) { steps.push(:answer(backer, card.fault, :not_needed)) }
  }

  steps
}

fn Step.fault(self) -> Fault {
  match self {
    :back(_, fault) | :stop(_, fault) | :judge(_, fault, _) => fault
    :take_up(_, fault) | :put_back(_, fault) | :offer(_, fault) | :withdraw(_, fault) => fault
    :ask(_, fault) | :answer(_, fault, _) | :mark(_, _, fault) | :unmark(_, _, fault) => fault
  }
}

fn Step.backer(self) -> Rider? {
  match self {
    :back(backer, _) | :stop(backer, _) | :judge(backer, _, _) => backer
    :ask(backer, _) | :answer(backer, _, _) => backer
    else => none
  }
}

// Most steps are refused at any moment, so a story that only drew from them all would get nowhere.
type Turn =
  | any_step(Step)
  | fair_step(u16)
  | fair_work(u16)
  | become(Rider, Status)
  | restart
  | hold(Step)  // Makes a press that doesn't arrive yet.
  | hold_fair(u16)
  | deliver  // The oldest of those arrives.
  | change_chair(Rider)
  | hold_chair(Rider)
  | deliver_chair

type Turns = List<Turn> where it.size <= 40

fn Model.fair_steps(self) -> List<Step> {
  var steps = List<Step>()
  for fault in Fault.all {
    for fixer in Mechanic.all {
      steps.extend([
        :take_up(fixer, fault),
        :offer(fixer, fault),
        :put_back(fixer, fault),
        :withdraw(fixer, fault),
      ])
    }

    for backer in Rider.all {
      steps.extend([:back(backer, fault), :stop(backer, fault)])
      for verdict in Verdict.all { steps.push(:judge(backer, fault, verdict)) }
      steps.extend([
        :ask(backer, fault),
        :mark(:musa, backer, fault),
        :unmark(:omar, backer, fault),
      ])
      for answer in Answer.all { steps.push(:answer(backer, fault, answer)) }
    }
  }

  steps.filter(step => @after(step) is not none)
}

// ## The server

data Cast {
  admin: TestClient,
  riders: List<TestClient>,
  rider_ids: List<Text>,
  mechanics: List<TestClient>,
  subjects: List<Subject>,
}

fn Cast.change_status(edit self, backer: Rider, was: Status, status: Status) {
  id = id_of(@admin, backer.name)
  if was is :disabled {
    decide(@admin, id, :enable)
    @riders[Int(backer)] = signed_in(backer.name)
  }

  decide(@admin, id, match status {
    :riding => Decision.make(:rider)
    :disabled => :disable
    :in_the_workshop => :make(:mechanic)
    :unconfirmed => :make(:newcomer)
  })
}

// This rider's stamp, from whichever screen has it. If none does, it's one that fits no remedy.
fn Cast.stamp_of(self, backer: Rider, card: Card) -> Seen<Stamp> {
  problem_id = @subjects[Int(card.fault)].id
  own = @riders[Int(backer)].send(Server.detail.of(problem_id)).asking?.stamp catch _ { none }
  rows = @admin.send(Server.follow_up.list())
  listed = rows.first_where(it => it.problem_id == problem_id and it.rider == backer.name)?.stamp
  Seen.of(own else listed else Stamp { problem_id, remedy_number: 0, changes: 0, verdict_at: none })
}

data Press { step: Step, turn: (Int, Int)?, call: ExportCall<()> }

// The call that this step's button would make, from a screen that's up to date. Someone who has no
// such screen makes one up.
fn Cast.press(self, step: Step, model: Model) -> Press {
  card = model.cards[Int(step.fault())]
  (subject, member) = (@subjects[Int(step.fault())], @taker_of(step))
  shown = some(member.send(Server.detail.of(subject.id))) catch _ { none }
  changes = Seen.of(shown?.summary.my_backing_changes else model.turn_of(step)?.1 else 0)
  call = match step {
    :back(_, _) => Server.backing.back(Seen.of(subject), changes)
    :stop(_, _) => Server.backing.stop(subject.id, changes)
    :take_up(_, _) =>
      Server.repairs.take_up(Seen.of(subject), Seen.of(shown?.summary.take_ups else 0))
    :put_back(_, _) => Server.repairs.put_back(subject.id, bench_seen_by(member, subject))
    :offer(_, _) => remedy_for(member, subject, "Try this")
    :withdraw(_, _) => Server.repairs.withdraw(subject.id, card.offers)
    :judge(backer, _, verdict) => {
      forged = Ballot {
        problem_id: subject.id,
        remedy_number: card.offers,
        given: none,
        given_at: none,
      }

      Server.verdicts.give(Seen.of(shown?.ballot else forged), verdict, "")
    }
    :ask(backer, _) => Server.requests.ask(@stamp_of(backer, card))
    :answer(backer, _, answer) => Server.requests.reply(@stamp_of(backer, card), answer, "")
    :mark(_, backer, _) => Server.marks.make(@rider_ids[Int(backer)], @stamp_of(backer, card))
    :unmark(_, backer, _) => Server.marks.undo(@rider_ids[Int(backer)], @stamp_of(backer, card))
  }

  Press { step, turn: model.turn_of(step), call }
}

fn Cast.taker_of(self, step: Step) -> TestClient {
  match step {
    :back(backer, _) | :stop(backer, _) | :judge(backer, _, _) => @riders[Int(backer)]
    :ask(backer, _) | :answer(backer, _, _) => @riders[Int(backer)]
    :mark(fixer, _, _) | :unmark(fixer, _, _) => @mechanics[Int(fixer)]
    :take_up(fixer, _) | :put_back(fixer, _) | :offer(fixer, _) | :withdraw(fixer, _) =>
      @mechanics[Int(fixer)]
  }
}

fn Cast.send(self, press: Press) { @taker_of(press.step).send(press.call) }

fn Cast.expect_refusal(self, press: Press, model: Model, is_late: Bool = false) {
  is_signed_out = press.step.backer() is some(backer) and model.status_of(backer) is :disabled
  expect @send(press) fails e
    and if is_signed_out {
      e.kind is :signed_out
    } else {
      e.kind is :invalid | :forbidden or (is_late and e.code == "changed_elsewhere")
    }
}

// Sends a press that may have been held up. `used` has those that have changed something, each of
// which used up what its screen showed, so has to be refused however often it comes again.
fn Cast.deliver(self, press: Press, edit model: Model, edit used: List<Press>) {
  (step, at) = (press.step, Int(press.step.fault()))
  if press.turn != model.turn_of(step) { return @expect_refusal(press, model, is_late: true) }
  card = model.after(step) else return @expect_refusal(press, model)
  @send(press)
  if card != model.cards[at] or step is :judge(_, _, _) { used.push(press) }
  model.cards[at] = card
  for late in used.filter(it => it.step.fault() == step.fault()) {
    @expect_refusal(late, model, is_late: true)
  }
}

// `model` is the workshop as it was when they pressed.
data ChairPress { backer: Rider, model: Model, call: ExportCall<()> }

fn Cast.press_chair(self, backer: Rider, model: Model) -> ChairPress {
  ChairPress { backer, model, call: chair_change(@riders[Int(backer)]) }
}

fn Cast.deliver_chair(self, press: ChairPress, edit model: Model) {
  (sender, steps) = (@riders[Int(press.backer)], press.model.chair_steps(press.backer))
  if not model.rides(press.backer) {
    expect sender.send(press.call) fails e
      and e.kind
        == if model.status_of(press.backer) is :disabled { :signed_out } else { :forbidden }
  } else if steps.any(
    it => model.turn_of(it) != press.model.turn_of(it) or model.after(it) is none
  ) {
    expect sender.send(press.call) fails e and e.message.contains("nothing was changed")
  } else {
    sender.send(press.call)
    for step in steps {
      model.cards[Int(step.fault())] = model.after(step) else panic("it's fair")
    }

    if not steps.is_empty() {
      expect sender.send(press.call) fails e and e.kind is :invalid
    }
  }
}

fn Cast.expect_to_see(self, model: Model) {
  cards = model.cards
  (musa, trials) = (@mechanics[0], cards.filter(it => it.place is :trial(_)))
  expect queue_seen_by(musa) == model.queue().map(it => "{it.fault.name}: {model.counted(it).size}")
  expect musa.send(Server.board.solved()).map(it => it.summary.backers).sorted()
    == cards.filter(it => it.place is :solved).map(it => it.list.size).sorted()

  for fixer in Mechanic.all {
    shown = @mechanics[Int(fixer)].send(Server.board.current())
    expect shown.next_to_take == model.next_for(fixer).map(it => @subjects[Int(it)].id)
    expect shown.on_bench.filter(it => it.is_mine).map(it => it.summary.subject.details.title)
      == cards.filter(it => it.place == :bench(fixer)).map(it => Text(it.fault.name))
    expect shown.on_bench.map(it => it.summary.backers)
      == cards.filter(it => it.place is :bench(_)).map(it => model.counted(it).size)
    expect shown.on_trial.map(it => it.summary.backers) == trials.map(it => it.list.size)
    expect shown.on_trial.map(it => it.can_pass) == trials.map(it => model.can_pass(it))
    expect shown.on_trial.map(trial => trial.missing.map(it => (it.name, it.is_rider)).sorted())
      == trials.map(
        card => card.list
          .filter(it => card.verdict_of(it) is none)
          .map(it => (Text(it.name), model.rides(it)))
          .sorted()
      )
  }

  for card in cards {
    shown = musa.send(Server.detail.of(@subjects[Int(card.fault)].id))
    expect shown.backers.map(it => it.name).sorted()
      == model.counted(card).map(it => Text(it.name)).sorted()
    if shown.progress is :on_trial(trial) { expect trial.can_pass == model.can_pass(card) }
  }

  // Each of them is sent a ballot for just the remedies that they may judge.
  for backer in Rider.all {
    if model.status_of(backer) is :disabled | :unconfirmed { continue }
    ballots = @riders[Int(backer)].send(Server.board.current()).on_trial.map(it => it.ballot)
    expect ballots.map(ballot => ballot.map(it => (it.remedy_number, it.given)))
      == trials.map(it => if it.list.has(backer) and model.rides(backer) {
        some((it.offers, it.verdict_of(backer)))
      } else {
        none
      })
  }
}

fn Card.row_of(self, backer: Rider) -> Text {
  slip = @slip_of(backer)
  status = match (slip.wish, @verdict_of(backer)) {
    (:asked, _) => "request unanswered"
    (:answered(_), _) => "request not_reached"
    (:never_asked, none) => "verdict missing"
    (:never_asked, some(_)) => "verdict not_reached"
  }

  "{@fault.name} {backer.name} {status} {slip.fitter?.name else ""}"
}

fn Cast.expect_to_see_needs(self, model: Model) {
  (musa, cards) = (@mechanics[0], model.cards)
  rows = musa.send(Server.follow_up.list())
    .map(it => "{it.problem} {it.rider} {it.kind.name} {it.holdup.name} {it.fitted?.by else ""}")
  awaited = cards.flat_map(
    card => Rider.all.filter(it => model.follows_up(card, it)).map(it => card.row_of(it))
  )
  expect rows.sorted() == awaited.sorted()

  expect musa.send(Server.board.solved())
      .map(it => (Text(it.summary.subject.details.title), it.still_needed_by))
      .sorted()
    == cards
      .filter(it => it.place is :solved)
      .map(
        card => (
          Text(card.fault.name),
          Rider.all.count(it => model.rides(it) and card.is_asked_by(it)),
        )
      )
      .sorted()

  for card in cards {
    shown = musa.send(Server.detail.of(@subjects[Int(card.fault)].id)).requests
    expect shown.size == card.slips.count(it => it.wish is not :never_asked)
    for requester in shown {
      backer = Rider.from_name(requester.rider.name) else panic("not a rider")
      wish = requester.request.answer.map(it => Wish.answered(it)) else :asked
      expect wish == card.slip_of(backer).wish and requester.rider.is_rider == model.rides(backer)
    }
  }

  for backer in Rider.all {
    if model.status_of(backer) is :disabled | :unconfirmed { continue }
    own = @riders[Int(backer)].send(Server.board.current()).my_requests
    expect own.map(it => "{it.subject.details.title} {it.fitted?.by else ""}")
      == cards
        .filter(it => model.rides(backer) and it.is_asked_by(backer))
        .map(it => "{it.fault.name} {it.slip_of(backer).fitter?.name else ""}")
    if not model.rides(backer) { continue }
    expect @riders[Int(backer)].send(Server.new_chair.ties()).map(it => it.title)
      == model.chair_steps(backer).map(it => Text(it.fault().name))
  }
}

fn play_story(turns: [Turn]) {
  riders = Rider.all.map(it => rider(it.name))
  admin = signed_in("admin")
  var cast = Cast {
    riders,
    rider_ids: Rider.all.map(it => id_of(admin, it.name)),
    mechanics: Mechanic.all.map(it => mechanic(it.name)),
    admin,
    subjects: [
      shared_problem(riders[..2], "sand"),
      shared_problem(riders, "brakes"),
      shared_problem(riders[1..], "seat"),
    ],
  }

  var model = Model {
    cards: [
      Card { fault: :sand, backers: [:amal, :bilal], changes_of_mind: [0, 1, 0] },
      Card { fault: :brakes, backers: [:amal, :bilal, :dana], changes_of_mind: [0, 1, 1] },
      Card { fault: :seat, backers: [:bilal, :dana], changes_of_mind: [0, 0, 1] },
    ],
  }

  var used = List<Press>(), held = List<Press>(), held_chairs = List<ChairPress>()
  for turn in turns {
    match (turn, turn.step(model)) {
      (:restart, _) => {
        kill()
        start([])
      }
      (:become(backer, status), _) => {
        cast.change_status(backer, model.status_of(backer), status)
        model.statuses[Int(backer)] = status
      }
      (:deliver, _) => if not held.is_empty() {
        cast.deliver(held.remove(0), edit model, edit used)
      }
      (:change_chair(backer), _) => if model.rides(backer) {
        cast.deliver_chair(cast.press_chair(backer, model), edit model)
      }
      (:hold_chair(backer), _) => if model.rides(backer) {
        held_chairs.push(cast.press_chair(backer, model))
      }
      (:deliver_chair, _) => if not held_chairs.is_empty() {
        cast.deliver_chair(held_chairs.remove(0), edit model)
      }
      (:hold(_) | :hold_fair(_), some(step)) => if model.can_hold(step) {
        held.push(cast.press(step, model))
      }
      (_, some(step)) => cast.deliver(cast.press(step, model), edit model, edit used)
      (_, none) => {}
    }

    cast.expect_to_see(model)
    cast.expect_to_see_needs(model)
  }
}

fn Turn.step(self, model: Model) -> Step? {
  (steps, choice) = match self {
    :any_step(step) | :hold(step) => return step
    :become(_, _) | :restart | :deliver => return none
    :change_chair(_) | :hold_chair(_) | :deliver_chair => return none
    :fair_step(choice) => (model.fair_steps(), choice)
    :fair_work(choice) => (
      model.fair_steps().filter(it => it is :take_up(_, _) | :offer(_, _) | :judge(_, _, _)),
      choice,
    )
    :hold_fair(choice) => (model.fair_steps().filter(it => model.can_hold(it)), choice)
  }

  steps.get(Int(choice) % max(steps.size, 1))
}

test "the workshop agrees with a plain model" (turns: Turns) with scenarios {
  set_time_limit(5m)
  play(() => play_story(turns))
}

// Generated stories are short, so this one goes the long way round.
test "it agrees through a tie, an abandoned bench, a failure and a second remedy" with scenarios {
  steps: List<Step> = [
    :take_up(:musa, :brakes), :take_up(:musa, :sand), :take_up(:omar, :seat),
    :take_up(:omar, :sand), :stop(:amal, :sand), :stop(:bilal, :sand), :offer(:omar, :sand),
    :put_back(:omar, :sand), :take_up(:omar, :seat), :offer(:omar, :seat), :take_up(:omar, :sand),
    :offer(:musa, :brakes), :judge(:amal, :brakes, :worked), :judge(:bilal, :brakes, :failed),
    :judge(:amal, :seat, :worked), :judge(:dana, :brakes, :failed), :take_up(:omar, :brakes),
    :offer(:omar, :brakes), :judge(:bilal, :brakes, :worked), :judge(:dana, :brakes, :not_reached),
    :judge(:dana, :brakes, :worked), :withdraw(:omar, :brakes), :judge(:dana, :seat, :failed),
  ]

  play(() => play_story(steps.flat_map(step => [Turn.any_step(step), :restart])))
}

// This starts with two remedies on trial, so that a short story gets to requests and marks.
test "it agrees on requests and marks" (turns: Turns) with scenarios {
  set_time_limit(5m)
  opening: List<Step> = [
    :take_up(:musa, :brakes), :offer(:musa, :brakes), :take_up(:musa, :sand), :offer(:musa, :sand),
    :judge(:amal, :brakes, :worked), :ask(:dana, :sand),
  ]

  play(() => play_story(opening.map(step => Turn.any_step(step)) + turns))
}

type FewChoices = List<u16> where it.size <= 4

// Dana backs the seat, has asked for the sand's remedy, and is on the list of the brakes'.
test "it agrees on a different chair, whatever happens while that's held up" (meanwhile: FewChoices)
    with scenarios {
  set_time_limit(5m)
  opening: List<Step> = [
    :take_up(:musa, :brakes), :offer(:musa, :brakes), :take_up(:musa, :sand), :offer(:musa, :sand),
    :ask(:dana, :sand),
  ]

  var turns = opening.map(step => Turn.any_step(step))
  turns.push(:hold_chair(:dana))
  turns.extend(meanwhile.map(choice => Turn.fair_step(choice)))
  turns.extend([:deliver_chair, :change_chair(:dana), :change_chair(:bilal)])
  play(() => play_story(turns))
}

test "it agrees on which held-up presses on a request or a mark have been overtaken"
    with scenarios {
  set_time_limit(5m)
  opening: List<Step> = [
    :take_up(:musa, :brakes), :offer(:musa, :brakes), :take_up(:musa, :sand), :offer(:musa, :sand),
    :ask(:dana, :sand), :mark(:omar, :dana, :sand),
  ]
  held_up = each(
    Step.answer(:dana, :sand, :not_needed),
    :unmark(:musa, :dana, :sand),
    :mark(:musa, :dana, :brakes),
  )
  meanwhile: List<Step> = match each(0..4) {
    0 => [
      :judge(:amal, :sand, :worked), :judge(:bilal, :sand, :worked), :mark(:omar, :amal, :brakes),
    ]
    1 => [:answer(:dana, :sand, :failed), :ask(:dana, :sand), :judge(:dana, :brakes, :not_reached)]
    2 => [
      :unmark(:omar, :dana, :sand), :mark(:omar, :dana, :sand), :judge(:amal, :brakes, :worked),
      :judge(:bilal, :brakes, :worked),
    ]
    else => [
      :withdraw(:musa, :sand), :take_up(:musa, :sand), :offer(:musa, :sand), :ask(:dana, :sand),
      :mark(:omar, :dana, :sand),
    ]
  }

  var turns = opening.map(step => Turn.any_step(step))
  turns.push(:hold(held_up))
  turns.extend(meanwhile.map(step => Turn.any_step(step)))
  turns.extend([:restart, :deliver, :become(:dana, :in_the_workshop), :become(:dana, :riding)])
  play(() => play_story(turns))
}

test "it agrees when a problem comes back to the same bench, or a rider to the same verdict"
    with scenarios {
  opening: List<Step> = [
    :take_up(:musa, :brakes), :offer(:musa, :brakes), :judge(:amal, :brakes, :failed),
  ]
  same_bench: List<Step> = [:judge(:dana, :brakes, :failed), :take_up(:musa, :brakes)]
  same_verdict: List<Step> = [:judge(:amal, :brakes, :worked), :judge(:amal, :brakes, :failed)]
  steps = opening + each(same_bench, same_verdict)
  play(() => play_story(steps.map(step => Turn.any_step(step))))
}

test "it agrees when riders leave and come back at each stage of a problem" with scenarios {
  left = each(Status.disabled, :in_the_workshop, :unconfirmed)
  turns: List<Turn> = [
    :become(:amal, left),
    :any_step(:take_up(:musa, :sand)),
    :any_step(:take_up(:musa, :brakes)),
    :any_step(:offer(:musa, :brakes)),
    :become(:amal, :riding),
    :any_step(:judge(:amal, :brakes, :worked)),
    :any_step(:judge(:bilal, :brakes, :not_reached)),
    :become(:bilal, left),
    :restart,
    :any_step(:judge(:bilal, :brakes, :worked)),
    :any_step(:judge(:dana, :brakes, :failed)),
    :any_step(:take_up(:omar, :brakes)),
    :become(:bilal, :riding),
    :any_step(:offer(:omar, :brakes)),
    :any_step(:judge(:amal, :brakes, :failed)),
    :any_step(:judge(:bilal, :brakes, :worked)),
    :become(:bilal, left),
    :become(:dana, left),
    :any_step(:stop(:dana, :seat)),
    :any_step(:judge(:amal, :brakes, :worked)),
    :become(:dana, :riding),
  ]

  play(() => play_story(turns))
}

test "it agrees on which held-up presses have been overtaken, whatever happened meanwhile"
    with scenarios {
  set_time_limit(2m)
  held_up = each(Step.stop(:amal, :brakes), :back(:dana, :sand), :take_up(:musa, :brakes))
  meanwhile: List<Step> = match each(0..5) {
    0 => [:stop(:amal, :brakes), :back(:amal, :brakes), :back(:dana, :sand), :stop(:dana, :sand)]
    1 => [:stop(:bilal, :brakes), :back(:bilal, :brakes), :stop(:bilal, :sand)]
    2 => [:stop(:amal, :sand), :stop(:dana, :seat), :back(:amal, :brakes), :stop(:dana, :sand)]
    3 => [:take_up(:omar, :brakes), :put_back(:omar, :brakes)]
    else => [:take_up(:musa, :brakes), :offer(:musa, :brakes), :withdraw(:musa, :brakes)]
  }

  opening: List<Turn> = [:hold(held_up)]
  ending: List<Turn> = [:restart, :deliver]
  play(() => play_story(opening + meanwhile.map(step => Turn.any_step(step)) + ending))
}

test "it agrees on a press that's made up while its rider is disabled, and sent once they're back"
    with scenarios {
  turns: List<Turn> = [
    :any_step(:stop(:bilal, :seat)), :become(:bilal, :disabled), :hold(:back(:bilal, :seat)),
    :become(:bilal, :riding), :deliver,
  ]

  play(() => play_story(turns))
}
