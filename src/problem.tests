import ./remedy { Verdict }
import ./helpers/problems { backed_by, on_trial_by, report, riders_of, usual_riders }

const now = Moment.epoch()

test "a verdict on an old remedy isn't carried over, and can't be sent late" {
  var problem = on_trial_by(["amal", "bilal", "dana"])
  problem.record(1, "amal", report(:worked))
  problem.withdraw_remedy(1, now)
  problem.take_up("musa", usual_riders(), now)
  problem.offer_remedy("Fit wider wheels", usual_riders(), now)

  expect problem.record(1, "dana", report(:worked)) fails e and e.message.contains("no longer")
  problem.record(2, "bilal", report(:worked))
  expect problem.remedy_on_trial(2).tally().worked == 1
}

test "a problem that everyone has left can't be given a remedy" {
  var problem = backed_by(["amal"])
  problem.take_up("musa", usual_riders(), now)
  problem.remove_backer("amal")
  expect problem.offer_remedy("Nothing", usual_riders(), now) fails e
    and e.message.contains("Nobody backs")
}

test "a mechanic who once backed a problem is never on their own remedy's list" {
  var problem = backed_by(["amal", "musa"])
  problem.take_up("musa", usual_riders(), now)
  expect problem.offer_remedy("Oil it", riders_of(["amal", "musa"]), now) fails e
    and e.message.contains("your own remedy")
  problem.offer_remedy("Oil it", usual_riders(), now)
  expect problem.remedy_on_trial(1).offer.backers.keys() == ["amal"]
}

// ## Against a plain model

type Rider = amal | bilal | dana | hadi | lina

// Verdicts come in batches, since single ones would seldom get as far as a decision.
type Step =
  | back(Rider)
  | leave(Rider)
  | offer
  | withdraw
  | judge(List<(Rider, Verdict)>)
  | judge_late(Rider, Verdict)

// This is written from the brief, and shares no code with Problem.
type Model {
  backers: List<Rider> = [:amal, :bilal, :dana],
  verdicts: List<(Rider, Verdict)> = [],
  offers: Int = 0,
  is_on_trial: Bool = false,
  is_solved: Bool = false,
}

fn Model.judge(edit self, rider: Rider, verdict: Verdict) {
  if not (@is_on_trial and @backers.has(rider)) { return }
  @verdicts.retain(given => given.0 != rider)
  @verdicts.push((rider, verdict))
  @is_solved = 3 * @verdicts.count(given => given.1 is :worked) >= 2 * @backers.size
  has_failed = 3 * @verdicts.count(given => given.1 is :failed) > @backers.size
  @is_on_trial = not (@is_solved or has_failed)
}

fn Model.apply(edit self, step: Step) {
  is_open = not (@is_on_trial or @is_solved)
  match step {
    :back(rider) => if is_open and not @backers.has(rider) { @backers.push(rider) }
    :leave(rider) => if is_open { @backers.retain(other => other != rider) }
    :offer => if is_open and not @backers.is_empty() {
      @is_on_trial = true
      @offers += 1
      @verdicts = []
    }
    :withdraw => @is_on_trial = false
    :judge(batch) => for (rider, verdict) in batch { @judge(rider, verdict) }
    :judge_late(_, _) => {}
  }
}

// `latest` is the number of the newest remedy that has been offered.
fn take_step(edit problem: Problem, step: Step, latest: Int) {
  match step {
    :back(rider) => problem.add_backer(rider.name)
    :leave(rider) => problem.remove_backer(rider.name)
    :offer => {
      problem.take_up("musa", usual_riders(), now)
      problem.offer_remedy("Try this", usual_riders(), now)
    }
    :withdraw => problem.withdraw_remedy(latest, now)
    :judge(batch) => for (rider, verdict) in batch {
      problem.record(latest, rider.name, report(verdict)) catch _ {}
    }
    :judge_late(rider, verdict) => problem.record(latest - 1, rider.name, report(verdict))
  }
}

test "a problem's life agrees with the model" (steps: List<Step>) {
  var problem = backed_by(["amal", "bilal", "dana"]), model = Model {}
  for step in steps {
    take_step(edit problem, step, model.offers) catch _ {}
    model.apply(step)
    expect problem.backers == Set.of(model.backers.map(rider => Text(rider.name)))
    expect (problem.stage is :on_trial(_)) == model.is_on_trial
    expect (problem.stage is :solved(_)) == model.is_solved
  }
}
