// These tests break each rule on purpose. The mutations never do, so nothing else would notice if a
// rule were weakened or removed.
import calls { CallError }
import ./need { Mark, Need, Request }
import ./problem { Bench, Ending, Setback, Solution }
import ./remedy { Offer, Remedy, Verdict }
import ./helpers/problems { backed_by, on_trial_by, report, usual_riders }

const now = Moment.epoch()
const three: [Str] = ["amal", "bilal", "dana"]

table role_of(id: Str) -> Role {
  "musa" or "omar" => :mechanic
  "admin"          => :coordinator
  else             => :rider
}

// Returns the name of the first rule that the change breaks, or "" if it's allowed.
fn broken_by(user_id: Str, before: State, make_edit: fn(edit State)) -> Text {
  var after = copy before, tx = saved_state.fake_tx(user_id, now, role_of(user_id).rank())
  make_edit(edit after)
  saved_state.run_rules(before, after, edit tx)
  if tx.broken_rule is some(broken) { "{broken.text()}" } else { "" }
}

fn state_with(problem: Problem) -> State {
  var state = State { riders: usual_riders() }
  state.problems.put("1", problem)
  state
}

fn edit_breaks(user_id: Str, was: Problem, make_edit: fn(edit Problem) fails CallError) -> Text {
  var edited = copy was
  make_edit(edit edited)
  broken_by(user_id, state_with(was), state => state.problems.put("1", edited))
}

fn judged(verdicts: [(Str, Verdict)]) -> Problem {
  var problem = on_trial_by(three)
  for (id, verdict) in verdicts { problem.record(1, id, report(verdict)) }
  problem
}

fn on_musas_bench() -> Problem {
  var problem = backed_by(three)
  problem.take_up("musa", usual_riders(), now)
  problem
}

fn after_a_setback() -> Problem {
  var problem = judged([("amal", :worked)])
  problem.withdraw_remedy(1, now)
  problem.take_up("musa", usual_riders(), now)
  problem
}

fn edit_remedy(edit problem: Problem, make_edit: fn(edit Remedy)) {
  var remedy = problem.remedy_on_trial(problem.remedy_number())
  make_edit(edit remedy)
  problem.stage = :on_trial(remedy)
}

fn force_solved(edit problem: Problem) {
  problem.stage = :solved(Solution { remedy: problem.remedy_on_trial(1), at: now })
}

fn force_setback(edit problem: Problem, ending: Ending) {
  problem.setbacks.push(Setback { remedy: problem.remedy_on_trial(1), ending, at: now })
  problem.stage = :queued
}

test "only a coordinator can set someone else's name" {
  expect broken_by(each("amal", "admin"), State {}, state => state.names.put("amal", "Amal")) == ""
  expect broken_by(each("bilal", "musa"), State {}, state => state.names.put("amal", "Amal")) != ""
}

test "only its owner sets a phone number" {
  (amals, bilals) = (Private("amal", Contact {}), Private("bilal", Contact {}))
  expect broken_by("amal", State {}, state => state.contacts.put("amal", amals)) == ""
  expect broken_by("amal", State {}, state => state.contacts.put("amal", bilals)).contains("phone")
  expect broken_by(each("bilal", "admin"), State {}, state => state.contacts.put("amal", amals))
    .contains("phone")
}

test "the list of riders changes only to agree with the accounts" {
  expect broken_by(each("amal", "musa"), State {}, state => state.riders.put("nobody", ()))
    .contains("agree with the accounts")
}

test "an invitation lasts only while its sender is a coordinator" {
  var before = State {}
  before.senders.put("hala", "nobody")
  expect broken_by("admin", before, _ => {}).contains("its sender")
  expect broken_by("admin", before, state => state.senders.remove("hala")) == ""
}

test "a problem starts in the queue, backed only by the rider who posted it" {
  expect broken_by("amal", State {}, state => state.problems.put("1", backed_by(["amal"]))) == ""
  (user_id, posted) = each(
    ("bilal", backed_by(["amal"])),
    ("musa", backed_by(["musa"])),
    ("amal", backed_by(three)),
    ("amal", on_trial_by(["amal"])),
  )

  expect broken_by(user_id, State {}, state => state.problems.put("1", posted))
    .contains("starts in")
}

test "a new problem leaves its author with at most 50 that aren't solved" {
  var before = state_with(judged([("amal", :worked), ("bilal", :worked)]))
  before.problems.put("2", backed_by(["bilal", "amal"]))
  for i in 0..49 { before.problems.put("amal's {i}", backed_by(three)) }
  expect broken_by("amal", before, state => state.problems.put("new", backed_by(["amal"]))) == ""

  before.problems.put("3", each(backed_by(three), on_musas_bench(), on_trial_by(three)))
  expect broken_by("amal", before, state => state.problems.put("new", backed_by(["amal"])))
    .contains("at most 50")

  // An earlier release may have saved more, and those can still be changed.
  before.problems.put("4", backed_by(["amal"]))
  expect broken_by("bilal", before, state => state.problems.put("4", backed_by(three[..2]))) == ""
}

test "only its author rewords or deletes a problem, and only while it's theirs alone" {
  expect broken_by("amal", state_with(backed_by(["amal"])), state => state.problems.remove("1"))
    == ""
  (user_id, was) = each(
    ("musa", backed_by(["amal"])),
    ("admin", backed_by(["amal"])),
    ("bilal", backed_by(["amal"])),
    ("amal", backed_by(three)),
    ("amal", on_trial_by(["amal"])),
  )

  expect broken_by(user_id, state_with(was), state => state.problems.remove("1")).contains("author")
  expect edit_breaks(user_id, was, it => it.details.title = "Other").contains("author")
}

test "riders give only their own backing, and nobody else takes it away" {
  was = backed_by(three)
  expect edit_breaks("hadi", was, it => it.add_backer("hadi")) == ""
  expect edit_breaks("amal", was, it => it.remove_backer("amal")) == ""
  expect edit_breaks("amal", was, it => it.add_backer("hadi")).contains("own backing")
  expect edit_breaks("musa", was, it => it.add_backer("musa")).contains("own backing")
  expect edit_breaks(
    each("bilal", "musa", "admin"),
    backed_by(["amal", "bilal", "gone"]),
    it => it.remove_backer(each("amal", "gone")),
  ).contains("own backing")
}

test "only a mechanic takes up a problem, and only they offer its remedy" {
  (queued, held, rule) = (backed_by(three), on_musas_bench(), "only a mechanic takes up")
  expect edit_breaks("musa", queued, it => it.take_up("musa", usual_riders(), now)) == ""
  expect edit_breaks("hadi", queued, it => it.take_up("hadi", usual_riders(), now)).contains(rule)
  expect edit_breaks("omar", queued, it => it.take_up("musa", usual_riders(), now)).contains(rule)
  expect edit_breaks("musa", queued, it => it = on_trial_by(three)).contains(rule)
  expect edit_breaks("musa", held, it => it.offer_remedy("Oil it", usual_riders(), now)) == ""
  expect edit_breaks(
    each("omar", "admin"),
    held,
    it => it.offer_remedy("Oil it", usual_riders(), now),
  ).contains(rule)
  expect edit_breaks(each("musa", "admin"), held, it => it.put_back()) == ""
  expect edit_breaks(each("omar", "amal"), held, it => it.put_back()).contains(rule)
  stolen = Bench { mechanic_id: "omar", since: now }
  expect edit_breaks("omar", held, it => it.stage = :on_bench(stolen)).contains(rule)
}

test "only the most backed problem in the queue is taken up" {
  var before = state_with(backed_by(three))
  before.problems.put("2", each(backed_by(three), on_trial_by(["amal", "bilal", "dana", "hadi"])))
  expect broken_by("musa", before, state => state.problems.put("1", on_musas_bench())) == ""

  before.problems.put("3", backed_by(["amal", "bilal", "dana", "hadi"]))
  expect broken_by("musa", before, state => state.problems.put("1", on_musas_bench()))
    .contains("most backed")

  // A former rider's backing neither holds a problem up nor lets it go first.
  before.riders.remove("hadi")
  expect broken_by("musa", before, state => state.problems.put("1", on_musas_bench())) == ""
  before.problems.put("3", backed_by(["amal", "bilal", "lina"]))
  before.riders.remove("dana")
  expect broken_by("musa", before, state => state.problems.put("1", on_musas_bench()))
    .contains("most backed")
}

test "of equally backed problems, the one that was posted first is taken up" {
  var before = state_with(backed_by(three))
  before.problems.put("2", backed_by(three))
  expect broken_by("musa", before, state => state.problems.put("2", on_musas_bench()))
    .contains("posted first")

  var with_a_leaver = backed_by(["amal", "bilal", "dana", "gone"])
  before.problems.put("3", with_a_leaver)
  with_a_leaver.stage = on_musas_bench().stage
  expect broken_by("musa", before, state => state.problems.put("3", with_a_leaver))
    .contains("posted first")

  // An older problem doesn't hold it up if that has fewer backers, or has left the queue.
  before.problems.put("1", each(backed_by(three[..2]), on_trial_by(three)))
  expect broken_by("musa", before, state => state.problems.put("2", on_musas_bench())) == ""
}

test "a problem with no backers is never taken up or given a remedy" {
  var queued = backed_by(three), held = on_musas_bench()
  queued.backers = each(Set<Text>(), Set.of<Text>(["gone"]))
  held.backers = queued.backers
  expect edit_breaks("musa", queued, it => it.stage = held.stage).contains("no backers")
  offer = Offer { mechanic_id: "musa", instructions: "Nothing", at: now, backers: Set() }
  expect edit_breaks("musa", held, it => it.stage = :on_trial(Remedy { offer }))
    .contains("no backers")

  // Its last backer may still leave while it's on the bench, and then it can be put back.
  expect edit_breaks("musa", held, it => it.put_back()) == ""
  held.add_backer("amal")
  expect edit_breaks("amal", held, it => it.remove_backer("amal")) == ""
}

test "a mechanic has one problem on the bench at a time" {
  var before = state_with(on_musas_bench()), on_omars_bench = backed_by(three)
  on_omars_bench.take_up("omar", usual_riders(), now)
  before.problems.put("2", backed_by(three))
  expect broken_by("omar", before, state => state.problems.put("2", on_omars_bench)) == ""
  expect broken_by("musa", before, state => state.problems.put("2", on_musas_bench()))
    .contains("at a time")

  before.problems.put("1", on_trial_by(three))
  expect broken_by("musa", before, state => state.problems.put("2", on_musas_bench())) == ""
}

test "the list of backers is fixed when the remedy is offered" {
  (tried, rule) = (on_trial_by(three), "is fixed")
  expect edit_breaks("hadi", tried, it => _ = it.backers.add("hadi")).contains(rule)
  expect edit_breaks("amal", tried, it => _ = it.backers.swap_remove("amal")).contains(rule)
  expect edit_breaks(
    "musa",
    tried,
    it => edit_remedy(edit it, remedy => remedy.offer.instructions = "Other"),
  ).contains(rule)

  chosen_few = on_trial_by(["amal"]).stage
  expect edit_breaks("musa", each(copy tried, on_musas_bench()), it => it.stage = chosen_few)
    .contains(rule)
}

test "a new list has just those backers who are riders" {
  var held = on_musas_bench()
  held.add_backer("gone")
  expect edit_breaks("musa", held, it => it.stage = on_trial_by(three).stage) == ""
  listed = on_trial_by(["amal", "bilal", "dana", each("gone", "hadi")])
  expect edit_breaks("musa", held, it => it.stage = listed.stage).contains("who are riders")
}

test "only the riders on the list give verdicts, each their own" {
  was = judged([("amal", :failed)])
  expect edit_breaks("amal", was, it => it.record(1, "amal", report(:worked))) == ""
  (user_id, named) = each(("musa", "amal"), ("bilal", "amal"), ("amal", "dana"), ("hadi", "hadi"))
  expect edit_breaks(
    user_id,
    was,
    it => edit_remedy(edit it, remedy => remedy.reports[named] = report(:worked)),
  ).contains("each their own")
  expect edit_breaks("musa", was, it => edit_remedy(edit it, remedy => remedy.reports.clear()))
    .contains("each their own")

  // Omar backed this as a rider, and has since become a mechanic.
  with_omar = on_trial_by(["omar"])
  expect edit_breaks("omar", with_omar, it => it.record(1, "omar", report(:worked)))
    .contains("each their own")
}

test "verdicts on an old remedy never count for a new one" {
  expect edit_breaks(
    "musa",
    after_a_setback(),
    it => it.offer_remedy("Oil it", usual_riders(), now),
  ) == ""
  expect edit_breaks("musa", after_a_setback(), it => it.stage = :on_trial(it.setbacks[0].remedy))
    .contains("old remedy")
}

test "only a backer can close a problem" {
  // Even if the verdicts were all there, which they never are while a remedy is on trial.
  var was = judged([("amal", :worked)])
  edit_remedy(edit was, remedy => remedy.reports["bilal"] = report(:worked))
  expect edit_breaks("bilal", was, force_solved) == ""
  expect edit_breaks(each("musa", "admin", "hadi"), was, force_solved).contains("only a backer")
}

test "a problem is solved only when two-thirds of its backers say that the remedy worked" {
  was = judged([("amal", :worked), ("bilal", :not_reached)])
  expect edit_breaks("dana", was, it => it.record(1, "dana", report(:worked))) == ""
  expect edit_breaks("dana", was, force_solved).contains("two-thirds")

  offer = Offer { mechanic_id: "musa", instructions: "Nothing", at: now, backers: Set() }
  expect not rules.solved_by_two_thirds(:solved(Solution { remedy: Remedy { offer }, at: now }))
}

test "a failed remedy returns to the queue with its support" {
  (was, rule) = (judged([("amal", :failed)]), "returns to the queue")
  expect edit_breaks("bilal", was, it => it.record(1, "bilal", report(:failed))) == ""
  expect edit_breaks(each("musa", "admin"), was, it => force_setback(edit it, :withdrawn)) == ""
  expect edit_breaks(each("omar", "amal"), was, it => force_setback(edit it, :withdrawn))
    .contains(rule)
  expect edit_breaks("amal", was, it => force_setback(edit it, :failed)).contains(rule)

  // An earlier rule would stop this too, so this asks the rule itself.
  var returned = judged([("amal", :failed), ("bilal", :failed)])
  returned.remove_backer("bilal")
  expect not rules.setback_keeps_its_support(was, returned, Caller { id: "bilal", role: :rider })
}

test "what has been decided stays as it was" {
  expect not rules.history_stands(judged([("amal", :worked), ("bilal", :worked)]), backed_by(three))
  expect not rules.history_stands(after_a_setback(), on_musas_bench())
  expect edit_breaks("musa", after_a_setback(), it => it.setbacks[0].remedy.reports.clear())
    .contains("stays as it was")
  expect edit_breaks("amal", backed_by(three), it => it.posted_at = now - 1h)
    .contains("stays as it was")
}

test "each change of backing and each take-up is counted" {
  var was = backed_by(three)
  was.remove_backer("dana")
  rule = "is counted"
  expect edit_breaks("dana", was, it => it.add_backer("dana")) == ""
  expect edit_breaks("hadi", was, it => _ = it.backers.add("hadi")).contains(rule)
  expect edit_breaks("amal", was, it => _ = it.backers.swap_remove("amal")).contains(rule)
  expect edit_breaks("amal", was, it => _ = it.backing_changes.swap_remove("dana")).contains(rule)
  expect edit_breaks("amal", was, it => it.backing_changes["hadi"] = 1).contains(rule)
  expect edit_breaks("musa", was, it => it.stage = on_musas_bench().stage).contains(rule)
  expect edit_breaks("musa", on_musas_bench(), it => it.take_ups = 0).contains(rule)
}

// Hadi has asked for the remedy, which is on trial or solved.
fn with_a_request(is_solved: Bool) -> Problem {
  var problem = judged([("amal", :worked)])
  problem.open_request("hadi")
  if is_solved { problem.record(1, "bilal", report(:worked)) }
  problem
}

fn edit_present_remedy(edit problem: Problem, make_edit: fn(edit Remedy)) {
  if edit problem.stage is :solved(solution) { return make_edit(edit solution.remedy) }
  edit_remedy(edit problem, make_edit)
}

test "only its rider opens, answers or closes a request" {
  (was, rule) = (with_a_request(each(false, true)), "only its rider")
  expect edit_breaks("hadi", was, it => it.answer_request("hadi", :worked, "")) == ""
  expect edit_breaks("lina", was, it => it.open_request("lina")) == ""
  other = each("amal", "musa", "admin")
  expect edit_breaks(other, was, it => it.answer_request("hadi", :not_needed, "")).contains(rule)
  expect edit_breaks(other, was, it => it.open_request("lina")).contains(rule)
  expect edit_breaks(other, was, it => edit_present_remedy(edit it, remedy => remedy.needs.clear()))
    .contains(rule)
  expect edit_breaks("omar", was, it => it.open_request("omar")).contains(rule)
}

test "nor does anyone else close a request that solving opened" {
  was = with_a_request(is_solved: true)
  expect edit_breaks("dana", was, it => it.answer_request("dana", :failed, "")) == ""
  expect edit_breaks("musa", was, it => it.answer_request("dana", :worked, ""))
    .contains("only its rider")
}

fn mark_as(edit problem: Problem, by_id: Str, rider_id: Str) {
  problem.set_mark(usual_riders(), rider_id, Mark { by_id, at: now })
}

test "only the workshop marks a rider as fitted, in its own name" {
  var was = with_a_request(each(false, true))
  (staff, rule) = (each("omar", "admin"), "only the workshop marks")
  expect edit_breaks(staff, was, it => mark_as(edit it, staff, "dana")) == ""
  expect edit_breaks(staff, was, it => mark_as(edit it, "musa", "dana")).contains(rule)
  for rider in ["dana", "amal"] {
    expect edit_breaks(rider, was, it => mark_as(edit it, rider, "dana")).contains(rule)
  }

  mark_as(edit was, "musa", "hadi")
  expect edit_breaks(staff, was, it => it.set_mark(usual_riders(), "hadi", none)) == ""
  expect edit_breaks("hadi", was, it => it.answer_request("hadi", :not_reached, "")) == ""
  expect edit_breaks("amal", was, it => it.set_mark(usual_riders(), "hadi", none)).contains(rule)
}

test "requests, answers and marks change nothing in the vote" {
  // Earlier rules would stop this too, so this asks the rule itself.
  var marked = judged([])
  mark_as(edit marked, "musa", "dana")
  edit_remedy(edit marked, remedy => remedy.reports["dana"] = report(:worked))
  expect not rules.needs_stay_out_of_the_vote(judged([]), marked, Caller {
    id: "musa",
    role: :mechanic,
  })

  expect edit_breaks("dana", judged([]), it => {
    edit_remedy(edit it, remedy => remedy.needs["dana"] = Need { request: Request {} })
    it.record(1, "dana", report(:worked))
  }).contains("nothing in the vote")

  // Once it's solved, its requests are all that can change.
  solved = with_a_request(is_solved: true)
  expect edit_breaks("dana", solved, it => {
    edit_present_remedy(edit it, remedy => remedy.reports["dana"] = report(:worked))
  }).contains("stays as it was")

  expect edit_breaks("dana", solved, it => {
    if edit it.stage is :solved(solution) { solution.at = now + 1h }
  }).contains("stays as it was")

  expect edit_breaks("dana", solved, it => it.posted_at = now - 1h).contains("stays as it was")
}

test "a remedy's requests go with it, and a new one has none" {
  (was, rule) = (with_a_request(is_solved: false), "go with it")
  expect edit_breaks("musa", was, it => it.withdraw_remedy(1, now)) == ""
  expect edit_breaks("musa", was, it => force_setback(edit it, :withdrawn)).contains(rule)
  expect edit_breaks("musa", after_a_setback(), it => {
    it.offer_remedy("Oil it", usual_riders(), now)
    it.open_request("hadi")
  }).contains(rule)
}
