import ./helpers/problems { on_trial_by, report, riders_of }

test "each backer is counted once, and nobody else is" {
  backers = Set.of<Text>(["a", "b", "c", "d", "e", "f", "g"])
  at = Moment.epoch()
  var remedy = Remedy { offer: Offer { mechanic_id: "musa", instructions: "Oil it", at, backers } }
  verdicts: List<(Text, Verdict)> = [
    ("a", :worked), ("b", :worked), ("c", :not_reached), ("c", :worked), ("d", :failed),
    ("e", :not_reached), ("stranger", :worked),
  ]

  for (id, verdict) in verdicts { remedy.reports[id] = Report { verdict, note: "", at } }
  expect remedy.tally() == Tally { worked: 3, failed: 1, not_reached: 1, missing: 2 }
}

test "a rider who said that it failed could still pass it, and a former rider couldn't" {
  var remedy = on_trial_by(["amal", "bilal", "dana"]).remedy_on_trial(1)
  remedy.reports["amal"] = report(each(Verdict.failed, :not_reached))
  expect remedy.can_pass(riders_of(["amal", "bilal"]))
  expect not remedy.can_pass(riders_of(["bilal", "hadi"]))
}
