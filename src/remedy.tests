test "each backer is counted once, and nobody else is" {
  backers = Set.of<Text>(["a", "b", "c", "d", "e", "f", "g"])
  at = Moment.epoch()
  var remedy = Remedy { offer: Offer { mechanic_id: "musa", instructions: "Oil it", at, backers } }
  verdicts: List<(Text, Verdict)> = [
    ("a", :worked), ("b", :worked), ("c", :not_reached), ("c", :worked), ("d", :failed),
    ("e", :not_reached), ("stranger", :worked),
  ]

  for (id, verdict) in verdicts { remedy.reports[id] = Report { verdict, note: "", at } }
  expect remedy.tally() == Tally { worked: 3, failed: 1, not_reached: 1, missing: 2 }
}
