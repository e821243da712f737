fn empty() -> Tally { Tally(Map.of_pairs([("CORP", 0.03), ("GOV", 0)])) }

test "a group counts up to its limit, and what's in no group counts in full" {
  var tally = empty()
  tally.add(none, 5000)
  tally.add("GOV", 70)
  tally.add("CORP", 299)
  expect tally.coverage == 5299

  tally.add("CORP", 101)
  expect tally.coverage == 5300 and tally.value("CORP") == 400

  tally.add("CORP", -150)
  expect tally.coverage == 5250
}

test "what's above a limit can be spared, but only once the aim is covered" {
  var tally = empty()
  tally.add(none, 700)
  tally.add("CORP", 400)
  expect tally.spare(none, 990) == 10 and tally.spare("GOV", 990) == 10
  expect tally.spare("CORP", 990) == 110 and tally.spare("CORP", 1000) == 100
  expect tally.spare("CORP", 1001) < 0
}
