import ./samples

// The 40 were counted by hand.
test "the reader finds every chart of a small act, and sentences narrow them" {
  act = samples.small_act()
  expect charts_that_fit(act, []).size == 40
  sentences: List<Text> = [
    "The hat never crossed over.",
    "The hat never flew higher than 2.",
    "The ball crossed over three times.",
    "The ball flew a 2 twice.",
  ]
  expect charts_that_fit(act, sentences) == [samples.small_chart()]
  expect charts_that_fit(act, sentences + ["The club was thrown just once."]) == []
}
