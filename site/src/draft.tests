import ./dealing { deal }

// This text fits the balcony's ribbon in 264,960 ways. If they're all weighed, at every key, then
// the test runs out of time.
test "gibberish that fits in very many ways is lit at once" {
  ribbon = deal(9).ribbon()
  for _ in 0..100 {
    lit = Draft.typed("setheolosetoro").lit(ribbon) else []
    expect Draft.tapped(lit).text(ribbon) == "setheolosetoro"
  }
}

test "the start of a word is lit as the word would be, and other text from the left" {
  // The hall's ribbon is "winiccoleglapedyodyournigfeeuhacamhttet".
  ribbon = deal(1).ribbon()
  expect Draft.typed("nigh").lit(ribbon) == [22, 23, 24, 34]
  expect Draft.typed("nigf").lit(ribbon) == [2, 3, 9, 25]
  expect Draft.typed("nigw").lit(ribbon) is none
}
