import ./party { deal }

// This text fits the balcony's ribbon in 264,960 ways. If they're all weighed, at every key, then
// the test runs out of time.
test "gibberish that fits in very many ways is lit at once" {
  ribbon = deal(9).ribbon()
  for _ in 0..100 {
    lit = Draft.typed("setheolosetoro").lit(ribbon) else []
    expect Draft.tapped(lit).text(ribbon) == "setheolosetoro"
  }
}
