test "a block can hold 33 million trips that each waited for 29 days" {
  var tally = Tally { pickups: 1, wait_ms: (29 * 24h).ms() }
  for _ in 0..25 { tally = tally.replacing(Tally {}, tally) }
  expect tally.pickups == 33_554_432 and tally.wait_ms == 33_554_432 * (29 * 24h).ms()
}
