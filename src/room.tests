test "rooms add up, and each holds its memory until it's dropped" {
  var first = Room(10_000)
  for _ in 0..5_000 { first.add_row(200) }
  held = Shares.count()
  expect held * bytes_per_share > 5_000 * 200

  {
    var second = Room(10_000)
    for _ in 0..5_000 { second.add_row(200) }
    expect Shares.count() == 2 * held
  }

  expect Shares.count() == held
  _ = take first
  expect Shares.count() == 0
}
