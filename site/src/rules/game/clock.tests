test "up to an hour away comes out the same as watching" (gaps: List<u8>) {
  start = Clock.now()
  var watched = milling(start), left_alone = milling(start), now = start
  for gap in gaps {
    now = min(now + 7ms * Int(gap), start + 1h)
    watched.advance_to(now)
  }

  left_alone.advance_to(now)
  expect watched == left_alone
}

test "he works for an hour of a long absence" {
  start = Clock.now()
  var game = milling(start)
  game.advance_to(start + 5s)
  before = game.coins()
  game.advance_to(start + 24h * 4000)
  expect game.coins() == before + 3600
}

test "setting the clock back doesn't stop the game" {
  start = Clock.now()
  var game = milling(start)
  game.advance_to(start + 5s)
  before = game.coins()
  game.advance_to(start - 24h)
  game.advance_to(start - 24h + 10s)
  expect game.coins() == before + 10
}
