import ./samples { oak, to_mill, to_press }

fn milling(start: Moment) -> Game {
  var game = Game(start)
  game.rebuild(Plan { wheels: to_mill })
  game
}

test "parts are paid for, and sell for what they cost" {
  var game = milling(Clock.now())
  expect game.coins() == 30 - 12 - 9
  game.rebuild(Plan {})
  expect game.coins() == 30
}

test "a refused plan costs nothing" {
  var game = milling(Clock.now())
  expect game.rebuild(Plan { wheels: to_mill + to_press }) fails Refusal.too_dear(52)
  expect game.rebuild(Plan { wheels: to_mill + [oak(20, 460, 467)] }) fails Refusal.jammed
  expect game.coins() == 9 and game.works.plan.wheels == to_mill
}

test "the last coin can be spent" {
  var game = milling(Clock.now())
  game.rebuild(Plan { wheels: to_mill + [oak(20, 760, 390)] })
  expect game.coins() == 0
}

test "up to an hour away comes out the same as watching" (gaps: List<u8>) {
  start = Clock.now()
  var watched = milling(start), left_alone = milling(start), now = start
  for gap in gaps {
    now = min(now + 7ms * Int(gap), start + 1h)
    watched.advance_to(now)
  }

  left_alone.advance_to(now)
  expect watched == left_alone
}

test "he works for an hour of a long absence" {
  start = Clock.now()
  var game = milling(start)
  game.advance_to(start + 5s)
  before = game.coins()
  game.advance_to(start + 24h * 4000)
  expect game.coins() == before + 3600
}

test "setting the clock back doesn't stop the game" {
  start = Clock.now()
  var game = milling(start)
  game.advance_to(start + 5s)
  before = game.coins()
  game.advance_to(start - 24h)
  game.advance_to(start - 24h + 10s)
  expect game.coins() == before + 10
}
