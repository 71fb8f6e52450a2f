import json
import ./samples { oak, to_mill, to_press }

fn milling(start: Moment) -> Game {
  var game = Game(start)
  game.rebuild(Plan { wheels: to_mill })
  game
}

test "parts are paid for, and sell for what they cost" {
  var game = milling(Clock.now())
  expect game.coins() == 30 - 12 - 9
  game.rebuild(Plan {})
  expect game.coins() == 30
}

test "a refused plan costs nothing" {
  var game = milling(Clock.now())
  expect game.rebuild(Plan { wheels: to_mill + to_press }) fails Refusal.too_dear(52)
  expect game.rebuild(Plan { wheels: to_mill + [oak(20, 460, 467)] }) fails Refusal.jammed
  expect game.coins() == 9 and game.works.plan.wheels == to_mill
}

test "the last coin can be spent" {
  var game = milling(Clock.now())
  game.rebuild(Plan { wheels: to_mill + [oak(20, 760, 390)] })
  expect game.coins() == 0
}

test "up to an hour away comes out the same as watching" (gaps: List<u8>) {
  start = Clock.now()
  var watched = milling(start), left_alone = milling(start), now = start
  for gap in gaps {
    now = min(now + 7ms * Int(gap), start + 1h)
    watched.advance_to(now)
  }

  left_alone.advance_to(now)
  expect watched == left_alone
}

test "he works for an hour of a long absence" {
  start = Clock.now()
  var game = milling(start)
  game.advance_to(start + 5s)
  before = game.coins()
  game.advance_to(start + 24h * 4000)
  expect game.coins() == before + 3600
}

test "setting the clock back doesn't stop the game" {
  start = Clock.now()
  var game = milling(start)
  game.advance_to(start + 5s)
  before = game.coins()
  game.advance_to(start - 24h)
  game.advance_to(start - 24h + 10s)
  expect game.coins() == before + 10
}

// Saves a game that's under way, puts another number in one field, and loads it again.
fn load_with(field: Str, number: Int) -> Game? {
  var game = milling(Clock.now())
  game.advance_to(game.time + 5s)
  (before, some(rest)) =
    json.encode(game.saved()).cut_text("\"{field}\":") else panic("there's no such field")
  text = "{before}\"{field}\":{number}{rest[rest.bytes.skip(0, digits)..]}"
  (try json.try_decode<Saved>(text)).restore()
}

const digits = ascii_set("0123456789")

const saved_numbers: List<Text> = [
  "pace", "inertia", "stride", "walked", "fatigue", "rest_left", "supplied", "to_machines",
  "to_friction", "orders", "earned", "purse", "teeth", "x", "y",
]

test "a saved game is refused if any of its numbers is negative or about to overflow" {
  number = each(-1, 9_223_372_036_854_775_000, Int.max_value())
  expect saved_numbers.filter(field => load_with(field, number) is not none) == []
}

test "a saved game with the largest totals that are allowed runs on" {
  field = each("walked", "supplied", "earned", "purse")
  expect load_with(field, largest_total + 1) is none
  var game = load_with(field, largest_total) else panic("that's within the limit")
  before = game.coins()
  game.advance_to(game.time + 1h)
  expect game.coins() == before + 3600
}

test "any saved game that's accepted can be played" (field: u8, number: u16, shift: u8) {
  var game = load_with(saved_numbers[Int(field) % saved_numbers.size], Int(number) << (shift % 48))
    else return
  expect game.workshop.backlog(:mill) <= 100
  before = game.purse
  game.advance_to(game.time + 10s)
  expect game.purse >= before
}

test "a game comes back from its save just as it was" (ticks: u8) {
  var game = Game { time: Clock.now(), purse: 50_000 * coin }
  game.rebuild(Plan { ..samples.whole_town(), flywheels: [] })
  game.advance_to(game.time + 300ms * Int(ticks))
  expect json.decode<Saved>(json.encode(game.saved())).restore() == game
}

test "an old save of the whole town settles within 1% of 8,450 a minute, with no rests" {
  var game = json.decode<Saved>(samples.old_town_save).restore() else panic("it has to load")
  expect game.works.plan == samples.whole_town() and game.coins() == 100_509

  for _ in 0..60 * 600 {
    game.advance_to(game.time + 100ms)
    expect not game.workshop.drive.is_resting()
  }

  before = game.coins()
  game.advance_to(game.time + 1h)
  expect ((game.coins() - before) / 60 - 8_450).abs() <= 84
}
