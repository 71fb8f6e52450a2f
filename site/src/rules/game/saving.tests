import json
import ../grade { Grade }
import ../rank { Rank }
import ../samples { save_of }

// Saves a game that's under way, puts another number in one field, and loads it again.
fn load_with(field: Str, number: Int) -> Game? {
  var game = milling(Clock.now())
  game.advance_to(game.time + 5s)
  (before, some(rest)) =
    json.encode(game.saved()).cut_text("\"{field}\":") else panic("there's no such field")
  text = "{before}\"{field}\":{number}{rest[rest.bytes.skip(0, digits)..]}"
  (try json.try_decode<Saved>(text)).restore()
}

const digits = ascii_set("0123456789")

const saved_numbers: List<Text> = [
  "pace", "inertia", "stride", "walked", "fatigue", "rest_left", "supplied", "to_machines",
  "to_friction", "orders", "earned", "purse", "teeth", "x", "y", "watched",
]

test "a saved game is refused if any of its numbers is negative or about to overflow" {
  number = each(-1, 9_223_372_036_854_775_000, Int.max_value())
  expect saved_numbers.filter(field => load_with(field, number) is not none) == []
}

test "a saved game with the largest totals that are allowed runs on" {
  field = each("walked", "supplied", "earned", "purse")
  expect load_with(field, largest_total + 1) is none
  var game = load_with(field, largest_total) else panic("that's within the limit")
  before = game.coins()
  game.advance_to(game.time + 1h)
  expect game.coins() == before + 3600
}

test "any saved game that's accepted can be played" (field: u8, number: u16, shift: u8) {
  var game = load_with(saved_numbers[Int(field) % saved_numbers.size], Int(number) << (shift % 48))
    else return
  expect game.workshop.backlog(:mill) <= 100
  before = game.purse
  game.advance_to(game.time + 10s)
  expect game.purse >= before
}

test "a game comes back from its save just as it was" (ticks: u8) {
  var game = Game { time: Clock.now(), purse: 50_000 * coin }
  game.rebuild(Plan { ..samples.whole_town(), flywheels: [] })
  game.advance_to(game.time + 300ms * Int(ticks))
  expect json.decode<Saved>(json.encode(game.saved())).restore() == game
}

test "an old save of the whole town settles within 1% of 8,450 a minute, with no rests" {
  var game = json.decode<Saved>(samples.old_town_save).restore() else panic("it has to load")
  expect game.works.plan == samples.whole_town() and game.coins() == 100_509
  expect game.judges.rank == :village and Machine.all.all(it => game.works.plan.grade(it) == :plain)

  for _ in 0..60 * 600 {
    game.advance_to(game.time + 100ms)
    expect not game.workshop.drive.is_resting()
  }

  before = game.coins()
  game.advance_to(game.time + 1h)
  expect ((game.coins() - before) / 60 - 8_450).abs() <= 84
}

test "a save is refused if its charters don't allow a grade" {
  (grade, needed) = each((Grade.plain, 0), (:fine, 1), (:grand, 2))
  plan = Plan {}.after(:regrade(each(Machine.mill, :carousel), grade))
  for charters, rank in Rank.all {
    expect (save_of(plan, 0, rank: rank).restore() is not none) == (charters >= needed)
  }
}

test "a saved order book can't be fuller than its grade allows" {
  (grade, most) = each((Grade.plain, 400), (:fine, 600), (:grand, 200))
  for orders in [most, most + 1] {
    text = json.fill(`{"trades":[["mill",{"orders":?,"grade":?}]]}`, orders, grade.name)
    expect (json.try_decode<Workshop>(text) is not none) == (orders == most)
  }
}
