import json
import ./grade { Grade }
import ./plan { Change }
import ./rank { Rank }
import ./sample_games { game_of, make, reloaded, run, wins_after }
import ./samples { fine_town, grand_town, oak, save_of, to_mill, to_press, whole_town }

fn milling(start: Moment) -> Game {
  var game = Game(start)
  game.rebuild(Plan { wheels: to_mill })
  game
}

test "parts are paid for, and sell for what they cost" {
  var game = milling(Clock.now())
  expect game.coins() == 30 - 12 - 9
  game.rebuild(Plan {})
  expect game.coins() == 30
}

test "a refused plan costs nothing" {
  var game = milling(Clock.now())
  expect game.rebuild(Plan { wheels: to_mill + to_press }) fails Refusal.too_dear(52)
  expect game.rebuild(Plan { wheels: to_mill + [oak(20, 460, 467)] }) fails Refusal.jammed
  expect game.coins() == 9 and game.works.plan.wheels == to_mill
}

test "the last coin can be spent" {
  var game = milling(Clock.now())
  game.rebuild(Plan { wheels: to_mill + [oak(20, 760, 390)] })
  expect game.coins() == 0
}

test "up to an hour away comes out the same as watching" (gaps: List<u8>) {
  start = Clock.now()
  var watched = milling(start), left_alone = milling(start), now = start
  for gap in gaps {
    now = min(now + 7ms * Int(gap), start + 1h)
    watched.advance_to(now)
  }

  left_alone.advance_to(now)
  expect watched == left_alone
}

test "he works for an hour of a long absence" {
  start = Clock.now()
  var game = milling(start)
  game.advance_to(start + 5s)
  before = game.coins()
  game.advance_to(start + 24h * 4000)
  expect game.coins() == before + 3600
}

test "setting the clock back doesn't stop the game" {
  start = Clock.now()
  var game = milling(start)
  game.advance_to(start + 5s)
  before = game.coins()
  game.advance_to(start - 24h)
  game.advance_to(start - 24h + 10s)
  expect game.coins() == before + 10
}

// Saves a game that's under way, puts another number in one field, and loads it again.
fn load_with(field: Str, number: Int) -> Game? {
  var game = milling(Clock.now())
  game.advance_to(game.time + 5s)
  (before, some(rest)) =
    json.encode(game.saved()).cut_text("\"{field}\":") else panic("there's no such field")
  text = "{before}\"{field}\":{number}{rest[rest.bytes.skip(0, digits)..]}"
  (try json.try_decode<Saved>(text)).restore()
}

const digits = ascii_set("0123456789")

const saved_numbers: List<Text> = [
  "pace", "inertia", "stride", "walked", "fatigue", "rest_left", "supplied", "to_machines",
  "to_friction", "orders", "earned", "purse", "teeth", "x", "y", "watched",
]

test "a saved game is refused if any of its numbers is negative or about to overflow" {
  number = each(-1, 9_223_372_036_854_775_000, Int.max_value())
  expect saved_numbers.filter(field => load_with(field, number) is not none) == []
}

test "a saved game with the largest totals that are allowed runs on" {
  field = each("walked", "supplied", "earned", "purse")
  expect load_with(field, largest_total + 1) is none
  var game = load_with(field, largest_total) else panic("that's within the limit")
  before = game.coins()
  game.advance_to(game.time + 1h)
  expect game.coins() == before + 3600
}

test "any saved game that's accepted can be played" (field: u8, number: u16, shift: u8) {
  var game = load_with(saved_numbers[Int(field) % saved_numbers.size], Int(number) << (shift % 48))
    else return
  expect game.workshop.backlog(:mill) <= 100
  before = game.purse
  game.advance_to(game.time + 10s)
  expect game.purse >= before
}

test "a game comes back from its save just as it was" (ticks: u8) {
  var game = Game { time: Clock.now(), purse: 50_000 * coin }
  game.rebuild(Plan { ..samples.whole_town(), flywheels: [] })
  game.advance_to(game.time + 300ms * Int(ticks))
  expect json.decode<Saved>(json.encode(game.saved())).restore() == game
}

test "an old save of the whole town settles within 1% of 8,450 a minute, with no rests" {
  var game = json.decode<Saved>(samples.old_town_save).restore() else panic("it has to load")
  expect game.works.plan == samples.whole_town() and game.coins() == 100_509
  expect game.judges.rank == :village and Machine.all.all(it => game.works.plan.grade(it) == :plain)

  for _ in 0..60 * 600 {
    game.advance_to(game.time + 100ms)
    expect not game.workshop.drive.is_resting()
  }

  before = game.coins()
  game.advance_to(game.time + 1h)
  expect ((game.coins() - before) / 60 - 8_450).abs() <= 84
}

test "a fine machine needs the first charter, and a grand one the second" {
  var village = game_of(Plan {}, 100_000), town = game_of(Plan {}, 200_000, rank: :market_town)
  expect make(edit village, :regrade(:mill, :fine)) fails Refusal.needs_charter(:market_town)
  make(edit town, :regrade(:mill, :fine))
  expect make(edit town, :regrade(:mill, :grand)) fails Refusal.needs_charter(:borough)
  expect village.coins() == 100_000 and town.coins() == 188_000
}

test "a grade is refused when it's one coin too dear" {
  var game = game_of(Plan {}, 11_999, rank: :market_town)
  expect make(edit game, :regrade(:mill, :fine)) fails Refusal.too_dear(1)
}

test "grades sell for what they cost" {
  var game = game_of(Plan {}, 9_000_000, rank: :borough)
  for (grade, left) in [
    (Grade.fine, 8_000_000),
    (:grand, 0),
    (:fine, 8_000_000),
    (:plain, 9_000_000),
  ] {
    make(edit game, :regrade(:carousel, grade))
    expect game.coins() == left
  }
}

test "a change of grade turns away just that machine's orders, connected or not" {
  plan = whole_town().after(:couple(:mill, :clutch(false))).after(:couple(:press, :clutch(false)))
  var game = game_of(plan, 12_000, rank: :market_town)
  run(edit game, 30s)
  if each(false, true) { make(edit game, :remove_wheel(to_mill[0])) }
  expect game.workshop.backlog(:mill) == 100

  // There's no tick between these, and still the orders don't come back.
  for grade in [Grade.fine, :plain] {
    make(edit game, :regrade(:mill, grade))
    expect game.workshop.backlog(:mill) == 0 and game.workshop.backlog(:press) == 100
  }
}

test "a save is refused if its charters don't allow a grade" {
  (grade, needed) = each((Grade.plain, 0), (:fine, 1), (:grand, 2))
  plan = Plan {}.after(:regrade(each(Machine.mill, :carousel), grade))
  for charters, rank in Rank.all {
    expect (save_of(plan, 0, rank: rank).restore() is not none) == (charters >= needed)
  }
}

test "a saved order book can't be fuller than its grade allows" {
  (grade, most) = each((Grade.plain, 400), (:fine, 600), (:grand, 200))
  for orders in [most, most + 1] {
    text = json.fill(`{"trades":[["mill",{"orders":?,"grade":?}]]}`, orders, grade.name)
    expect (json.try_decode<Workshop>(text) is not none) == (orders == most)
  }
}

fn Game.move(edit self, from: Point, to: Point) { make(edit self, :move_flywheel(from, to)) }

fn Game.rpm(self) -> Text { (F64(@workshop.drive.pace) / 10_000.0).to_fixed(1) }

fn Game.rests_within(edit self, time: Duration) -> Bool {
  for _ in 0..time.ms() / 100 {
    run(edit self, 100ms)
    if @workshop.drive.is_resting() { return true }
  }

  false
}

fn at_two_minutes(plan: Plan, rank: Rank) -> Game {
  var game = game_of(plan, 0, rank: rank)
  run(edit game, 2m)
  game
}

test "a flywheel moves between the mill's shafts with an empty purse, and nothing else changes" {
  var settled = at_two_minutes(Plan { wheels: to_mill, flywheels: [to_mill[0].at] }, :village)
  var game = Game { ..settled, purse: 0 }
  game.move(to_mill[0].at, to_mill[1].at)
  expect game.works.plan.flywheels == [to_mill[1].at] and game.purse == 0
  expect game.rpm() == "5.2" and game.works.friction == 360
  run(edit game, 1m)
  run(edit settled, 1m)
  expect game.workshop == settled.workshop and game.coins() == 60
}

test "the saw's flywheel goes to the loom without a stop, and the charter comes at 7:00" {
  var game = at_two_minutes(whole_town(), :village)
  before = copy game
  game.move(village.post(:saw), village.post(:loom))
  expect game.workshop == before.workshop and game.workshop.cam_beat() is not none
  expect game.rpm() == "4.1" and (before.works.friction, game.works.friction) == (3_511, 3_411)

  var watched = copy game
  expect wins_after(edit watched, 5m) and watched.judges.rank == :market_town
  expect not game.rests_within(1h)
  coins = game.coins()
  run(edit game, 1h)
  expect ((game.coins() - coins) / 60 - 8_450).abs() <= 84
}

test "a flywheel may be moved to a shaft that nothing turns" {
  spare = oak(12, 700, 60)
  var game = at_two_minutes(whole_town().after(:add_wheel(spare)), :village)
  game.move(village.post(:forge), spare.at)
  expect game.rpm() == "4.1" and game.works.friction == 3_301
}

test "a refused move changes nothing, and the charter still comes at 10:00" {
  (to, why) = each(
    (village.post(:forge), Refusal.second_flywheel),
    (Point { x: 700, y: 60 }, Refusal.flywheel_without_shaft),
    (wheel.great_wheel.at, Refusal.flywheel_without_shaft),
  )

  var game = game_of(whole_town(), 0)
  run(edit game, 8m)
  before = copy game
  expect game.move(village.post(:saw), to) fails why
  expect game == before and wins_after(edit game, 2m)
}

test "the fine town's flywheel goes to the millstone, and it's a Borough at 7:00" {
  var game = at_two_minutes(fine_town(), :market_town)
  game.move(village.post(:loom), village.post(:mill))
  expect game.works.friction == 4_909

  var watched = copy game
  expect wins_after(edit watched, 5m) and watched.judges.rank == :borough
  expect reloaded(watched).works.plan.flywheels == [village.post(:mill)]
  expect not game.rests_within(1h)
}

test "an unwise move in the grand town is accepted, and he's soon resting" {
  var game = at_two_minutes(grand_town(), :borough)
  game.move(village.post(:forge), Point { x: 445, y: 179 })
  expect game.rpm() == "3.8" and game.works.friction == 4_925
  expect game.rests_within(10s)
}

test "on a faster shaft a moved flywheel keeps the wheels' energy, and a bought one their momentum" {
  // The inertia goes from 3 + 5 to 3 + 50, or from 3 if the flywheel is sold first.
  (slow, fast) = (samples.to_saw[0].at, village.post(:saw))
  var moved = game_of(Plan { wheels: samples.to_saw, flywheels: [slow] }, 0)
  run(edit moved, 1m)
  var bought = copy moved
  expect moved.rpm() == "5.2"

  moved.move(slow, fast)
  run(edit moved, 100ms)
  for change in [Change.remove_flywheel(slow), :add_flywheel(fast)] {
    make(edit bought, change)
    run(edit bought, 100ms)
  }

  expect (moved.rpm(), bought.rpm()) == ("2.1", "0.3")
}

test "no run of moves makes energy, or changes the purse, the flywheels or the orders" (
  steps: List<(u8, u8, u8)>,
) {
  (plan, rank) = each((whole_town(), Rank.village), (grand_town(), Rank.borough))
  var game = game_of(plan.after(:add_wheel(oak(8, 1100, 250))), 0, rank: rank)
  shafts = game.works.plan.shafts()
  run(edit game, 30s)
  for (which, place, ticks) in steps {
    before = copy game
    flywheels = before.works.plan.flywheels
    (from, to) = (flywheels[Int(which) % flywheels.size], shafts[Int(place) % shafts.size])
    if flywheels.has(to) { continue }
    game.move(from, to)
    expect game.works.plan.flywheels.has(to) and not game.works.plan.flywheels.has(from)
    expect game.purse == before.purse and game.works.plan.flywheels.size == plan.flywheels.size
    expect Machine.all.all(it => game.workshop.backlog(it) == before.workshop.backlog(it))

    (was, now) = (before.workshop.drive, game.workshop.drive)
    expect game.works.inertia * now.pace * now.pace <= was.stored()
    expect now.pace == was.pace or game.works.inertia * (now.pace + 1).pow(2) > was.stored()
    game = reloaded(game)
    run(edit game, 100ms * (Int(ticks) % 20))
  }
}
