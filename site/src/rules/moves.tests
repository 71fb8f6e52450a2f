// What moving a flywheel does to a game that's under way.
import ./game { Game, Saved }
import ./plan { Change, Plan }
import ./rank { Rank }
import ./sample_games { game_of, make, reloaded, run, wins_after }
import ./samples { fine_town, grand_town, oak, to_mill, whole_town }
import ./village { Machine }
import ./wheel { Point }
import ./works { Refusal }

fn Game.move(edit self, from: Point, to: Point) { make(edit self, :move_flywheel(from, to)) }

fn Game.rpm(self) -> Text { (F64(@workshop.drive.pace) / 10_000.0).to_fixed(1) }

fn Game.rests_within(edit self, time: Duration) -> Bool {
  for _ in 0..time.ms() / 100 {
    run(edit self, 100ms)
    if @workshop.drive.is_resting() { return true }
  }

  false
}

fn at_two_minutes(plan: Plan, rank: Rank) -> Game {
  var game = game_of(plan, 0, rank: rank)
  run(edit game, 2m)
  game
}

test "a flywheel moves between the mill's shafts with an empty purse, and nothing else changes" {
  var settled = at_two_minutes(Plan { wheels: to_mill, flywheels: [to_mill[0].at] }, :village)
  var game = Saved { ..settled.saved(), purse: 0 }.restore() else panic("a purse may be empty")
  game.move(to_mill[0].at, to_mill[1].at)
  expect game.works.plan.flywheels == [to_mill[1].at] and game.purse == 0
  expect game.rpm() == "5.2" and game.works.friction == 360
  run(edit game, 1m)
  run(edit settled, 1m)
  expect game.workshop == settled.workshop and game.coins() == 60
}

test "the saw's flywheel goes to the loom without a stop, and the charter comes at 7:00" {
  var game = at_two_minutes(whole_town(), :village)
  before = copy game
  game.move(village.post(:saw), village.post(:loom))
  expect game.workshop == before.workshop and game.workshop.cam_beat() is not none
  expect game.rpm() == "4.1" and (before.works.friction, game.works.friction) == (3_511, 3_411)

  var watched = copy game
  expect wins_after(edit watched, 5m) and watched.judges.rank == :market_town
  expect not game.rests_within(1h)
  coins = game.coins()
  run(edit game, 1h)
  expect ((game.coins() - coins) / 60 - 8_450).abs() <= 84
}

test "a flywheel may be moved to a shaft that nothing turns" {
  spare = oak(12, 700, 60)
  var game = at_two_minutes(whole_town().after(:add_wheel(spare)), :village)
  game.move(village.post(:forge), spare.at)
  expect game.rpm() == "4.1" and game.works.friction == 3_301
}

test "a refused move changes nothing, and the charter still comes at 10:00" {
  (to, why) = each(
    (village.post(:forge), Refusal.second_flywheel),
    (Point { x: 700, y: 60 }, Refusal.flywheel_without_shaft),
    (wheel.great_wheel.at, Refusal.flywheel_without_shaft),
  )

  var game = game_of(whole_town(), 0)
  run(edit game, 8m)
  before = copy game
  expect game.move(village.post(:saw), to) fails why
  expect game == before and wins_after(edit game, 2m)
}

test "the fine town's flywheel goes to the millstone, and it's a Borough at 7:00" {
  var game = at_two_minutes(fine_town(), :market_town)
  game.move(village.post(:loom), village.post(:mill))
  expect game.works.friction == 4_909

  var watched = copy game
  expect wins_after(edit watched, 5m) and watched.judges.rank == :borough
  expect reloaded(watched).works.plan.flywheels == [village.post(:mill)]
  expect not game.rests_within(1h)
}

test "an unwise move in the grand town is accepted, and he's soon resting" {
  var game = at_two_minutes(grand_town(), :borough)
  game.move(village.post(:forge), Point { x: 445, y: 179 })
  expect game.rpm() == "3.8" and game.works.friction == 4_925
  expect game.rests_within(10s)
}

test "on a faster shaft a moved flywheel keeps the wheels' energy, and a bought one their momentum" {
  // The inertia goes from 3 + 5 to 3 + 50, or from 3 if the flywheel is sold first.
  (slow, fast) = (samples.to_saw[0].at, village.post(:saw))
  var moved = game_of(Plan { wheels: samples.to_saw, flywheels: [slow] }, 0)
  run(edit moved, 1m)
  var bought = copy moved
  expect moved.rpm() == "5.2"

  moved.move(slow, fast)
  run(edit moved, 100ms)
  for change in [Change.remove_flywheel(slow), :add_flywheel(fast)] {
    make(edit bought, change)
    run(edit bought, 100ms)
  }

  expect (moved.rpm(), bought.rpm()) == ("2.1", "0.3")
}

test "no run of moves makes energy, or changes the purse, the flywheels or the orders" (
  steps: List<(u8, u8, u8)>,
) {
  (plan, rank) = each((whole_town(), Rank.village), (grand_town(), Rank.borough))
  var game = game_of(plan.after(:add_wheel(oak(8, 1100, 250))), 0, rank: rank)
  shafts = game.works.plan.shafts()
  run(edit game, 30s)
  for (which, place, ticks) in steps {
    before = copy game
    flywheels = before.works.plan.flywheels
    (from, to) = (flywheels[Int(which) % flywheels.size], shafts[Int(place) % shafts.size])
    if flywheels.has(to) { continue }
    game.move(from, to)
    expect game.works.plan.flywheels.has(to) and not game.works.plan.flywheels.has(from)
    expect game.purse == before.purse and game.works.plan.flywheels.size == plan.flywheels.size
    expect Machine.all.all(it => game.workshop.backlog(it) == before.workshop.backlog(it))

    (was, now) = (before.workshop.drive, game.workshop.drive)
    expect game.works.inertia * now.pace * now.pace <= was.stored()
    expect now.pace == was.pace or game.works.inertia * (now.pace + 1).pow(2) > was.stored()
    game = reloaded(game)
    run(edit game, 100ms * (Int(ticks) % 20))
  }
}
