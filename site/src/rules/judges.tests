import json
import ./game { Game, Saved }
import ./plan { Plan }
import ./sample_games { game_of, make, reloaded, run, wins_after }
import ./samples { cam, fine_town, grand_town, oak, save_of, whole_town }
import ./works { Refusal }

// A workshop whose machines have each been paid three quarters of five minutes' plain takings.
fn paid_just_enough(mill_less: Int = 0, rest_left: Int = 0) -> Workshop {
  trades = Machine.all.map(machine => {
    earned = machine.plain_takings * 5 * coin * 3 / 4 - if machine == :mill { mill_less } else { 0 }
    json.fill(`[?,{"earned":?}]`, machine.name, earned)
  })

  json.decode<Workshop>("\{\"drive\":\{\"rest_left\":{rest_left}},\"trades\":[{trades.join(",")}]}")
}

fn after_last_tick(workshop: Workshop) -> Judges {
  var judges = Judges { watched: spell_ticks - 1, saw_rest: true }
  judges.watch(Works(whole_town()), Workshop(), workshop)
  judges
}

test "just three quarters is enough" {
  expect after_last_tick(paid_just_enough()) == Judges { rank: :market_town, is_announcing: true }
}

test "the least part of a coin less isn't, and is rounded down" {
  judges = after_last_tick(paid_just_enough(mill_less: 1))
  expect judges.rank == :village and judges.shortfalls.keys() == [:mill]
  expect judges.shortfalls.get(:mill) == 74 and not judges.saw_rest
}

test "a rest that begins on the last tick spoils the spell" {
  expect after_last_tick(paid_just_enough(rest_left: 60)) == Judges { saw_rest: true }
}

fn Game.shortfalls(self) -> List<(Machine, Int)> {
  @judges.shortfalls.map((machine, percent) => (machine, Int(percent)))
}

test "the whole town fails its first spell by the millstone, and wins its second" {
  var game = game_of(whole_town(), 0)
  run(edit game, 5m - 100ms)
  expect game.shortfalls() == [] and game.judges.ticks_left() == 1
  run(edit game, 100ms)
  expect game.shortfalls() == [(:mill, 73)] and game.judges.ticks_left() == 3_000

  // Neither a reload nor a refused change starts the spell afresh.
  run(edit game, 2m)
  game = reloaded(game)
  run(edit game, 1m)
  expect make(edit game, :regrade(:mill, :fine)) fails Refusal.needs_charter(:market_town)
  expect make(edit game, :add_wheel(oak(20, 460, 467))) fails _
  expect wins_after(edit game, 2m) and game.shortfalls() == []
}

test "a lobe that's switched off and straight on again starts the spell afresh" {
  var game = game_of(whole_town(), 0)
  run(edit game, 9m)
  for lobes in [cam([2]), cam([2, 5])] { make(edit game, :couple(:mill, lobes)) }
  expect game.shortfalls() == [(:mill, 73)]
  expect wins_after(edit game, 5m)
}

test "an hour away brings one charter, which stays when every part is sold" {
  var game = game_of(whole_town(), 0)
  run(edit game, 1h)
  expect game.judges.rank == :market_town and game.judges.duty(game.works) == :awaiting_grade(:fine)
  game.rebuild(Plan {})
  run(edit game, 1h)
  expect game.judges.rank == :market_town
}

test "a saw with one beat wins nothing" {
  var game = game_of(whole_town().after(:couple(:saw, cam([3]))), 0)
  run(edit game, 10m)
  expect game.shortfalls() == [(:saw, 43)] and not game.judges.saw_rest
  run(edit game, 50m)
  expect game.judges.rank == :village
}

test "while he keeps resting no spell is finished, and each begins at a rest's end" {
  var game = game_of(whole_town().after(:couple(:forge, cam([1, 3, 4]))), 0)
  var ticks_at_work = 0
  for _ in 0..36_000 {
    was_resting = game.workshop.drive.is_resting()
    run(edit game, 100ms)
    ticks_at_work = if was_resting or game.workshop.drive.is_resting() {
      0
    } else {
      ticks_at_work + 1
    }

    expect game.judges.ticks_left() == 3_000 - ticks_at_work
  }

  expect game.judges.rank == :village and game.shortfalls() == [] and game.judges.saw_rest
  game.rebuild(whole_town())
  expect not game.judges.saw_rest
}

test "the fine town is a Borough at 5:00, and the grand town a City" {
  (plan, rank) = each((fine_town(), Rank.market_town), (grand_town(), Rank.borough))
  var game = game_of(plan, 0, rank: rank)
  expect wins_after(edit game, 5m)
  expect game.purse == Machine.all.sum(machine => game.workshop.earned_by(machine))
}

test "in a City the judges have gone home, and he works on" {
  var game = game_of(grand_town(), 0, rank: :city)
  run(edit game, 11m)
  expect game.judges == Judges(rank: :city) and game.judges.duty(game.works) == :gone_home
  expect game.coins() > 10 * 139_000
}

test "the judges wait while any one machine is unconnected, or a grade too low" {
  machine = each(Machine.mill, :press, :saw, :loom, :clock, :forge, :carousel)
  unhooked = whole_town().wheels.filter(wheel => wheel.at != village.post(machine))
  (plan, rank, duty) = each(
    (Plan { wheels: unhooked }, Rank.village, Duty.awaiting_gearing),
    (fine_town().after(:regrade(machine, :plain)), Rank.market_town, Duty.awaiting_grade(:fine)),
    (grand_town().after(:regrade(machine, :fine)), Rank.borough, Duty.awaiting_grade(:grand)),
  )

  var game = game_of(plan, 0, rank: rank)
  run(edit game, 6m)
  expect game.judges == Judges(rank: rank) and game.judges.duty(game.works) == duty
}

test "what an old save had already earned doesn't count toward a charter" {
  saved = json.decode<Saved>(samples.old_town_save)
  var game = saved.restore() else panic("it has to load")
  expect wins_after(edit game, 5m)

  game = Saved { ..saved, plan: saved.plan.after(:couple(:saw, cam([3]))) }.restore()
    else panic("so does this")
  run(edit game, 5m)
  expect game.judges.shortfalls.keys() == [:saw]
}

test "a charter comes on the same tick, however the time is cut up by reloads" (gaps: List<u16>) {
  start = Clock.now()
  var game = game_of(fine_town(), 0, rank: :market_town), now = start
  for gap in gaps {
    now = min(now + 1ms * Int(gap), start + 299s)
    game.advance_to(now)
    game = reloaded(game)
  }

  expect wins_after(edit game, start + 5m - game.time)
}

test "a save is refused if its judges' figures are impossible" {
  (text, is_sound) = each(
    (`{"watched":2999,"opening":[["mill",0]],"shortfalls":[["saw",74]]}`, true),
    (`{"watched":3000}`, false),
    (`{"watched":9,"opening":[["mill",1]]}`, false),
    (`{"watched":9,"opening":[["mill",-1]]}`, false),
    (`{"shortfalls":[["saw",75]]}`, false),
    (`{"rank":"empire"}`, false),
    (`{"rank":"market_town","is_announcing":true}`, true),
    (`{"is_announcing":true}`, false),
  )

  loaded = json.try_decode<Judges>(text).map(judges => Saved { ..save_of(whole_town(), 0), judges })
  expect (loaded?.restore() is not none) == is_sound
}
