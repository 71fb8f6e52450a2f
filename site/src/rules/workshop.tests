import ./samples { brass, oak, to_mill }

const mill = Grade.plain.figures(:mill)

expect [0, 7, 14, 15, 18, 30].map(rpm => quality(mill, rpm * 10_000)) == [0, 18, 97, 100, 79, 20]
expect quality(mill, 75_000) == quality(mill, 300_000)

// Returns the whole coins that were earned.
fn Workshop.run(edit self, plan: Plan, seconds: Int) -> Int {
  works = Works(plan)
  var pay = 0
  for _ in 0..seconds * 10 { pay += @tick(works) }
  pay / coin
}

test "the millstone earns a coin a second at its best speed" {
  var workshop = Workshop()
  _ = workshop.run(Plan { wheels: to_mill }, 5)
  expect workshop.run(Plan { wheels: to_mill }, 60) == 60
}

test "orders wait while the clutch is out, but only twenty seconds' worth" {
  (idle_seconds, backlog, coins) = each((10, 50, 69), (300, 100, 79))
  plan = Plan { wheels: to_mill }
  var workshop = Workshop()
  expect workshop.run(plan.after(:couple(:mill, :clutch(false))), idle_seconds) == 0
  expect workshop.backlog(:mill) == backlog

  // The millstone starts too fast, as he's been walking free, and that loses part of a coin.
  expect workshop.run(plan, 60) == coins
  expect workshop.backlog(:mill) == 0
}

test "the beats come round in order, once a lap" {
  var workshop = Workshop(), beats: List<Int> = [0]
  for _ in 0..110 {
    _ = workshop.tick(Works.bare())
    if beats.last() != workshop.beat() { beats.push(workshop.beat()) }
  }

  expect beats == [0, 1, 2, 3, 4, 5, 0]
}

test "a beat that he can't pull at all doesn't trap him" {
  plan = samples.whole_town()
    .after(:couple(:press, samples.cam([1])))
    .after(:couple(:saw, samples.cam([1])))
  var workshop = Workshop()
  _ = workshop.run(plan, 120)
  expect workshop.drive.walked > 3 * drive.lap
}

test "a cam's machine earns on just the ticks that he's charged for it" {
  works = Works(Plan { wheels: to_mill }.after(:couple(:mill, samples.cam([2, 5]))))
  var workshop = Workshop()
  for _ in 0..300 {
    before = workshop.drive.to_machines
    pay = workshop.tick(works)
    expect (pay > 0) == (workshop.drive.to_machines > before)
  }

  expect workshop.earned_by(:mill) > 0
}

test "a machine is charged for its work, however far it's geared down" {
  works = Works(Plan {
    wheels: [
      oak(20, 691, 258), oak(48, 827, 250),
      brass(8, 827, 250), brass(12, 864, 266), brass(48, 824, 379),
      oak(8, 824, 379), oak(12, 787, 394), oak(48, 798, 514),
      brass(8, 798, 514), brass(12, 759, 507), brass(48, 680, 597),
      oak(8, 680, 597), oak(12, 644, 580), oak(48, 560, 665),
    ],
  })

  var workshop = Workshop()
  expect works.ratio_of(:loom)?.label() == "×5/5184"
  expect workshop.tick(works) > 0
  expect workshop.drive.to_machines > 0
}

test "the cams come down in the end, however heavy the flywheels are" {
  fast = [
    brass(8, 673, 101), brass(8, 658, 73), brass(8, 631, 56), brass(8, 649, 30),
    brass(8, 680, 37), brass(8, 711, 43), brass(8, 742, 52), brass(8, 774, 49),
  ]
  plan = Plan {
    wheels: to_mill + [oak(30, 557, 215), oak(8, 627, 185), brass(40, 627, 185)] + fast,
    flywheels: fast.map(wheel => wheel.at),
  }

  var workshop = Workshop()
  expect workshop.run(plan.after(:couple(:mill, samples.cam([1]))), 3600) > 0
}

test "the fine and grand towns never rest, and settle within 1% of 36,300 and 139,900 a minute" {
  (plan, income) = each((samples.fine_town(), 36_300), (samples.grand_town(), 139_900))
  works = Works(plan)
  var workshop = Workshop()
  for _ in 0..60 * 600 {
    _ = workshop.tick(works)
    expect not workshop.drive.is_resting()
  }

  expect (workshop.run(plan, 3600) / 60 - income).abs() <= income / 100
}

test "at every grade, an order book takes twenty seconds to fill" (grade: Grade) {
  plan =
    Plan { wheels: to_mill }.after(:regrade(:mill, grade)).after(:couple(:mill, :clutch(false)))
  var workshop = Workshop()
  for backlog in [50, 100, 100] {
    _ = workshop.run(plan, 10)
    expect workshop.backlog(:mill) == backlog
  }
}

test "orders that were placed at one grade aren't paid at another" {
  plain = Plan { wheels: to_mill }
  var waited = Workshop()
  _ = waited.run(plain.after(:couple(:mill, :clutch(false))), 30)
  var emptied = copy waited
  emptied.turn_orders_away()

  fine = plain.after(:regrade(:mill, :fine))
  expect waited.run(fine, 60) == emptied.run(fine, 60)
}
