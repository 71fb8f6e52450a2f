import random
import ./plan { Plan }
import ./samples {
  cam, slowly_tiring_town, to_mill, to_press, to_saw, town_with_fast_flywheel, whole_town,
}
import ./works { Works }
import ./workshop { Workshop }

fn forecast(plan: Plan) -> Forecast { Forecast(Trial(Works(plan), Workshop())) }

expect forecast(Plan {}).income() == 0
expect forecast(Plan { wheels: to_mill }).income() == 60

test "the forecast goes by each machine's grade" {
  regeared = Plan { wheels: samples.to_fine_mill }
  expect forecast(Plan { wheels: to_mill }.after(:regrade(:mill, :fine))).income() == 48
  expect forecast(regeared.after(:regrade(:mill, :fine))).income() == 197
  expect comes_true(each(samples.fine_town(), samples.grand_town()), Workshop(), 1)
}

test "three machines at once overload him, but they can take turns" {
  together = Plan { wheels: to_mill + to_press + to_saw }
  in_turn = together.after(:couple(:press, cam([1, 2]))).after(:couple(:saw, cam([3, 4, 5, 6])))
  expect forecast(together).has_rests and not forecast(in_turn).has_rests
  expect forecast(in_turn).income() > 3 * forecast(together).income()
}

test "the forge needs a flywheel" {
  expect forecast(Plan { ..whole_town(), flywheels: [] }).has_rests
  expect not forecast(whole_town()).has_rests
}

test "the forecast is within a fiftieth of what half an hour really brings" {
  works = Works(each(whole_town(), Plan { wheels: to_mill + to_press + to_saw }))
  var real = Workshop(), pay = 0
  for _ in 0..30 * 600 { pay += real.tick(works) }
  income = pay / coin / 30
  expect (Forecast(Trial(works, Workshop())).income() - income).abs() <= income.ceil_div(50)
}

// Whether the forecast is right about rests, and within a fiftieth of what these hours really
// bring, after 20 minutes to settle.
fn comes_true(plan: Plan, start: Workshop, hours: Int) -> Bool {
  works = Works(plan)
  var real = copy start, pay = 0, has_rests = false
  for _ in 0..20 * 600 { _ = real.tick(works) }
  for _ in 0..hours * 36_000 {
    pay += real.tick(works)
    if real.drive.is_resting() { has_rests = true }
  }

  (expected, income) = (Forecast(Trial(works, start)), pay / coin / (hours * 60))
  expected.has_rests == has_rests and (expected.income() - income).abs() <= income.ceil_div(50)
}

fn running(plan: Plan, ticks: Int) -> Workshop {
  works = Works(plan)
  var workshop = Workshop()
  for _ in 0..ticks { _ = workshop.tick(works) }
  workshop
}

test "the forecast sees rests that are minutes apart" {
  plan = each(slowly_tiring_town(), town_with_fast_flywheel().after(:couple(:forge, cam([1, 4]))))
  expect forecast(plan).has_rests
  expect comes_true(plan, running(plan, each(0, 700, 1400)), 4)
}

test "the forecast waits for flywheels that take many laps to run down" {
  var plan = town_with_fast_flywheel()
  for fast in [samples.brass(8, 897, 258), samples.brass(8, 929, 258)] {
    plan = plan.after(:add_wheel(fast)).after(:add_flywheel(fast.at))
  }

  expect comes_true(plan, Workshop(), 12)
}

test "works that have two rhythms are forecast in the one that they'll fall into" {
  plan =
    whole_town().after(:couple(:forge, cam([1, 3, 4]))).after(:couple(:carousel, cam([3, 4, 5])))
  moving = running(whole_town(), 6000)
  expect Forecast(Trial(Works(plan), moving)).income() < forecast(plan).income() * 9 / 10
  expect comes_true(plan, Workshop(), 2) and comes_true(plan, moving, 2)
}

// The town, with its flywheels moved and a few lobes changed. About half of these need rests.
fn varied_town(edit rng: random.Rng) -> Plan {
  var plan = town_with_fast_flywheel()
  plan.flywheels = plan.shafts().filter(_ => rng.below(3) == 0)
  for _ in 0..rng.below(6) {
    (machine, beat) = (Machine.all[rng.below(Machine.all.size)], rng.below(6))
    if edit plan.couplings.get(machine) is some(:cam(lobes)) { lobes[beat] = not lobes[beat] }
  }

  plan
}

// Works on the very edge of a rest can change their rhythm after hours, which no trial of a fixed
// length can see. So this measures how often the forecast is right, as README.md reports it.
test "the forecast comes true for at least 98 in 100 variations of the town" {
  set_time_limit(120s)  // That's 600 hours of work.
  var rng = random.new(1), misses = 0
  for _ in 0..200 {
    (earlier, plan) = (varied_town(edit rng), varied_town(edit rng))
    if not comes_true(plan, running(earlier, rng.below(3000)), 3) { misses += 1 }
  }

  expect misses <= 4
}
