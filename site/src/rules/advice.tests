import ./plan { Coupling, Plan }
import ./samples { brass, cam, fine_town, grand_town, oak, to_mill, to_press, to_saw, whole_town }
import ./workshop { Workshop }

fn trial_of(plan: Plan) -> Trial { Trial(Works(plan), Workshop()) }

fn advice(plan: Plan, rank: Rank = :village) -> Advice {
  for_works(Works(plan), trial_of(plan), rank)
}

fn flags(plan: Plan) -> Bool { has_flags(Works(plan), Forecast(trial_of(plan))) }

expect advice(Plan {}) == :begin
expect advice(Plan {}.after(:regrade(:mill, :fine)), rank: :market_town) == :connect(:mill)
expect advice(Plan { wheels: to_mill[..1] }) == :bridge(:mill)
expect advice(Plan { wheels: to_mill }) == :connect(:press)
expect advice(Plan { wheels: to_press }) == :connect(:mill)
expect advice(Plan { wheels: [oak(12, 378, 340), oak(24, 432, 388)] }) == :regear(:mill)
expect advice(Plan { wheels: to_mill + to_press + to_saw }) == :fit_cams
expect advice(Plan { ..whole_town(), flywheels: [] }) == :fit_flywheel
expect advice(Plan { ..whole_town(), flywheels: [village.post(:mill)] }) == :fit_flywheel
expect advice(whole_town().after(:couple(:forge, cam([1, 2, 3])))) == :keeps_resting
expect advice(whole_town().after(:couple(:loom, cam([2, 4])))) == :too_few_beats(:loom)

test "a forge that's switched out isn't blamed for his rests" {
  plan = Plan { ..whole_town(), flywheels: [] }
    .after(:couple(:forge, :clutch(false)))
    .after(:couple(:press, :fixed))
  expect advice(plan) == :keeps_resting
}

test "near his limit, the friction of cams is enough to make him rest" {
  (coupling, expected) =
    each((Coupling.clutch(true), Advice.connect(:saw)), (:cam([true; 6]), :keeps_resting))
  to_clock = [oak(48, 595, 174), brass(8, 595, 174), brass(48, 500, 115)]
  var plan = Plan { wheels: to_mill + to_press + to_clock }
  plan.flywheels = plan.shafts()

  // That's 98.8% of his pull. Three clutches make it 99.7%, and their cams 100.6%.
  for machine in [Machine.mill, :press, :clock] { plan.couplings[machine] = coupling }
  expect advice(plan) == expected
}

// The flags stay down for works that only seem to run well at first.
expect advice(samples.slowly_tiring_town()) == :keeps_resting

// The game can be won.
expect advice(whole_town()) == :celebrate

test "the flags go up with the millwright's one flywheel, a longer way to the saw and seven cams" {
  longer_way = [
    oak(12, 689, 277), oak(12, 719, 238),
    brass(40, 719, 238), brass(20, 838, 250), brass(20, 850, 170),
  ]
  plan = Plan {
    ..whole_town().after(:couple(:clock, :cam([true; 6]))),
    wheels: whole_town().wheels.filter(wheel => not to_saw.has(wheel)) + longer_way,
    flywheels: [village.post(each(Machine.saw, :forge))],
  }

  expect advice(plan) == :celebrate
}

// From the first flags, he leads on to the City.
expect advice(whole_town(), rank: :market_town) == :rebuild(:mill, :fine)
expect advice(fine_town(), rank: :market_town) == :celebrate
expect advice(fine_town(), rank: :borough) == :rebuild(:mill, :grand)
expect advice(whole_town(), rank: :borough) == :rebuild(:mill, :fine)
expect advice(grand_town(), rank: each(Rank.borough, :city)) == :celebrate

test "after a rebuilding, he asks for the beats and the gearing that the new grade needs" {
  (machine, expected) = each(
    (Machine.mill, Advice.too_few_beats(:mill)),
    (Machine.saw, Advice.regear(:saw)),
    // On their old wheels, these two are too heavy for him.
    (Machine.press, Advice.regear(:press)),
    (Machine.forge, Advice.regear(:forge)),
  )

  expect advice(whole_town().after(:regrade(machine, :fine)), rank: :market_town) == expected
}

test "a grand hammer needs more of a flywheel than a plain one" {
  plan = Plan { ..grand_town(), flywheels: [village.post(:saw), oak(12, 804, 574).at] }
  expect Works(plan).inertia > hammer_inertia(:plain)
  expect advice(plan, rank: :borough) == :fit_flywheel
}

test "the flags go by each machine's present grade" {
  expect flags(whole_town()) and flags(fine_town()) and flags(grand_town())
  expect not flags(whole_town().after(:regrade(:mill, :fine)))
  expect not flags(whole_town().after(:remove_wheel(to_mill[0])))
  expect not flags(samples.slowly_tiring_town()) and not flags(Plan {})
}

fn saw_income(plan: Plan) -> Int { Forecast(trial_of(plan)).income_of(:saw) }

test "when he's too slow on the saw's beats, moving work off them does help" {
  plan = fine_town()
    .after(:couple(:forge, cam([6])))
    .after(:couple(:loom, cam([2, 3, 6])))
    .after(:couple(:mill, cam([3, 4, 5, 6])))
  expect advice(plan, rank: :market_town) == :donkey_too_slow(:saw)
  expect saw_income(plan.after(:couple(:forge, cam([3])))) > saw_income(plan)
}

test "when he's too quick on the saw's beats, more work on them or a lower ratio does help" {
  wheels = to_saw[..2] + [brass(30, 769, 258), brass(30, 850, 170)]
  plan = Plan { wheels, flywheels: [village.post(:saw)] }
    .after(:regrade(:saw, :grand))
    .after(:couple(:saw, cam([1, 3, 5])))
  expect advice(plan, rank: :borough) == :donkey_too_quick(:saw)

  busier = Plan { ..plan, wheels: wheels + to_mill }.after(:couple(:mill, cam([1, 3, 5])))
  lower = Plan { ..plan, wheels: to_saw[..2] + [brass(26, 769, 258), brass(34, 850, 170)] }
  expect saw_income(each(busier, lower)) > saw_income(plan)
}
