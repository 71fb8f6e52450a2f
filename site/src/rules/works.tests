import random
import ./grade { Grade }
import ./plan { Change, Coupling }
import ./samples { brass, cam, oak, to_mill, to_press, to_saw }
import ./wheel { Material, Wheel }

test "each machine turns at the ratio of its wheels" {
  works = Works(Plan { wheels: to_mill + to_press + to_saw })
  ratios = Machine.all.map(machine => works.ratio_of(machine)?.label() else "-")
  expect ratios == ["×3", "×3/2", "×10", "-", "-", "-", "-"]
  expect works.speed_of(:saw, 0, 45_000) == 450_000
}

test "every machine of the town has the speed and load of its own shaft" {
  works = Works(Plan { wheels: samples.whole_town().wheels })
  expect Machine.all.map(machine => works.speed_of(machine, 0, 48_000))
    == [144_000, 72_000, 480_000, 240_000, 10_000, 360_000, 28_800]
  expect Machine.all.map(machine => works.load_of(machine))
    == [8_000, 9_642, 7_000, 3_125, 833, 23_571, 5_000]
}

test "the millstone takes two fifths of his pull, and each wheel adds friction" {
  expect Works(Plan { wheels: to_mill }).load(0) == Load { machines: 8_000, friction: 240 }
  expect Works(Plan { wheels: to_mill + [oak(12, 744, 390)] }).friction == 240 + 160
}

test "a flywheel rubs as much as a wheel on its shaft" {
  expect Works(Plan { wheels: to_saw }).friction == 120 + 160 + 160 + 260
  expect Works(Plan { wheels: to_saw, flywheels: [to_saw[3].at] }).friction == 700 + 260
}

test "wheels that he doesn't turn cost him nothing" {
  plan = Plan { wheels: [to_mill[0]], flywheels: [to_mill[0].at] }
  expect Works(plan).load(0) == Load {} and Works(plan).inertia == 3
}

test "a cam loads him only on its lobes, but it and its wheels rub all the time" {
  lobes = [false, true, false, false, true, false]
  works = Works(Plan { wheels: to_mill }.after(:couple(:mill, :cam(lobes))))
  expect List.filled_by(6, beat => works.load(beat).total()) == [360, 8360, 360, 360, 8360, 360]
  expect works.speed_of(:mill, 0, 50_000) == 0 and works.speed_of(:mill, 1, 50_000) == 150_000
}

test "the mill's friction of 1.2% is 1.5% with a clutch and 1.8% with a cam, until they're sold" {
  (coupling, friction) =
    each((Coupling.clutch(true), 300), (:clutch(false), 300), (cam([2, 5]), 360), (cam([]), 360))
  works = Works(Plan { wheels: to_mill }.after(:couple(:mill, coupling)))
  for beat in 0..6 { expect works.load(beat).friction == friction }
  expect works.load(none).friction == friction
  expect Works(works.plan.after(:couple(:mill, :fixed))).friction == 240
}

test "a cam on a machine that isn't connected to him costs him nothing" {
  plan = Plan { wheels: to_mill + [to_press[0]] }.after(:couple(:press, cam([4])))
  expect Works(plan).friction == 240
}

test "the whole town's cams take its friction from 13.955% to 17.555%" {
  expect Works(Plan { ..samples.whole_town(), couplings: Map() }).friction == 2_791
  expect Works(samples.whole_town()).friction == 3_511
}

test "each grade above plain adds 0.3% to the mill's friction, if it's connected" {
  (grade, friction) = each((Grade.plain, 240), (:fine, 300), (:grand, 360))
  plan = Plan { wheels: to_mill }.after(:regrade(:mill, grade)).after(:regrade(:press, grade))
  expect Works(plan).friction == friction
  expect Works(plan.after(:couple(:mill, :clutch(false)))).friction == friction + 60
  expect Works(plan.after(:remove_wheel(to_mill[1]))).friction == 0
}

test "the fine town's friction is 25.075%, and the grand town's 25.625%" {
  expect Works(samples.fine_town()).friction == 5_015
  expect Works(samples.grand_town()).friction == 5_125
}

test "a machine's load goes by its grade" {
  // At ×3 the mill turns at 15 rpm, which is 3/7 of a fine one's best, and 3/16 of a grand one's.
  (grade, load) = each((Grade.fine, 4_000 * 3 / 7), (:grand, 12_000 * 3 / 16))
  expect Works(Plan { wheels: to_mill }.after(:regrade(:mill, grade))).load_of(:mill) == load
}

test "a flywheel counts by the square of its shaft's speed" {
  expect Works(Plan { wheels: to_saw, flywheels: [to_saw[1].at] }).inertia == 3 + 13
  expect Works(Plan { wheels: to_saw, flywheels: [to_saw[3].at] }).inertia == 3 + 50
}

test "a flywheel needs a shaft to itself" {
  at = to_mill[0].at
  expect Works(Plan { flywheels: [at] }) fails Refusal.flywheel_without_shaft
  expect Works(Plan { wheels: to_mill, flywheels: [at, at] }) fails Refusal.second_flywheel
}

test "two wheels that mesh with the great wheel and each other are refused" {
  expect Works(Plan { wheels: [oak(20, 440, 390), oak(20, 460, 467)] }) fails Refusal.jammed
}

test "a shaft may turn 40 times as fast as the donkey, and no faster" {
  lead = [oak(40, 800, 390), oak(8, 800, 486), brass(48, 800, 486)]
  expect Works(Plan { wheels: lead + [brass(9, 800, 600)] }).friction > 0
  expect Works(Plan { wheels: lead + [brass(8, 800, 598)] }) fails Refusal.too_fast
}

// A flywheel, a stacked wheel or a meshing one, on a wheel that's already there.
fn some_addition(works: Works, edit rng: random.Rng) -> (Change, Point) {
  mate = works.train.wheels[rng.below(works.train.wheels.size)]
  teeth = [8, 12, 15, 20, 24, 30, 40, 48][rng.below(8)]
  if rng.below(5) == 0 { return (:add_flywheel(mate.at), mate.at) }
  if rng.below(3) == 0 {
    material: Material = if mate.material == :oak { :brass } else { :oak }
    return (:add_wheel(Wheel { at: mate.at, teeth, material }), mate.at)
  }

  (angle, reach) = (F64(rng.below(360)).to_radians(), F64(2 * (mate.teeth + teeth)))
  at = Point.near(F64(mate.at.x) + reach * angle.cos(), F64(mate.at.y) + reach * angle.sin())
  (:add_wheel(Wheel { ..mate, at, teeth }), at)
}

// The wheels that some chain of shafts and rims joins to the great wheel.
fn connected(wheels: [Wheel]) -> List<Wheel> {
  var found: List<Wheel> = [great_wheel]
  loop {
    next = wheels.first_where(wheel => {
      not found.has(wheel) and found.any(it => it.at == wheel.at or it.meshes_with(wheel))
    })

    found.push(next else return found)
  }
}

test "every addition that turns brings friction, and changes no other speed" (seed: u32) {
  var rng = random.new(seed)
  var works = Works(Plan { wheels: samples.whole_town().wheels.filter(_ => rng.below(3) > 0) })
  for _ in 0..30 {
    (change, at) = some_addition(works, edit rng)
    grown = Works(works.plan.after(change)) catch _ { continue }
    driven = connected(grown.plan.wheels)
    for wheel in grown.train.wheels {
      expect (grown.ratio_at(wheel.at) is not none) == driven.has(wheel)
      if works.ratio_at(wheel.at) is some(ratio) { expect grown.ratio_at(wheel.at) == ratio }
    }

    if driven.any(wheel => wheel.at == at) {
      expect grown.friction >= works.friction + 60
    } else {
      expect grown.friction == works.friction
    }

    works = grown
  }
}

test "any clutch or cam takes 0.3% of his pull, just if it's connected to him" (
  seed: u32,
  fittings: List<(Machine, Coupling)>,
) {
  var rng = random.new(seed)
  bare = Plan { wheels: samples.whole_town().wheels.filter(_ => rng.below(5) > 0) }
  driven = connected(bare.wheels)
  var plan = bare, parts = Map<Machine, Int>()
  for (machine, coupling) in fittings {
    plan = plan.after(:couple(machine, coupling))
    if not driven.any(wheel => wheel.at == village.post(machine)) { continue }
    parts[machine] = match coupling {
      :fixed => 0
      :clutch(_) => 1
      :cam(_) => 2
    }
  }

  expect Works(plan).friction == Works(bare).friction + 60 * parts.values().sum()
}
