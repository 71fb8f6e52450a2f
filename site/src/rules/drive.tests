fn percent(share: Amount) -> Load { Load { machines: full_pull * share / 100 } }

fn Drive.run(edit self, ticks: Int, load: Load) {
  for _ in 0..ticks { @tick(load) }
}

fn settled_rpm(load: Load) -> Text {
  var drive = Drive()
  drive.run(100, load)
  (F64(drive.pace) / 10_000.0).to_fixed(2)
}

expect settled_rpm(percent(0)) == "6.00"
expect settled_rpm(percent(50)) == "5.00"
expect settled_rpm(Load { machines: 5_000, friction: 5_000 }) == "5.00"
expect settled_rpm(percent(100)) == "4.00"

test "at his full pull he gives 250 watts, and never tires" {
  var drive = Drive()
  drive.run(600, percent(100))
  before = drive.supplied
  drive.run(10, percent(100))
  expect (F64(drive.supplied - before) / F64(joule)).round() == 250.0
  expect drive.fatigue == 0 and not drive.is_resting()
}

test "overloaded, he stops after two seconds and rests for six" {
  load = percent(each(101, 149, 5000))
  var drive = Drive()
  drive.run(19, load)
  expect not drive.is_resting()
  drive.tick(load)
  expect drive.is_resting() and drive.pace == 0
  walked = drive.walked
  drive.run(59, percent(0))
  expect drive.is_resting() and drive.walked == walked
  drive.run(2, percent(0))
  expect drive.walked > walked
}

test "a light tick makes up for just one overloaded tick" {
  var drive = Drive()
  drive.run(19, percent(120))
  drive.tick(percent(90))
  drive.tick(percent(120))
  expect not drive.is_resting()
  drive.tick(percent(120))
  expect drive.is_resting()
}

test "a flywheel carries him through a heavy spell that would have stopped him" {
  inertia = each(bare_inertia, 60)
  var drive = Drive()
  drive.set_inertia(inertia)
  drive.run(600, percent(10))
  drive.run(40, percent(140))
  expect drive.is_resting() == (inertia == bare_inertia)
}

test "a new flywheel shares the axle's momentum" {
  var drive = Drive()
  drive.run(100, percent(50))
  before = drive.pace
  drive.set_inertia(2 * bare_inertia)
  expect drive.pace == before / 2
}

type Step = pull(machines: u16, friction: u8, ticks: u8) | refit(u8)

test "the books balance, whatever is pulled or fitted" (steps: List<Step>) {
  var drive = Drive()
  for step in steps {
    match step {
      :pull(machines, friction, ticks) => drive.run(ticks, Load { machines, friction })
      :refit(added) => drive.set_inertia(Int(added) + 1)
    }

    expect drive.to_machines + drive.to_friction + drive.stored() <= drive.supplied
  }
}
