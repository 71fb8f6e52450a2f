import ../rules/samples { oak, whole_town }

fn felled(plan: Plan) -> List<Landmark> { all.filter(it => not standing(plan).has(it)) }

expect felled(Plan {}) == []
expect felled(whole_town()) == [landmark(:tree, 590, 37), landmark(:tree, 790, 749)]

test "a tree gives way to a flywheel that's wider than its wheel" {
  small = oak(8, 262, 680)
  expect felled(Plan { wheels: [small] }) == []
  expect felled(Plan { wheels: [small], flywheels: [small.at] }) == [landmark(:tree, 262, 739)]
}
