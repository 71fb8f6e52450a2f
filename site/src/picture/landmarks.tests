import ../rules/samples { fine_town, grand_town, oak, whole_town }

fn felled(plan: Plan, rank: Rank = :village) -> List<Landmark> {
  standing(Plan {}, rank).filter(it => not standing(plan, rank).has(it))
}

expect standing(Plan {}, :city) == all
expect felled(whole_town()) == [landmark(:tree, 590, 37), landmark(:tree, 790, 749)]

test "a tree gives way to a flywheel that's wider than its wheel" {
  small = oak(8, 262, 680)
  expect felled(Plan { wheels: [small] }) == []
  expect felled(Plan { wheels: [small], flywheels: [small.at] }) == [landmark(:tree, 262, 739)]
}

test "each charter adds to what can be seen round the town that wins it" {
  (plan, before, after) = each(
    (whole_town(), Rank.village, Rank.market_town),
    (fine_town(), Rank.market_town, Rank.borough),
    (grand_town(), Rank.borough, Rank.city),
  )

  expect standing(plan, after).size >= standing(plan, before).size + 3
}
