import ./plan { Plan }
import ./samples { fine_town, grand_town, oak, to_fine_mill, to_mill, whole_town }

fn met_in(plan: Plan) -> List<Machine> { Machine.all.filter(it => is_met(Works(plan), it)) }

// The other machines of these towns are near to their recipes, as ×24/5 is to ×5.
expect met_in(fine_town()) == [:press, :saw, :loom, :clock]
expect met_in(grand_town()) == [:loom, :forge]
expect met_in(whole_town()) == []

test "the fine millstone's recipe is met only while its wheels are connected" {
  (wheels, is_expected) =
    each((to_fine_mill, true), (to_mill, false), (List.filled(1, oak(8, 378, 340)), false))
  expect is_met(Works(Plan { wheels }.after(:regrade(:mill, :fine))), :mill) == is_expected
}
