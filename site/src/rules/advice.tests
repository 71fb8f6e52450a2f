import ./plan { Plan }
import ./samples { cam, oak, to_mill, to_press, to_saw, whole_town }
import ./workshop { Workshop }

fn advice(plan: Plan) -> Advice { for_works(Works(plan), Forecast(Works(plan), Workshop())) }

expect advice(Plan {}) == :begin
expect advice(Plan { wheels: to_mill[..1] }) == :bridge(:mill)
expect advice(Plan { wheels: to_mill }) == :connect(:press)
expect advice(Plan { wheels: to_press }) == :connect(:mill)
expect advice(Plan { wheels: [oak(12, 378, 340), oak(24, 432, 388)] }) == :regear(:mill)
expect advice(Plan { wheels: to_mill + to_press + to_saw }) == :fit_cams
expect advice(Plan { ..whole_town(), flywheels: [] }) == :fit_flywheel
expect advice(Plan { ..whole_town(), flywheels: [village.post(:mill)] }) == :fit_flywheel
expect advice(whole_town().after(:couple(:forge, cam([1, 2, 3])))) == :lighten
expect advice(whole_town().after(:couple(:loom, cam([2, 4])))) == :give_beats(:loom)

test "a forge that's switched out isn't blamed for his rests" {
  plan = Plan { ..whole_town(), flywheels: [] }
    .after(:couple(:forge, :clutch(false)))
    .after(:couple(:press, :fixed))
  expect advice(plan) == :lighten
}

// The flags stay down for works that only seem to run well at first.
expect advice(samples.slowly_tiring_town()) == :lighten

// The game can be won.
expect advice(whole_town()) == :celebrate
