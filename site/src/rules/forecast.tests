import ./plan { Plan }
import ./samples { cam, to_mill, to_press, to_saw, whole_town }

fn forecast(plan: Plan) -> Forecast { Forecast(Works(plan)) }

expect forecast(Plan {}).income() == 0
expect forecast(Plan { wheels: to_mill }).income() == 60

test "three machines at once overload him, but they can take turns" {
  together = Plan { wheels: to_mill + to_press + to_saw }
  in_turn = together.after(:couple(:press, cam([1, 2]))).after(:couple(:saw, cam([3, 4, 5, 6])))
  expect forecast(together).has_rests and not forecast(in_turn).has_rests
  expect forecast(in_turn).income() > 3 * forecast(together).income()
}

test "the forge needs a flywheel" {
  expect forecast(Plan { ..whole_town(), flywheels: [] }).has_rests
  expect not forecast(whole_town()).has_rests
}

test "the forecast is within a fiftieth of what half an hour really brings" {
  works = Works(each(whole_town(), Plan { wheels: to_mill + to_press + to_saw }))
  var real = Workshop(), pay = 0
  for _ in 0..30 * 600 { pay += real.tick(works) }
  income = pay / coin / 30
  expect (Forecast(works).income() - income).abs() <= income.ceil_div(50)
}
