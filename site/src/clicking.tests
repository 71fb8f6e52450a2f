// A click does what the line under the green was offering, where the outline was.
import random
import test_tabs { css, wait }
import ./playing {
  click_at, click_in_place, lifted_on, open_game, places, point_at, purse, resume, shown,
  stored_game,
}
import ./rules/plan { Change, Plan }
import ./rules/samples { mill_with_flywheel, oak, point, to_mill, to_saw }
import ./rules/wheel { Point, Wheel, great_wheel }

with test_tabs

test "a second click on the same spot buys nothing" {
  tab = open_game()
  tab.click("8 teeth")
  for _ in 0..2 { click_at(tab, 736.0, 390.0) }
  expect purse(tab) == "24" and shown(tab, ".prospect") == "Another wheel is in the way."
}

test "after a sale, a click on the same spot offers the next before it sells it" {
  tab = resume(mill_with_flywheel(), 0)
  tab.click("Sell")
  click_at(tab, 378.0, 340.0)
  expect shown(tab, ".prospect") == "Pick one of your wheels or flywheels to sell."
  click_in_place(tab)
  expect purse(tab) == "600"
    and shown(tab, ".prospect") == "Sell this 20-tooth oak wheel for 12 coins."
  click_in_place(tab)
  expect purse(tab) == "612"
}

test "a part that was too dear is offered as the coins come in, with the mouse still" {
  tab = resume(Plan { wheels: to_mill }, 0)
  tab.click("20 teeth")
  point_at(tab, 760.0, 390.0)
  expect shown(tab, ".prospect") == "You're 9 coins short."
  wait(10.6s)
  expect shown(tab, ".prospect")
    == "Buy this 20-tooth oak wheel and its shaft for 9 coins. It turns at ×3 the donkey's pace."
  click_in_place(tab)
  expect purse(tab) == "1" and places(tab, ".part").has(point(760, 390))
}

test "between pixels, a click buys the wheel that's offered, or is refused for the jam that's shown" {
  tab = resume(Plan { wheels: to_mill + [oak(20, 760, 390)] }, 100)
  tab.click("20 teeth")
  (x, y, offer, coins) = each(
    (739.42, 477.53, "Buy this 20-tooth oak wheel and its shaft for 9 coins.", "91"),
    (739.9, 477.53, "That would jam", "100"),
    (740.3, 477.6, "That would jam", "100"),
  )

  point_at(tab, x, y)
  expect shown(tab, ".prospect").starts_with(offer)
  click_in_place(tab)
  expect purse(tab) == coins and shown(tab, ".toast").contains("That would jam") == (coins == "100")
}

test "a click goes to the outline, even if the arrow keys have moved that from the mouse" {
  tab = open_game()
  tab.click("20 teeth")
  point_at(tab, 700.0, 700.0)
  tab.press_in("The village green", "left")
  click_in_place(tab)
  expect places(tab, ".part") == [point(600, 390), point(680, 700)]
}

// What a click is to do to the works, going only by the words of the line and the outline's place.
fn promised_by(line: Str, outline: Point, held: Point?, plan: Plan) -> Change? {
  teeth = line.cut('-').0.cut_last(' ').1?.to_int()
  wheel = Wheel {
    at: outline,
    teeth: teeth else 1,
    material: if line.contains("brass") { :brass } else { :oak },
  }

  if line.starts_with("Buy this") { return :add_wheel(wheel) }
  if line.starts_with("Buy a flywheel") { return :add_flywheel(outline) }
  if line.starts_with("Sell this flywheel") { return :remove_flywheel(outline) }
  if line.starts_with("Sell this") { return :remove_wheel(wheel) }
  if line.starts_with("Move it here") { :move_flywheel(try held, outline) } else { none }
}

test "with any tool and anywhere, a click does just what the line said, where the outline was" {
  set_time_limit(120s)  // Each of the 30 clicks is checked against the saved game.
  (seed, label) = each((1, "20 teeth"), (2, "Flywheel"), (3, "Move"), (4, "Sell"))
  var rng = random.new(seed), changes = 0
  tab = resume(Plan { wheels: to_mill + to_saw, flywheels: [to_mill[0].at, to_saw[1].at] }, 1_300)
  tab.click(label)
  for _ in 0..30 {
    plan = stored_game(tab).works.plan
    near = rng.choice(plan.shafts()) else great_wheel.at
    reach = if label == "20 teeth" { 90.0 } else { 35.0 }
    (x, y) = (F64(near.x), F64(near.y))
    match rng.below(6) {
      0 if changes > 0 => {}
      1 if changes > 0 => tab.press_in("The village green", "down")
      else => point_at(tab, x + reach * rng.normal() / 2.0, y + reach * rng.normal() / 2.0)
    }

    (line, is_refused) = (shown(tab, ".prospect"), tab.count(css(".prospect.refused")) == 1)
    outline = places(tab, ".ghost-part > [transform]").first()
    held = lifted_on(tab).first()
    click_in_place(tab)

    change = promised_by(line, outline else great_wheel.at, held, plan)
    expect stored_game(tab).works.plan == if change is some(it) { plan.after(it) } else { plan }
    if change is not none { changes += 1 }
    if is_refused { expect shown(tab, ".toast").contains(line) }
    if held is none {
      expect lifted_on(tab).first()
        == if line.starts_with("Lift this flywheel") { outline } else { none }
    }
  }

  expect changes > 0
}
