import random
import test_tabs { BrowserTab, becomes_true, css, wait }
import ./playing {
  build_mill, click_at, click_in_place, open_game, places, point_at, purse, resume, stored_game,
  shown, skip, tap_at,
}
import ./rules/plan { Plan }
import ./rules/samples { brass, fine_town, grand_town, oak, point, to_mill, to_saw, whole_town }

with test_tabs

test "two wheels set the millstone earning" {
  tab = open_game()
  tab.click("20 teeth")
  point_at(tab, 385.0, 345.0)
  expect shown(tab, ".prospect")
    == "Buy this 20-tooth oak wheel and its shaft for 12 coins. Nothing turns it yet."
  click_at(tab, 385.0, 345.0)
  expect purse(tab) == "18" and tab.count(css(".part.still")) == 1
  expect tab.count(css(".bridge")) == 2

  click_at(tab, 445.0, 400.0)
  expect purse(tab) == "9" and tab.count(css(".part.still")) == 0
  expect shown(tab, ".ratio") == "×3 | ×3"
  wait(10.6s)
  expect purse(tab) == "19"
}

test "a wheel that would jam is shown as such, and refused" {
  tab = open_game()
  tab.click("20 teeth")
  click_at(tab, 760.0, 390.0)
  point_at(tab, 740.0, 460.0)
  expect tab.is_visible("Jam!")
  click_at(tab, 740.0, 460.0)
  expect shown(tab, ".toast").contains("That would jam")
  expect purse(tab) == "21" and tab.count(css(".part")) == 2
}

test "a wheel is refused over the edge of the green, and on a machine's house" {
  tab = open_game()
  tab.click("20 teeth")
  for (x, y, why) in [
    (20.0, 390.0, "That's over the edge of the green."),
    (225.0, 285.0, "The millstone is in the way."),
  ] {
    point_at(tab, x, y)
    expect shown(tab, ".prospect") == why
    click_in_place(tab)
    expect purse(tab) == "30"
  }
}

test "a wheel that would turn at ×45 is refused, and one at ×30 is offered" {
  tab = resume(Plan { wheels: [oak(40, 800, 390), oak(8, 800, 486), brass(48, 800, 486)] }, 100)
  tab.click("Brass")
  tab.click("8 teeth")
  click_at(tab, 800.0, 598.0)
  expect shown(tab, ".prospect") == "A shaft would fly apart at more than ×40."
    and purse(tab) == "100"

  tab.click("12 teeth")
  point_at(tab, 800.0, 606.0)
  expect shown(tab, ".prospect")
    == "Buy this 12-tooth brass wheel and its shaft for 24 coins. It turns at ×30 the donkey's pace."
}

test "a second click on the same spot buys nothing" {
  tab = open_game()
  tab.click("8 teeth")
  for _ in 0..2 { click_at(tab, 736.0, 390.0) }
  expect purse(tab) == "24" and shown(tab, ".prospect") == "Another wheel is in the way."
}

test "a part that's too dear says how many coins are missing" {
  tab = open_game()
  tab.click("40 teeth")
  click_at(tab, 850.0, 420.0)
  expect shown(tab, ".prospect") == "You're 22 coins short." and purse(tab) == "30"
}

test "a part that takes the very last coin is on offer" {
  tab = resume(Plan {}, 52)
  tab.click("40 teeth")
  point_at(tab, 850.0, 420.0)
  expect shown(tab, ".prospect")
    .starts_with("Buy this 40-tooth oak wheel and its shaft for 52 coins.")
}

test "a part that was too dear is offered as the coins come in, with the mouse still" {
  tab = resume(Plan { wheels: to_mill }, 0)
  tab.click("20 teeth")
  point_at(tab, 760.0, 390.0)
  expect shown(tab, ".prospect") == "You're 9 coins short."
  wait(10.6s)
  expect shown(tab, ".prospect")
    == "Buy this 20-tooth oak wheel and its shaft for 9 coins. It turns at ×3 the donkey's pace."
  click_in_place(tab)
  expect purse(tab) == "1" and places(tab, ".part").has(point(760, 390))
}

test "a brass wheel shares an oak wheel's shaft, and each sells for what it cost" {
  tab = open_game()
  tab.click("20 teeth")
  click_at(tab, 760.0, 390.0)
  tab.click("Brass")
  tab.click("8 teeth")
  point_at(tab, 765.0, 390.0)
  expect shown(tab, ".prospect")
    == "Buy this 8-tooth brass wheel for 18 coins. It turns at ×3 the donkey's pace."
  click_at(tab, 765.0, 390.0)
  expect purse(tab) == "3"

  tab.click("Sell")
  point_at(tab, 795.0, 390.0)
  expect shown(tab, ".prospect") == "Sell this 20-tooth oak wheel for 7 coins."
  click_at(tab, 795.0, 390.0)
  click_at(tab, 760.0, 390.0)
  expect purse(tab) == "30"
}

test "Sell takes the part that's pointed at, and not a larger one round it" {
  set_time_limit(120s)
  tab = resume(whole_town(), 0)
  tab.click("Sell")

  // This is the tire of the forge's flywheel, which overhangs the next wheel.
  point_at(tab, 873.0, 655.0)
  at_tire = shown(tab, ".prospect")

  // This wheel shows through the spokes of a large brass one.
  point_at(tab, 785.0, 258.0)
  expect (at_tire, shown(tab, ".prospect"))
    == ("Sell this flywheel for 600 coins.", "Sell this 12-tooth oak wheel for 5 coins.")
}

test "the great wheel can't be sold" {
  tab = open_game()
  tab.click("Sell")
  click_at(tab, 600.0, 390.0)
  expect purse(tab) == "30" and tab.count(css(".part")) == 1
}

test "with the wheel put down, a click only inspects" {
  tab = open_game()
  build_mill(tab)
  tab.click("20 teeth")
  click_at(tab, 370.0, 330.0)
  expect shown(tab, ".prospect")
    == "This is the 20-tooth oak wheel. It turns at ×3 the donkey's pace."
  expect tab.count(css(".part")) == 3
}

fn mill_with_flywheel() -> Plan { Plan { wheels: to_mill, flywheels: [to_mill[0].at] } }

fn flywheels(tab: BrowserTab) -> List<Point> { places(tab, ".part:has(.flywheel)") }

fn lifted_on(tab: BrowserTab) -> List<Point> { places(tab, ".lifted") }

fn lift(tab: BrowserTab, x: F64, y: F64) {
  tab.click("Move")
  click_at(tab, x, y)
}

test "a flywheel is moved for nothing, in one step of undo" {
  tab = resume(mill_with_flywheel(), 0)
  skip(tab, 20s)
  tab.click("Move")
  point_at(tab, 378.0, 340.0)
  expect shown(tab, ".prospect") == "Lift this flywheel. It turns at ×3 the donkey's pace."
  click_at(tab, 378.0, 340.0)
  expect shown(tab, ".prospect") == "It's lifted. Pick another shaft, or its own to put it down."
  point_at(tab, 440.0, 390.0)
  expect shown(tab, ".prospect") == "Move it here. It turns at ×3 the donkey's pace."
  expect shown(tab, ".ghost-part") == "×3"
  expect lifted_on(tab) == [point(378, 340)] and flywheels(tab) == [point(378, 340)]

  coins = purse(tab)
  click_at(tab, 440.0, 390.0)
  expect lifted_on(tab) == [] and flywheels(tab) == [point(440, 390)] and purse(tab) == coins
  wait(0.4s)
  expect shown(tab, ".pace") == "5.2 rpm" and shown(tab, ".rate strong") == "+60"

  tab.click("Undo")
  expect flywheels(tab) == [point(378, 340)] and lifted_on(tab) == [] and tab.is_disabled("Undo")
  tab.click("Redo")
  expect flywheels(tab) == [point(440, 390)] and tab.is_disabled("Redo")
}

test "a flywheel can be moved with the keyboard alone" {
  tab = resume(mill_with_flywheel(), 0)
  tab.focus("The village green")
  for (key, times) in [
    ("m", 1), ("left", 11), ("up", 2), ("enter", 1), ("right", 3), ("down", 2), ("enter", 1),
  ] {
    for _ in 0..times { tab.press(key) }
  }

  expect flywheels(tab) == [point(440, 390)] and purse(tab) == "0"
  tab.press("ctrl+z")
  expect flywheels(tab) == [point(378, 340)]
  tab.press("ctrl+shift+z")
  expect flywheels(tab) == [point(440, 390)]
}

test "on a phone, two taps move a flywheel" {
  set_time_limit(120s)
  tab = resume(mill_with_flywheel(), 0)
  tab.resize(390, 800)
  tab.tap("Move")
  for (x, y, lifted) in [(370.0, 335.0, 1), (445.0, 400.0, 0)] {
    tap_at(tab, x, y)
    expect lifted_on(tab).size == lifted
  }

  expect flywheels(tab) == [point(440, 390)]
}

test "a move to a faster shaft warns that it will slow him, and so does undoing one to a slower" {
  tab = resume(Plan { wheels: to_saw, flywheels: [to_saw[0].at] }, 0)
  skip(tab, 1m)
  lift(tab, 707.0, 271.0)
  point_at(tab, 850.0, 170.0)
  expect shown(tab, ".prospect")
    == "Move it here. It turns at ×10 the donkey's pace. Spinning it up will slow him."
  click_at(tab, 850.0, 170.0)
  expect shown(tab, ".pace") == "2.0 rpm"

  skip(tab, 2m)
  click_at(tab, 850.0, 170.0)
  point_at(tab, 707.0, 271.0)
  expect shown(tab, ".prospect") == "Move it here. It turns at ×3 the donkey's pace."
  click_at(tab, 707.0, 271.0)
  wait(0.4s)
  expect shown(tab, ".pace") == "5.2 rpm"
  tab.click("Undo")
  expect shown(tab, ".pace") == "2.0 rpm" and lifted_on(tab) == []
}

test "a refused move says why, and leaves the flywheel lifted and the spell running" {
  set_time_limit(120s)
  tab = resume(whole_town(), 0)
  skip(tab, 8m)
  lift(tab, 850.0, 170.0)
  for (x, y, why) in [
    (900.0, 655.0, "That shaft already has a flywheel."),
    (700.0, 60.0, "A flywheel goes on the shaft of one of your wheels."),
    (600.0, 390.0, "A flywheel goes on the shaft of one of your wheels."),
  ] {
    point_at(tab, x, y)
    expect shown(tab, ".prospect") == why
    click_at(tab, x, y)
    expect shown(tab, ".toast").contains(why) and lifted_on(tab) == [point(850, 170)]
  }

  click_at(tab, 850.0, 170.0)
  expect lifted_on(tab) == [] and flywheels(tab) == [point(850, 170), point(900, 655)]
  expect tab.is_disabled("Undo")
  skip(tab, 119.5s)
  expect shown(tab, ".rank") == "Village"
  wait(1s)
  expect shown(tab, ".rank") == "Market town"
}

type PuttingDown = own_shaft | escape | same_tool | other_tool | reload

test "however a flywheel is put down, the game is as if it hadn't been touched" {
  set_time_limit(120s)
  way = each(PuttingDown.own_shaft, :escape, :same_tool, :other_tool, :reload)
  tab = resume(whole_town(), 0)
  var untouched = stored_game(tab)
  skip(tab, 30s)
  lift(tab, 850.0, 170.0)
  click_at(tab, 900.0, 655.0)
  skip(tab, 20s)
  expect lifted_on(tab) == [point(850, 170)]
  match way {
    :own_shaft => click_at(tab, 850.0, 170.0)
    :escape => tab.press("escape")
    :same_tool => tab.press("m")
    :other_tool => tab.click("Sell")
    :reload => tab.reload()
  }

  expect lifted_on(tab) == [] and tab.is_disabled("Undo")
  if way != :own_shaft { tab.click("Move") }
  click_at(tab, 560.0, 665.0)
  skip(tab, 10s)
  played = stored_game(tab)
  expect played.time - untouched.time > 55s
  untouched.advance_to(played.time)
  expect played == untouched
}

test "a lifted flywheel that's undone leaves nothing lifted, even once it's redone" {
  tab = resume(Plan { wheels: to_mill }, 600)
  tab.click("Flywheel")
  click_at(tab, 378.0, 340.0)
  lift(tab, 378.0, 340.0)
  expect purse(tab) == "0" and lifted_on(tab) == [point(378, 340)]
  tab.click("Undo")
  expect purse(tab) == "600" and lifted_on(tab) == []

  is_redone = each(false, true)
  if is_redone { tab.click("Redo") }
  click_at(tab, 440.0, 390.0)
  expect lifted_on(tab) == [] and tab.count(css(".toast")) == 0
  expect flywheels(tab) == if is_redone { mill_with_flywheel().flywheels } else { List<Point>() }
  expect purse(tab) == if is_redone { "0" } else { "600" }
}

test "when two tabs lift one flywheel, the first to move it leaves the other empty-handed" {
  set_time_limit(120s)
  (first, second) = (resume(mill_with_flywheel(), 0), open_game())
  for tab in [first, second] { lift(tab, 378.0, 340.0) }
  if each(false, true) { second.hide() }
  click_at(first, 440.0, 390.0)
  expect flywheels(first) == [point(440, 390)]
  first.click("Undo")
  second.show()
  expect flywheels(second) == [point(378, 340)] and lifted_on(second) == []
  click_at(second, 440.0, 390.0)
  expect flywheels(first) == [point(378, 340)] and second.is_disabled("Undo")
}

test "a move to a still shaft says that nothing turns it" {
  set_time_limit(120s)
  tab = resume(whole_town().after(:add_wheel(oak(12, 700, 60))), 0)
  skip(tab, 2m)
  lift(tab, 900.0, 655.0)
  point_at(tab, 700.0, 60.0)
  expect shown(tab, ".prospect") == "Move it here. Nothing turns it yet."
  click_at(tab, 700.0, 60.0)
  expect shown(tab, ".pace") == "4.1 rpm" and shown(tab, ".spell") == "5:00 left"
  tab.reload()
  expect flywheels(tab) == [point(850, 170), point(700, 60)]
}

test "an unwise move in the grand town brings the flags down" {
  set_time_limit(120s)
  tab = resume(grand_town(), 0, rank: :borough)
  skip(tab, 2m)
  lift(tab, 900.0, 655.0)
  expect tab.count(css(".bunting")) == 1
  click_at(tab, 445.0, 179.0)
  expect shown(tab, ".pace") == "3.8 rpm" and tab.count(css(".bunting")) == 0
  expect becomes_true(10s, () => shown(tab, ".mood").starts_with("Resting"))
}

const saw_warning = "Move it here. It turns at ×25 the donkey's pace. Spinning it up will slow him."

fn fine_town_at_two_minutes() -> BrowserTab {
  tab = resume(fine_town(), 0, rank: :market_town)
  tab.resize(390, 800)
  skip(tab, 2m)
  tab
}

// Lifts the loom's flywheel, and taps the saw's shaft once.
fn warned_on_a_phone() -> BrowserTab {
  tab = fine_town_at_two_minutes()
  tab.tap("Move")
  tap_at(tab, 560.0, 665.0)
  tap_at(tab, 850.0, 170.0)
  expect shown(tab, ".prospect") == saw_warning and flywheels(tab) == [point(560, 665)]
  tab
}

test "a first tap on a faster shaft only warns, and a second makes the move" {
  set_time_limit(120s)
  tab = warned_on_a_phone()
  wait(10s)
  expect shown(tab, ".prospect") == saw_warning
    and places(tab, ".ghost-part > g") == [point(850, 170)]
  line = tab.bounding_box(css(".prospect"))
  expect line.y + line.height <= 800.0 and not tab.overflows_horizontally(css(".prospect"))
  expect flywheels(tab) == [point(560, 665)] and tab.is_disabled("Undo")

  tap_at(tab, 850.0, 170.0)
  expect flywheels(tab) == [point(850, 170)] and lifted_on(tab) == []
  tab.tap("Undo")
  expect flywheels(tab) == [point(560, 665)] and tab.is_disabled("Undo")
}

test "a mouse moves the flywheel to the saw with one click" {
  set_time_limit(120s)
  tab = fine_town_at_two_minutes()
  lift(tab, 560.0, 665.0)
  click_at(tab, 850.0, 170.0)
  expect flywheels(tab) == [point(850, 170)]
}

test "after the warning, one tap on a slower shaft moves it there, and he keeps his pace" {
  set_time_limit(120s)
  tab = warned_on_a_phone()
  var untouched = stored_game(tab)
  tap_at(tab, 378.0, 340.0)
  expect flywheels(tab) == [point(378, 340)]
  moved = stored_game(tab)
  untouched.advance_to(moved.time)
  expect moved.workshop == untouched.workshop
}

test "after the warning, a tap on its own shaft puts it down, and the saw needs two taps again" {
  set_time_limit(120s)
  tab = warned_on_a_phone()
  tap_at(tab, 560.0, 665.0)
  expect lifted_on(tab) == [] and tab.is_disabled("Undo")

  tap_at(tab, 560.0, 665.0)
  tap_at(tab, 850.0, 170.0)
  expect shown(tab, ".prospect") == saw_warning and flywheels(tab) == [point(560, 665)]

  // Those five taps took two seconds.
  skip(tab, 177.5s)
  expect shown(tab, ".rank") == "Market town"
  wait(1s)
  expect shown(tab, ".rank") == "Borough"
}

test "a tap off the green takes the warning away, and the saw needs two taps again" {
  set_time_limit(120s)
  tab = warned_on_a_phone()
  tab.tap("Brass")
  expect shown(tab, ".prospect") == "It's lifted. Pick another shaft, or its own to put it down."
  tap_at(tab, 850.0, 170.0)
  expect shown(tab, ".prospect") == saw_warning and flywheels(tab) == [point(560, 665)]
}

test "two quick taps on the faster shaft move the flywheel there, and don't zoom" {
  set_time_limit(120s)
  tab = fine_town_at_two_minutes()
  width = tab.bounding_box(css(".green")).width
  tab.tap("Move")
  tap_at(tab, 560.0, 665.0)
  for expected in [point(560, 665), point(850, 170)] {
    tab.finger_down(css(".green"), 850.0, 170.0)
    tab.finger_up()
    expect flywheels(tab) == [expected]
  }

  wait(1s)
  expect tab.bounding_box(css(".green")).width == width
}

type Press = tap | click | click_in_place | enter

test "however it's asked for, a move slows him only after its warning, and needs no other press" {
  set_time_limit(120s)
  var rng = random.new(each(1, 2, 3))
  speeds = [
    (point(378, 340), 3), (point(440, 390), 3), (point(769, 258), 5), (point(850, 170), 10),
    (point(700, 60), 0),
  ]
  plan = Plan {
    wheels: to_mill + to_saw + [oak(12, 700, 60)],
    flywheels: [to_mill[0].at, to_saw[1].at],
  }

  tab = resume(plan, 0)
  skip(tab, 1m)
  tab.click("Move")
  var slowings = 0, target = speeds[0]
  for _ in 0..30 {
    if lifted_on(tab).is_empty() {
      at = stored_game(tab).works.plan.flywheels[rng.below(2)]
      click_at(tab, F64(at.x), F64(at.y))
    }

    if rng.chance(0.6) { target = speeds[rng.below(speeds.size)] }
    (shaft, speed) = target
    (x, y) = (F64(shaft.x), F64(shaft.y))
    press = [Press.tap, :tap, :tap, :click, :click_in_place, :enter][rng.below(6)]
    if press == :click { point_at(tab, x, y) }

    var untouched = stored_game(tab)
    (held, was_free) = (lifted_on(tab), not flywheels(tab).has(shaft))
    is_warning = shown(tab, ".prospect").ends_with("Spinning it up will slow him.")
    warned_of = if is_warning { places(tab, ".ghost-part > g") } else { List<Point>() }
    match press {
      :tap => tap_at(tab, x, y)
      :click | :click_in_place => click_in_place(tab)
      :enter => tab.press_in("The village green", "enter")
    }

    played = stored_game(tab)
    untouched.advance_to(played.time)
    if played.workshop.drive.pace < untouched.workshop.drive.pace {
      moved_to =
        played.works.plan.flywheels.filter(at => not untouched.works.plan.flywheels.has(at))
      expect warned_of == moved_to
      slowings += 1
    }

    from = speeds.first_where(it => held.has(it.0)) else continue
    if was_free and press is :tap | :click {
      expect flywheels(tab).has(shaft) == (speed <= from.1 or warned_of.has(shaft))
    }
  }

  expect slowings > 0
}

test "between pixels, a click buys the wheel that's offered, or is refused for the jam that's shown" {
  set_time_limit(120s)
  tab = resume(Plan { wheels: to_mill + [oak(20, 760, 390)] }, 100)
  tab.click("20 teeth")
  (x, y, offer, coins) = each(
    (739.42, 477.53, "Buy this 20-tooth oak wheel and its shaft for 9 coins.", "91"),
    (739.9, 477.53, "That would jam", "100"),
    (740.3, 477.6, "That would jam", "100"),
  )

  point_at(tab, x, y)
  expect shown(tab, ".prospect").starts_with(offer)
  click_in_place(tab)
  expect purse(tab) == coins and shown(tab, ".toast").contains("That would jam") == (coins == "100")
}

test "after a sale, a click on the same spot offers the next before it sells it" {
  set_time_limit(120s)
  tab = resume(mill_with_flywheel(), 0)
  tab.click("Sell")
  click_at(tab, 378.0, 340.0)
  expect shown(tab, ".prospect") == "Pick one of your wheels or flywheels to sell."
  click_in_place(tab)
  expect purse(tab) == "600"
    and shown(tab, ".prospect") == "Sell this 20-tooth oak wheel for 12 coins."
  click_in_place(tab)
  expect purse(tab) == "612"
}

test "a click goes to the outline, even if the arrow keys have moved that from the mouse" {
  set_time_limit(120s)
  tab = open_game()
  tab.click("20 teeth")
  point_at(tab, 700.0, 700.0)
  tab.press_in("The village green", "left")
  click_in_place(tab)
  expect places(tab, ".part") == [point(600, 390), point(680, 700)]
}

// What a click is to do to the works, going only by the words of the line and the outline's place.
fn promised_by(line: Str, outline: Point, held: Point?, plan: Plan) -> Change? {
  teeth = line.cut('-').0.cut_last(' ').1?.to_int()
  wheel = Wheel {
    at: outline,
    teeth: teeth else 1,
    material: if line.contains("brass") { :brass } else { :oak },
  }

  if line.starts_with("Buy this") { return :add_wheel(wheel) }
  if line.starts_with("Buy a flywheel") { return :add_flywheel(outline) }
  if line.starts_with("Sell this flywheel") { return :remove_flywheel(outline) }
  if line.starts_with("Sell this") { return :remove_wheel(wheel) }
  if line.starts_with("Move it here") { :move_flywheel(try held, outline) } else { none }
}

test "with any tool and anywhere, a click does just what the line said, where the outline was" {
  set_time_limit(120s)
  (seed, label) = each((1, "20 teeth"), (2, "Flywheel"), (3, "Move"), (4, "Sell"))
  var rng = random.new(seed), changes = 0
  tab = resume(Plan { wheels: to_mill + to_saw, flywheels: [to_mill[0].at, to_saw[1].at] }, 1_300)
  tab.click(label)
  for _ in 0..30 {
    plan = stored_game(tab).works.plan
    near = rng.choice(plan.shafts()) else great_wheel.at
    reach = if label == "20 teeth" { 90.0 } else { 35.0 }
    (x, y) = (F64(near.x), F64(near.y))
    match rng.below(6) {
      0 if changes > 0 => {}
      1 if changes > 0 => tab.press_in("The village green", "down")
      else => point_at(tab, x + reach * rng.normal() / 2.0, y + reach * rng.normal() / 2.0)
    }

    (line, is_refused) = (shown(tab, ".prospect"), tab.count(css(".prospect.refused")) == 1)
    outline = places(tab, ".ghost-part > [transform]").first()
    held = lifted_on(tab).first()
    click_in_place(tab)

    change = promised_by(line, outline else great_wheel.at, held, plan)
    expect stored_game(tab).works.plan == if change is some(it) { plan.after(it) } else { plan }
    if change is not none { changes += 1 }
    if is_refused { expect shown(tab, ".toast").contains(line) }
    if held is none {
      expect lifted_on(tab).first()
        == if line.starts_with("Lift this flywheel") { outline } else { none }
    }
  }

  expect changes > 0
}
