// A move to a faster shaft slows him, so the page warns of it first, even by touch.
import random
import test_tabs { BrowserTab, css, wait }
import ./playing {
  click_at, click_in_place, flywheels, lift, lifted_on, places, point_at, resume, shown, skip,
  stored_game, tap_at,
}
import ./rules/plan { Plan }
import ./rules/samples { fine_town, oak, point, to_mill, to_saw }
import ./rules/wheel { Point }

with test_tabs

test "a move to a faster shaft warns that it will slow him, and so does undoing one to a slower" {
  tab = resume(Plan { wheels: to_saw, flywheels: [to_saw[0].at] }, 0)
  skip(tab, 1m)
  lift(tab, 707.0, 271.0)
  point_at(tab, 850.0, 170.0)
  expect shown(tab, ".prospect")
    == "Move it here. It turns at ×10 the donkey's pace. Spinning it up will slow him."
  click_at(tab, 850.0, 170.0)
  expect shown(tab, ".pace") == "2.0 rpm"

  skip(tab, 2m)
  click_at(tab, 850.0, 170.0)
  point_at(tab, 707.0, 271.0)
  expect shown(tab, ".prospect") == "Move it here. It turns at ×3 the donkey's pace."
  click_at(tab, 707.0, 271.0)
  wait(0.4s)
  expect shown(tab, ".pace") == "5.2 rpm"
  tab.click("Undo")
  expect shown(tab, ".pace") == "2.0 rpm" and lifted_on(tab) == []
}

const saw_warning = "Move it here. It turns at ×25 the donkey's pace. Spinning it up will slow him."

fn fine_town_at_two_minutes() -> BrowserTab {
  tab = resume(fine_town(), 0, rank: :market_town)
  tab.resize(390, 800)
  skip(tab, 2m)
  tab
}

// Lifts the loom's flywheel, and taps the saw's shaft once.
fn warned_on_a_phone() -> BrowserTab {
  tab = fine_town_at_two_minutes()
  tab.tap("Move")
  tap_at(tab, 560.0, 665.0)
  tap_at(tab, 850.0, 170.0)
  expect shown(tab, ".prospect") == saw_warning and flywheels(tab) == [point(560, 665)]
  tab
}

test "a first tap on a faster shaft only warns, and a second makes the move" {
  set_time_limit(120s)  // The fine town is drawn for ten seconds.
  tab = warned_on_a_phone()
  wait(10s)
  expect shown(tab, ".prospect") == saw_warning
    and places(tab, ".ghost-part > g") == [point(850, 170)]
  line = tab.bounding_box(css(".prospect"))
  expect line.y + line.height <= 800.0 and not tab.overflows_horizontally(css(".prospect"))
  expect flywheels(tab) == [point(560, 665)] and tab.is_disabled("Undo")

  tap_at(tab, 850.0, 170.0)
  expect flywheels(tab) == [point(850, 170)] and lifted_on(tab) == []
  tab.tap("Undo")
  expect flywheels(tab) == [point(560, 665)] and tab.is_disabled("Undo")
}

test "a mouse moves the flywheel to the saw with one click" {
  tab = fine_town_at_two_minutes()
  lift(tab, 560.0, 665.0)
  click_at(tab, 850.0, 170.0)
  expect flywheels(tab) == [point(850, 170)]
}

test "after the warning, one tap on a slower shaft moves it there, and he keeps his pace" {
  tab = warned_on_a_phone()
  var untouched = stored_game(tab)
  tap_at(tab, 378.0, 340.0)
  expect flywheels(tab) == [point(378, 340)]
  moved = stored_game(tab)
  untouched.advance_to(moved.time)
  expect moved.workshop == untouched.workshop
}

test "after the warning, a tap on its own shaft puts it down, and the saw needs two taps again" {
  tab = warned_on_a_phone()
  tap_at(tab, 560.0, 665.0)
  expect lifted_on(tab) == [] and tab.is_disabled("Undo")

  tap_at(tab, 560.0, 665.0)
  tap_at(tab, 850.0, 170.0)
  expect shown(tab, ".prospect") == saw_warning and flywheels(tab) == [point(560, 665)]

  // Those five taps took two seconds.
  skip(tab, 177.5s)
  expect shown(tab, ".rank") == "Market town"
  wait(1s)
  expect shown(tab, ".rank") == "Borough"
}

test "a tap off the green takes the warning away, and the saw needs two taps again" {
  tab = warned_on_a_phone()
  tab.tap("Brass")
  expect shown(tab, ".prospect") == "It's lifted. Pick another shaft, or its own to put it down."
  tap_at(tab, 850.0, 170.0)
  expect shown(tab, ".prospect") == saw_warning and flywheels(tab) == [point(560, 665)]
}

test "two quick taps on the faster shaft move the flywheel there, and don't zoom" {
  tab = fine_town_at_two_minutes()
  width = tab.bounding_box(css(".green")).width
  tab.tap("Move")
  tap_at(tab, 560.0, 665.0)
  for expected in [point(560, 665), point(850, 170)] {
    tab.finger_down(css(".green"), 850.0, 170.0)
    tab.finger_up()
    expect flywheels(tab) == [expected]
  }

  wait(1s)
  expect tab.bounding_box(css(".green")).width == width
}

type Press = tap | click | click_in_place | enter

test "however it's asked for, a move slows him only after its warning, and needs no other press" {
  set_time_limit(120s)  // Each of the 30 presses is checked against the saved game.
  var rng = random.new(each(1, 2, 3))
  speeds = [
    (point(378, 340), 3), (point(440, 390), 3), (point(769, 258), 5), (point(850, 170), 10),
    (point(700, 60), 0),
  ]
  plan = Plan {
    wheels: to_mill + to_saw + [oak(12, 700, 60)],
    flywheels: [to_mill[0].at, to_saw[1].at],
  }

  tab = resume(plan, 0)
  skip(tab, 1m)
  tab.click("Move")
  var slowings = 0, target = speeds[0]
  for _ in 0..30 {
    if lifted_on(tab).is_empty() {
      at = stored_game(tab).works.plan.flywheels[rng.below(2)]
      click_at(tab, F64(at.x), F64(at.y))
    }

    if rng.chance(0.6) { target = speeds[rng.below(speeds.size)] }
    (shaft, speed) = target
    (x, y) = (F64(shaft.x), F64(shaft.y))
    press = [Press.tap, :tap, :tap, :click, :click_in_place, :enter][rng.below(6)]
    if press == :click { point_at(tab, x, y) }

    var untouched = stored_game(tab)
    (held, was_free) = (lifted_on(tab), not flywheels(tab).has(shaft))
    is_warning = shown(tab, ".prospect").ends_with("Spinning it up will slow him.")
    warned_of = if is_warning { places(tab, ".ghost-part > g") } else { List<Point>() }
    match press {
      :tap => tap_at(tab, x, y)
      :click | :click_in_place => click_in_place(tab)
      :enter => tab.press_in("The village green", "enter")
    }

    played = stored_game(tab)
    untouched.advance_to(played.time)
    if played.workshop.drive.pace < untouched.workshop.drive.pace {
      moved_to =
        played.works.plan.flywheels.filter(at => not untouched.works.plan.flywheels.has(at))
      expect warned_of == moved_to
      slowings += 1
    }

    from = speeds.first_where(it => held.has(it.0)) else continue
    if was_free and press is :tap | :click {
      expect flywheels(tab).has(shaft) == (speed <= from.1 or warned_of.has(shaft))
    }
  }

  expect slowings > 0
}
