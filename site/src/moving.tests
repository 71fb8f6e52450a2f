// Lifting a flywheel, moving it and putting it down.
import test_tabs { becomes_true, css, wait }
import ./playing {
  click_at, flywheels, lift, lifted_on, open_game, point_at, purse, resume, shown, skip,
  stored_game, tap_at,
}
import ./rules/plan { Plan }
import ./rules/samples { grand_town, mill_with_flywheel, oak, point, to_mill, whole_town }
import ./rules/wheel { Point }

with test_tabs

test "a flywheel is moved for nothing, in one step of undo" {
  tab = resume(mill_with_flywheel(), 0)
  skip(tab, 20s)
  tab.click("Move")
  point_at(tab, 378.0, 340.0)
  expect shown(tab, ".prospect") == "Lift this flywheel. It turns at ×3 the donkey's pace."
  click_at(tab, 378.0, 340.0)
  expect shown(tab, ".prospect") == "It's lifted. Pick another shaft, or its own to put it down."
  point_at(tab, 440.0, 390.0)
  expect shown(tab, ".prospect") == "Move it here. It turns at ×3 the donkey's pace."
  expect shown(tab, ".ghost-part") == "×3"
  expect lifted_on(tab) == [point(378, 340)] and flywheels(tab) == [point(378, 340)]

  coins = purse(tab)
  click_at(tab, 440.0, 390.0)
  expect lifted_on(tab) == [] and flywheels(tab) == [point(440, 390)] and purse(tab) == coins
  wait(0.4s)
  expect shown(tab, ".pace") == "5.2 rpm" and shown(tab, ".rate strong") == "+60"

  tab.click("Undo")
  expect flywheels(tab) == [point(378, 340)] and lifted_on(tab) == [] and tab.is_disabled("Undo")
  tab.click("Redo")
  expect flywheels(tab) == [point(440, 390)] and tab.is_disabled("Redo")
}

test "a flywheel can be moved with the keyboard alone" {
  tab = resume(mill_with_flywheel(), 0)
  tab.focus("The village green")
  for (key, times) in [
    ("m", 1), ("left", 11), ("up", 2), ("enter", 1), ("right", 3), ("down", 2), ("enter", 1),
  ] {
    for _ in 0..times { tab.press(key) }
  }

  expect flywheels(tab) == [point(440, 390)] and purse(tab) == "0"
  tab.press("ctrl+z")
  expect flywheels(tab) == [point(378, 340)]
  tab.press("ctrl+shift+z")
  expect flywheels(tab) == [point(440, 390)]
}

test "on a phone, two taps move a flywheel" {
  tab = resume(mill_with_flywheel(), 0)
  tab.resize(390, 800)
  tab.tap("Move")
  for (x, y, lifted) in [(370.0, 335.0, 1), (445.0, 400.0, 0)] {
    tap_at(tab, x, y)
    expect lifted_on(tab).size == lifted
  }

  expect flywheels(tab) == [point(440, 390)]
}

test "a move to a still shaft says that nothing turns it" {
  tab = resume(whole_town().after(:add_wheel(oak(12, 700, 60))), 0)
  skip(tab, 2m)
  lift(tab, 900.0, 655.0)
  point_at(tab, 700.0, 60.0)
  expect shown(tab, ".prospect") == "Move it here. Nothing turns it yet."
  click_at(tab, 700.0, 60.0)
  expect shown(tab, ".pace") == "4.1 rpm" and shown(tab, ".spell") == "5:00 left"
  tab.reload()
  expect flywheels(tab) == [point(850, 170), point(700, 60)]
}

test "an unwise move in the grand town brings the flags down" {
  set_time_limit(120s)  // The grand town is drawn until he rests.
  tab = resume(grand_town(), 0, rank: :borough)
  skip(tab, 2m)
  lift(tab, 900.0, 655.0)
  expect tab.count(css(".bunting")) == 1
  click_at(tab, 445.0, 179.0)
  expect shown(tab, ".pace") == "3.8 rpm" and tab.count(css(".bunting")) == 0
  expect becomes_true(10s, () => shown(tab, ".mood").starts_with("Resting"))
}

test "a refused move says why, and leaves the flywheel lifted and the spell running" {
  tab = resume(whole_town(), 0)
  skip(tab, 8m)
  lift(tab, 850.0, 170.0)
  for (x, y, why) in [
    (900.0, 655.0, "That shaft already has a flywheel."),
    (700.0, 60.0, "A flywheel goes on the shaft of one of your wheels."),
    (600.0, 390.0, "A flywheel goes on the shaft of one of your wheels."),
  ] {
    point_at(tab, x, y)
    expect shown(tab, ".prospect") == why
    click_at(tab, x, y)
    expect shown(tab, ".toast").contains(why) and lifted_on(tab) == [point(850, 170)]
  }

  click_at(tab, 850.0, 170.0)
  expect lifted_on(tab) == [] and flywheels(tab) == [point(850, 170), point(900, 655)]
  expect tab.is_disabled("Undo")
  skip(tab, 119.5s)
  expect shown(tab, ".rank") == "Village"
  wait(1s)
  expect shown(tab, ".rank") == "Market town"
}

type PuttingDown = own_shaft | escape | same_tool | other_tool | reload

test "however a flywheel is put down, the game is as if it hadn't been touched" {
  way = each(PuttingDown.own_shaft, :escape, :same_tool, :other_tool, :reload)
  tab = resume(whole_town(), 0)
  var untouched = stored_game(tab)
  skip(tab, 30s)
  lift(tab, 850.0, 170.0)
  click_at(tab, 900.0, 655.0)
  skip(tab, 20s)
  expect lifted_on(tab) == [point(850, 170)]
  match way {
    :own_shaft => click_at(tab, 850.0, 170.0)
    :escape => tab.press("escape")
    :same_tool => tab.press("m")
    :other_tool => tab.click("Sell")
    :reload => tab.reload()
  }

  expect lifted_on(tab) == [] and tab.is_disabled("Undo")
  if way != :own_shaft { tab.click("Move") }
  click_at(tab, 560.0, 665.0)
  skip(tab, 10s)
  played = stored_game(tab)
  expect played.time - untouched.time > 55s
  untouched.advance_to(played.time)
  expect played == untouched
}

test "a lifted flywheel that's undone leaves nothing lifted, even once it's redone" {
  tab = resume(Plan { wheels: to_mill }, 600)
  tab.click("Flywheel")
  click_at(tab, 378.0, 340.0)
  lift(tab, 378.0, 340.0)
  expect purse(tab) == "0" and lifted_on(tab) == [point(378, 340)]
  tab.click("Undo")
  expect purse(tab) == "600" and lifted_on(tab) == []

  is_redone = each(false, true)
  if is_redone { tab.click("Redo") }
  click_at(tab, 440.0, 390.0)
  expect lifted_on(tab) == [] and tab.count(css(".toast")) == 0
  expect flywheels(tab) == if is_redone { mill_with_flywheel().flywheels } else { List<Point>() }
  expect purse(tab) == if is_redone { "0" } else { "600" }
}

test "when two tabs lift one flywheel, the first to move it leaves the other empty-handed" {
  (first, second) = (resume(mill_with_flywheel(), 0), open_game())
  for tab in [first, second] { lift(tab, 378.0, 340.0) }
  if each(false, true) { second.hide() }
  click_at(first, 440.0, 390.0)
  expect flywheels(first) == [point(440, 390)]
  first.click("Undo")
  second.show()
  expect flywheels(second) == [point(378, 340)] and lifted_on(second) == []
  click_at(second, 440.0, 390.0)
  expect flywheels(first) == [point(378, 340)] and second.is_disabled("Undo")
}
