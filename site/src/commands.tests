import test_tabs { css }
import ./playing { build_mill, click_at, open_game, places, purse, resume, save_elsewhere, shown }
import ./rules/plan { Plan }
import ./rules/samples { cam, point, save_of }

with test_tabs

test "the millstone can be connected with the keyboard alone" {
  tab = open_game()
  tab.focus("The village green")
  tab.press("4")
  for (key, times) in [
    ("left", 11), ("up", 2), ("enter", 2), ("right", 3), ("down", 2), ("enter", 1),
  ] {
    for _ in 0..times { tab.press(key) }
  }

  expect shown(tab, ".mill h3") == "Millstone ×3" and purse(tab) == "9"
}

test "Shift aims finely, and Space uses what's in hand" {
  tab = open_game()
  tab.focus("The village green")
  for (key, times) in [("4", 1), ("down", 15), ("shift+right", 2), ("space", 1)] {
    for _ in 0..times { tab.press(key) }
  }

  expect places(tab, ".part") == [point(600, 390), point(608, 690)]
  expect tab.count(css(".part.still .oak")) == 1 and purse(tab) == "21"
}

test "keys choose the material and the tool, and Escape puts it down" {
  tab = open_game()
  tab.press("b")
  tab.press("8")
  expect shown(tab, ".tray [aria-pressed=true] .price") == "58"
  tab.press("escape")
  expect shown(tab, ".tray [aria-pressed=true]") == "Brass"
}

test "Undo gives the coins back, and Redo spends them again" {
  tab = open_game()
  build_mill(tab)
  tab.click("Undo")
  tab.press("ctrl+z")
  expect purse(tab) == "30" and tab.is_disabled("Undo")
  tab.click("Redo")
  expect purse(tab) == "18" and tab.count(css(".part")) == 2
}

test "Undo doesn't reach back past a fresh start, or another tab's work" {
  tab = resume(Plan {}.after(:couple(:saw, cam([1]))), 0)
  tab.click("Sell cam of the saw")
  expect tab.is_enabled("Undo")
  if each(true, false) {
    tab.click("Start over")
    tab.click("Clear the green")
  } else {
    save_elsewhere(tab, save_of(Plan {}, 120))
  }

  expect tab.is_disabled("Undo")
}

test "a Redo that can't be afforded after another tab starts over isn't used up" {
  tab = resume(Plan {}, 500)
  tab.click("40 teeth")
  click_at(tab, 850.0, 420.0)
  tab.click("Undo")
  other = open_game()
  other.click("Start over")
  other.click("Clear the green")

  tab.click("Redo")
  expect shown(tab, ".toast").contains("You're 22 coins short.")
  expect tab.is_enabled("Redo") and tab.is_disabled("Undo")
}

test "a refused step leaves the history alone, and can be taken once there are the coins" {
  (command, opposite) = each(("Undo", "Redo"), ("Redo", "Undo"))
  clutched = Plan {}.after(:couple(:saw, :clutch(true)))
  tab = resume(clutched, 80)
  tab.click("Fit a cam to the saw")
  tab.click(if command == "Undo" { "Sell cam of the saw" } else { "Undo" })

  save_elsewhere(tab, save_of(clutched, 79))
  tab.click(command)
  expect purse(tab) == "79" and tab.is_disabled(opposite)

  save_elsewhere(tab, save_of(clutched, 80))
  tab.click(command)
  expect purse(tab) == "0" and tab.is_visible("Sell cam of the saw")
}
