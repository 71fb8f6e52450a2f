import test_tabs { css, wait }
import ./playing { purse, resume, shown }
import ./rules/plan { Plan }
import ./rules/samples { cam, to_mill, to_press }

with test_tabs

test "a clutch takes a machine off him, and its orders pile up" {
  tab = resume(Plan { wheels: to_mill }, 100)
  tab.click("Fit a clutch to the millstone")
  tab.click("Millstone clutch")
  expect tab.count(css(".house .villager")) == 1
  wait(30s)
  expect tab.count(css(".house .villager")) == 3
  expect purse(tab) == "60" and shown(tab, ".mood") == "Strolling"
  expect shown(tab, ".backlog") == "Order book 100% full" and shown(tab, ".rate") == "+0 a minute"

  tab.click("Sell clutch of the millstone")
  expect purse(tab) == "100" and shown(tab, ".rate") == "+60 a minute"
}

test "a clutch isn't fitted without the coins" {
  tab = resume(Plan { wheels: to_mill }, 39)
  tab.click("Fit a clutch to the millstone")
  expect purse(tab) == "39" and shown(tab, ".toast").contains("You're 1 coin short.")
}

test "a cam works its machine on just the beats that are chosen" {
  tab = resume(Plan { wheels: to_mill + to_press }, 120)
  tab.click("Fit a clutch to the oil press")
  tab.click("Fit a cam to the oil press")
  expect purse(tab) == "0" and shown(tab, ".needs") == "Needs 1 beat a lap"
  for beat in [1, 3, 4, 5, 6] { tab.click("Oil press, beat {beat}") }
  expect shown(tab, ".lobe[aria-pressed=true]") == "2"
  expect shown(tab, ".beat-load") == "43% | 92% | 43% | 43% | 43% | 43%"

  for (pause, beat, load, working) in [(1s, "1", 43, 1), (2.5s, "2", 92, 2), (2s, "3", 43, 1)] {
    wait(pause)
    expect shown(tab, ".lobe.now") == beat and shown(tab, ".strain").starts_with("Load {load}%")
    expect tab.count(css(".takings")) == working
  }

  expect tab.attribute(css(".lit-beat"), "transform") == "rotate(120)"
}

test "a cam on a clutch that's out has no lobes, and selling it leaves the clutch in" {
  tab = resume(Plan { wheels: to_mill }, 120)
  for step in ["Fit a clutch to the millstone", "Millstone clutch", "Fit a cam to the millstone"] {
    tab.click(step)
  }

  wait(1s)
  expect tab.count(css(".lobe")) == 6 and tab.count(css(".lobe[aria-pressed=true]")) == 0
  expect shown(tab, ".verdict") == "switched out" and shown(tab, ".rate") == "+0 a minute"

  tab.click("Sell cam of the millstone")
  expect purse(tab) == "80" and tab.is_checked("Millstone clutch")
  expect shown(tab, ".rate") == "+60 a minute"
}

test "the millstone is drawn turning only while its clutch is in" {
  is_in = each(true, false)
  tab = resume(Plan { wheels: to_mill }.after(:couple(:mill, :clutch(is_in))), 0)
  furrows = css(".house:not(.idle) > path[transform]")
  start = tab.attribute(furrows, "transform")
  wait(2s)
  expect (tab.attribute(furrows, "transform") != start) == is_in
}

test "a cam on a disconnected machine can still be sold" {
  tab = resume(Plan {}.after(:couple(:saw, cam([1]))), 0)
  tab.click("Sell cam of the saw")
  tab.click("Sell clutch of the saw")
  expect purse(tab) == "120"
}
