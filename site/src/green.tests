import test_tabs { css, wait }
import ./playing { click_at, open_game, point_at, purse, resume, shown }
import ./rules/samples { whole_town }

with test_tabs

test "on a phone, two taps connect the millstone" {
  set_time_limit(120s)
  tab = open_game()
  tab.resize(390, 800)
  tab.tap("20 teeth")
  for (x, y) in [(385.0, 345.0), (445.0, 400.0)] {
    tab.finger_down(css(".green"), x, y)
    tab.finger_up()
    wait(0.4s)
  }

  expect shown(tab, ".mill h3") == "Millstone ×3"
}

test "the whole town fits a phone" {
  set_time_limit(120s)
  tab = resume(whole_town(), 1_000_000)
  tab.resize(360, 740)
  tab.click(each("Machines", "Ledger"))
  expect not tab.overflows_horizontally(css("html"))
    and not tab.overflows_horizontally(css(".books"))
}

test "zoomed in, a drag buys nothing, and a click lands where it's aimed" {
  tab = open_game()
  tab.click("20 teeth")
  tab.click("Zoom in")
  wait(1s)
  point_at(tab, 500.0, 520.0)
  tab.pointer_down()
  point_at(tab, 600.0, 520.0)
  tab.pointer_up()
  expect purse(tab) == "30"
  wait(1s)
  click_at(tab, 378.0, 340.0)
  expect purse(tab) == "18"
}

test "a double click with a wheel in hand doesn't zoom" {
  tab = open_game()
  width = tab.bounding_box(css(".green")).width
  tab.click("20 teeth")
  point_at(tab, 378.0, 340.0)
  tab.double_click(css(".green"))
  wait(1s)
  expect purse(tab) == "18" and tab.bounding_box(css(".green")).width == width
}

test "on a laptop, the green takes most of the window and the tray is in sight" {
  (width, height) = each((1366, 700), (1440, 900))
  tab = open_game()
  tab.resize(width, height)
  tray = tab.bounding_box(css(".tray"))
  expect tray.y + tray.height <= F64(height)
  expect tab.bounding_box(css(".green")).height > F64(height) * 0.7
}
