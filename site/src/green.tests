import test_tabs { css, wait }
import ./playing { click_at, open_game, point_at, purse, resume, shown, skip }
import ./rules/rank { Rank }
import ./rules/samples { grand_town, whole_town }

with test_tabs

test "on a phone, two taps connect the millstone" {
  tab = open_game()
  tab.resize(390, 800)
  tab.tap("20 teeth")
  for (x, y) in [(385.0, 345.0), (445.0, 400.0)] {
    tab.finger_down(css(".green"), x, y)
    tab.finger_up()
    wait(0.4s)
  }

  expect shown(tab, ".mill h3") == "Millstone ×3"
}

test "the whole town fits a phone" {
  (plan, rank) = each((whole_town(), Rank.village), (grand_town(), Rank.city))
  tab = resume(plan, 1_000_000, rank: rank)
  tab.resize(360, 740)
  tab.click(each("Machines", "Rebuild", "Ledger"))
  expect not tab.overflows_horizontally(css("html"))
    and not tab.overflows_horizontally(css(".books"))
}

test "zoomed in, a drag buys nothing, and a click lands where it's aimed" {
  tab = open_game()
  tab.click("20 teeth")
  tab.click("Zoom in")
  wait(1s)
  point_at(tab, 500.0, 520.0)
  tab.pointer_down()
  point_at(tab, 600.0, 520.0)
  tab.pointer_up()
  expect purse(tab) == "30"
  wait(1s)
  click_at(tab, 378.0, 340.0)
  expect purse(tab) == "18"
}

test "a double click with a wheel in hand doesn't zoom" {
  tab = open_game()
  width = tab.bounding_box(css(".green")).width
  tab.click("20 teeth")
  point_at(tab, 378.0, 340.0)
  tab.double_click(css(".green"))
  wait(1s)
  expect purse(tab) == "18" and tab.bounding_box(css(".green")).width == width
}

test "on a laptop, the green takes most of the window and the tray is in sight" {
  (width, height) = each((1366, 700), (1440, 900))
  tab = open_game()
  tab.resize(width, height)
  tray = tab.bounding_box(css(".tray"))
  expect tray.y + tray.height <= F64(height)
  expect tab.bounding_box(css(".green")).height > F64(height) * 0.7
}

test "at 1280×800 the page fills the window, and all seven machines are in sight" {
  tab = resume(whole_town().after(:couple(:clock, :clutch(true))), 0)
  tab.resize(1280, 800)
  skip(tab, 301s)
  expect tab.count(css(".shortfalls")) == 1
  for panel in [".yard", ".standing"] {
    box = tab.bounding_box(css(panel))
    expect 780.0 < box.y + box.height <= 800.0
  }

  for book in ["Machines", "Rebuild"] {
    tab.click(book)
    (last, books) = (tab.bounding_box(css(".machines .carousel")), tab.bounding_box(css(".books")))
    expect last.y + last.height <= books.y + books.height
  }
}

test "the bunting is clear of the zoom buttons" {
  tab = resume(whole_town(), 0)
  tab.resize(each(360, 1280), 800)
  bunting = tab.bounding_box(css(".bunting"))
  expect bunting.y + bunting.height < tab.bounding_box(css(".zoomable-buttons")).y
}

test "on a phone the signs are large enough to read, and inside the green" {
  tab = resume(grand_town(), 0, rank: :borough)
  tab.resize(390, 800)
  green = tab.bounding_box(css(".green"))
  expect shown(tab, ".large-sign text").starts_with("Millstone | 80 rpm | Oil press | 12 rpm")
  for place in 1..=7 {
    sign = ":nth-child({place} of .house) .large-sign"
    board = tab.bounding_box(css("{sign} rect"))
    expect tab.bounding_box(css("{sign} text:last-child")).height >= 11.0
    expect board.y + board.height <= green.y + green.height + 1.0
  }
}

test "a tree gives way to a wheel, and is back when the wheel goes" {
  tab = open_game()
  trees = tab.count(css(".tree"))
  tab.click("20 teeth")
  click_at(tab, 790.0, 720.0)
  expect purse(tab) == "21" and tab.count(css(".tree")) == trees - 1
  tab.click("Undo")
  expect tab.count(css(".tree")) == trees
}

test "the zoom buttons cover none of the green, the town hall included, and no part of the tray" {
  tab = resume(grand_town(), 0, rank: :borough)
  for (width, height) in [(360, 740), (800, 900), (1280, 800), (1366, 700)] {
    tab.resize(width, height)
    (buttons, green) = (tab.bounding_box(css(".zoomable-buttons")), tab.bounding_box(css(".green")))
    (hall, line) = (tab.bounding_box(css(".town_hall")), tab.bounding_box(css(".prospect")))
    expect hall.y + hall.height < green.y + green.height <= buttons.y
    expect buttons.y + buttons.height <= line.y + line.height
  }
}

test "on a phone, each sign is below its machine" {
  tab = resume(whole_town(), 0)
  tab.resize(390, 800)
  expect shown(tab, ":nth-child(4 of .house) .large-sign") == "Loom · 24 rpm"
  for place in 1..=7 {
    // A machine stands on the middle of its shadow.
    house = ":nth-child({place} of .house)"
    shadow = tab.bounding_box(css("{house} > ellipse:first-child"))
    board = tab.bounding_box(css("{house} .large-sign rect"))
    expect board.y >= shadow.y + shadow.height / 2.0 - 1.0
  }
}

test "at 1280×800 the tray is one row" {
  tab = open_game()
  tab.resize(1280, 800)
  expect ["8 teeth", "Move", "Sell"].all(
    slot => tab.bounding_box(slot).y == tab.bounding_box(css(".materials")).y
  )
}
