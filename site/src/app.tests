import test_tabs { BrowserTab, css, open_tab, wait }
import ./playing { click_at, open_game, places, poses, purse, resume, shown }
import ./rules/plan { Plan }
import ./rules/samples { fine_town, oak, to_mill, whole_town }

with test_tabs

test "the donkey sets off by himself, with 30 coins in the purse" {
  tab = open_tab("/")
  expect tab.texts(css(".purse strong")) == ["30"]
  start = tab.attribute(css(".donkey"), "transform")
  wait(1s)
  expect tab.attribute(css(".donkey"), "transform") != start
}

// Where a ring is drawn on the green.
fn center_of(tab: BrowserTab, ring: Str) -> (F64, F64) {
  [x, y] = ["cx", "cy"].filter_map(name => tab.attribute(css(ring), name)?.to_float()) else {
    panic("a ring has a center")
  }

  (x, y)
}

test "README.md's first two wheels take a new game from 30 coins to 60 a minute" {
  tab = open_game()
  expect purse(tab) == "30" and shown(tab, ".rate") == "+0 a minute"
  tab.click("20 teeth")
  [shaft] = places(tab, "g:has(> .beacon)") else panic("one shaft has a ring round it")
  click_at(tab, F64(shaft.x), F64(shaft.y))
  expect purse(tab) == "18" and tab.count(css(".bridge")) == 2

  (x, y) = center_of(tab, ":nth-child({each(1, 2)} of .bridge)")
  click_at(tab, x, y)
  expect purse(tab) == "9" and shown(tab, ".mill h3") == "Millstone ×3"
  expect shown(tab, ".rate") == "+60 a minute"
}

test "each machine's sign gives its best speed" {
  expect open_tab("/").texts(css(".sign-words")) == [
    "Millstone · 15 rpm", "Oil press · 7 rpm", "Saw · 50 rpm", "Loom · 24 rpm", "Clock · 1 rpm",
    "Forge · 35 rpm", "Carousel · 3 rpm",
  ]
}

// The angle that each wheel is drawn at, in the order that they were built.
fn angles(tab: BrowserTab) -> List<F64> {
  poses(tab, ".part").map(pose => pose.degrees else panic("every wheel has an angle"))
}

test "the wheels are drawn turning at their ratios" {
  tab = resume(Plan { wheels: to_mill + [oak(8, 700, 700)] }, 0)
  tab.set_frame_rate(10)
  wait(5s)
  before = angles(tab)
  wait(1s)
  after = angles(tab)
  turned = List.filled_by(
    4,
    index => ((after[index] - before[index] + 180.0).floor_mod(360.0) - 180.0).round(),
  )

  // He walks at 5.18 rpm, which is 31 degrees a second.
  expect turned == [31.0, 93.0, -93.0, 0.0]
}

test "the whole town stands up to clicking at random" {
  set_time_limit(120s)  // The random steps wait, with the whole town being drawn.
  resume(whole_town(), 500).run_random_steps(60)
}

test "so does a Borough with coins to rebuild its machines" {
  set_time_limit(120s)  // The random steps wait, with the fine town being drawn.
  tab = resume(fine_town(), 10_000_000, rank: :borough)
  tab.click("Rebuild")
  tab.run_random_steps(40)
}
