import test_tabs { css, wait }
import ./playing { click_at, open_game, resume, shown }
import ./rules/plan { Plan }
import ./rules/samples { to_mill, to_press, whole_town }

with test_tabs

test "doing as he says gets the first two machines going" {
  set_time_limit(120s)
  tab = open_game()
  expect shown(tab, ".millwright").contains("Pick the 20-tooth oak wheel")
  tab.click("20 teeth")
  click_at(tab, 378.0, 340.0)
  expect shown(tab, ".millwright strong") == "Now bridge the gap to the millstone."
  click_at(tab, 455.0, 320.0)
  expect shown(tab, ".millwright strong") == "Next, the oil press."

  wait(1m)
  tab.click("40 teeth")
  click_at(tab, 850.0, 420.0)
  click_at(tab, 745.0, 530.0)
  expect shown(tab, ".millwright strong") == "Next, the saw."
  expect shown(tab, ".press h3") == "Oil press ×3/2"
}

test "his recipe for the saw gives ×10, and then calls for cams" {
  set_time_limit(120s)
  tab = resume(Plan { wheels: to_mill + to_press }, 400)
  tab.click("12 teeth")
  click_at(tab, 690.0, 275.0)
  tab.click("Brass")
  tab.click("40 teeth")
  click_at(tab, 690.0, 275.0)
  expect shown(tab, ".prospect") == "That's in the donkey's way. Build further out."

  tab.click("Oak")
  tab.click("12 teeth")
  click_at(tab, 720.0, 238.0)
  tab.click("Brass")
  tab.click("40 teeth")
  click_at(tab, 720.0, 238.0)
  tab.click("20 teeth")
  click_at(tab, 850.0, 170.0)
  expect shown(tab, ".millwright").contains("Now bridge the gap to the saw. For ×10, stack")
  click_at(tab, 840.0, 250.0)
  expect shown(tab, ".saw h3") == "Saw ×10"
  expect shown(tab, ".millwright strong") == "That's more than he can pull at once."
}

test "the flags are out only while the whole town runs well" {
  tab = resume(whole_town(), 0)
  expect tab.is_visible("A whole town on one axle!") and tab.count(css(".bunting")) == 1
  tab.click("Forge, beat 1")
  expect tab.is_visible("There's a queue at the forge.") and tab.count(css(".bunting")) == 0
}
