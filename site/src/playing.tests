// What several page tests do to the page, and read off it.
import json
import test_tabs { BrowserTab, css, open_tab, wait }
import ./rules/game { Game, Saved }
import ./rules/plan { Plan }
import ./rules/rank { Rank }
import ./rules/samples { save_of }
import ./rules/wheel { Point }

pub const save_key = "one-donkey-power"

// With few frames, a long wait is quick. The game keeps the same time at any rate.
pub fn open_game() -> BrowserTab {
  tab = open_tab("/")
  tab.resize(1440, 900)
  tab.set_frame_rate(5)
  tab
}

// Opens the game on whatever this saved text holds.
pub fn load(text: Str) -> BrowserTab {
  tab = open_game()
  tab.store(:local, save_key, text)
  tab.reload()
  tab
}

// Opens a game that's already been built, with the donkey about to set off.
pub fn resume(plan: Plan, coins: Int, rank: Rank = :village) -> BrowserTab {
  tab = open_game()
  save_elsewhere(tab, save_of(plan, coins, rank: rank))
  tab
}

// Saves a game as another tab would.
pub fn save_elsewhere(tab: BrowserTab, saved: Saved, is_heard: Bool = true) {
  tab.store(:local, save_key, json.encode(saved), is_heard: is_heard)
}

pub fn stored_game(tab: BrowserTab) -> Game {
  json.decode<Saved>(tab.stored(:local, save_key) else "").restore() else panic("it has to load")
}

pub type Absence = closed | hidden | reloaded_while_hidden | reloaded_on_return

// Leaves the game for this long, and gives the tab that it's in on coming back.
pub fn come_back(tab: BrowserTab, after: Duration, absence: Absence) -> ignorable BrowserTab {
  if absence == :closed { tab.close() } else { tab.hide() }
  wait(after)
  if absence == :closed { return open_game() }
  if absence == :reloaded_while_hidden { tab.reload() }
  tab.show()
  if absence == :reloaded_on_return { tab.reload() }
  tab
}

// Lets time pass without the frames, which are slow to draw, and then draws a few.
pub fn skip(tab: BrowserTab, time: Duration) {
  come_back(tab, time - 0.4s, :hidden)
  wait(0.4s)
}

pub fn point_at(tab: BrowserTab, x: F64, y: F64) { tab.point_at(css(".green"), x, y) }

pub fn click_at(tab: BrowserTab, x: F64, y: F64) {
  point_at(tab, x, y)
  click_in_place(tab)
}

pub fn click_in_place(tab: BrowserTab) {
  tab.pointer_down()
  tab.pointer_up()
}

pub fn tap_at(tab: BrowserTab, x: F64, y: F64) {
  tab.finger_down(css(".green"), x, y)
  tab.finger_up()
  wait(0.4s)
}

pub fn build_mill(tab: BrowserTab) {
  tab.click("20 teeth")
  click_at(tab, 378.0, 340.0)
  click_at(tab, 440.0, 390.0)
}

pub fn lift(tab: BrowserTab, x: F64, y: F64) {
  tab.click("Move")
  click_at(tab, x, y)
}

pub fn shown(tab: BrowserTab, selector: Str) -> Text { tab.texts(css(selector)).join(" | ") }

pub fn purse(tab: BrowserTab) -> Text { shown(tab, ".purse strong") }

// The whole numbers among the words that these elements show.
pub fn numbers(tab: BrowserTab, selector: Str) -> List<Int> {
  shown(tab, selector).replace(",", "").words().list().filter_map(word => word.to_int())
}

// Where something is drawn on the green, and how far it's turned.
pub data Pose { at: Point, degrees: F64? }

// An element's pose is in its transform, as in "translate(378 340) rotate(93.00)".
pub fn poses(tab: BrowserTab, selector: Str) -> List<Pose> {
  List.filled_by(tab.count(css(selector)), index => {
    transform = tab.attribute(css(":nth-child({index + 1} of {selector})"), "transform") else ""
    words = transform.replace("(", " ").replace(")", " ").words().list()
    figures = words.filter_map(word => word.to_float())
    Pose { at: Point.near(figures[0], figures[1]), degrees: figures.get(2) }
  })
}

pub fn places(tab: BrowserTab, selector: Str) -> List<Point> {
  poses(tab, selector).map(pose => pose.at)
}

pub fn flywheels(tab: BrowserTab) -> List<Point> { places(tab, ".part:has(.flywheel)") }

pub fn lifted_on(tab: BrowserTab) -> List<Point> { places(tab, ".lifted") }
