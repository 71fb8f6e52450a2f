// Steps that several page tests take.
import json
import test_tabs { BrowserTab, css, open_tab, wait }
import ./rules/game { Saved }
import ./rules/judges { Judges }
import ./rules/plan { Plan }
import ./rules/rank { Rank }
import ./rules/workshop { Workshop, coin }

pub const save_key = "one-donkey-power"

// With few frames, a long wait is quick. The game keeps the same time at any rate.
pub fn open_game() -> BrowserTab {
  tab = open_tab("/")
  tab.resize(1440, 900)
  tab.set_frame_rate(5)
  tab
}

pub fn save_text(plan: Plan, coins: Int, rank: Rank = :village) -> Text {
  json.encode(Saved {
    plan,
    workshop: Workshop(),
    judges: Judges(rank: rank),
    purse: coins * coin,
    time: Clock.now(),
  })
}

// Opens a game that's already been built, with the donkey about to set off.
pub fn resume(plan: Plan, coins: Int, rank: Rank = :village) -> BrowserTab {
  tab = open_game()
  tab.store(:local, save_key, save_text(plan, coins, rank: rank))
  tab
}

// Lets time pass without the frames, which are slow to draw, and then draws a few.
pub fn skip(tab: BrowserTab, time: Duration) {
  tab.hide()
  wait(time - 0.4s)
  tab.show()
  wait(0.4s)
}

pub fn point_at(tab: BrowserTab, x: F64, y: F64) { tab.point_at(css(".green"), x, y) }

pub fn click_at(tab: BrowserTab, x: F64, y: F64) {
  point_at(tab, x, y)
  click_in_place(tab)
}

pub fn click_in_place(tab: BrowserTab) {
  tab.pointer_down()
  tab.pointer_up()
}

pub fn tap_at(tab: BrowserTab, x: F64, y: F64) {
  tab.finger_down(css(".green"), x, y)
  tab.finger_up()
  wait(0.4s)
}

pub fn build_mill(tab: BrowserTab) {
  tab.click("20 teeth")
  click_at(tab, 378.0, 340.0)
  click_at(tab, 440.0, 390.0)
}

pub fn shown(tab: BrowserTab, selector: Str) -> Text { tab.texts(css(selector)).join(" | ") }

pub fn purse(tab: BrowserTab) -> Text { shown(tab, ".purse strong") }
