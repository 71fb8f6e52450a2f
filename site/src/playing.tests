// Steps that several page tests take.
import json
import test_tabs { BrowserTab, css, open_tab }
import ./rules/game { Saved }
import ./rules/plan { Plan }
import ./rules/workshop { Workshop, coin }

pub const save_key = "one-donkey-power"

// With few frames, a long wait is quick. The game keeps the same time at any rate.
pub fn open_game() -> BrowserTab {
  tab = open_tab("/")
  tab.resize(1440, 900)
  tab.set_frame_rate(5)
  tab
}

pub fn save_text(plan: Plan, coins: Int) -> Text {
  json.encode(Saved { plan, workshop: Workshop(), purse: coins * coin, time: Clock.now() })
}

// Opens a game that's already been built, with the donkey about to set off.
pub fn resume(plan: Plan, coins: Int) -> BrowserTab {
  tab = open_game()
  tab.store(:local, save_key, save_text(plan, coins))
  tab
}

pub fn point_at(tab: BrowserTab, x: F64, y: F64) { tab.point_at(css(".green"), x, y) }

pub fn click_at(tab: BrowserTab, x: F64, y: F64) {
  point_at(tab, x, y)
  tab.pointer_down()
  tab.pointer_up()
}

pub fn build_mill(tab: BrowserTab) {
  tab.click("20 teeth")
  click_at(tab, 378.0, 340.0)
  click_at(tab, 440.0, 390.0)
}

pub fn shown(tab: BrowserTab, selector: Str) -> Text { tab.texts(css(selector)).join(" | ") }

pub fn purse(tab: BrowserTab) -> Text { shown(tab, ".purse strong") }
