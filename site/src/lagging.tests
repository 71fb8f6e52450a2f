// What happens to a change that comes before the page has caught up with the clock.
import test_tabs { BrowserTab, css, wait }
import ./playing { resume, save_elsewhere, shown, stored_game }
import ./rules/plan { Plan }
import ./rules/samples { save_of, whole_town }

with test_tabs

fn town() -> Plan { whole_town().after(:couple(:clock, :clutch(true))) }

// The town has a frame on each whole second, and it's nine tenths of the way to the next.
fn open_between_frames() -> BrowserTab {
  tab = resume(town(), 0)
  tab.set_frame_rate(1)
  wait(0.9s)
  tab
}

// Each of a test's steps ends with a frame, so a plain click never finds the page behind. This one
// waits five seconds for a refusal's notice to go, and lands then, between two frames.
fn click_late(tab: BrowserTab, label: Str) {
  start = Clock.now()
  tab.click("Fit a cam to the clock")
  tab.click(css("html:not(:has(.toast)) [aria-label='{label}']"))
  expect Clock.now() - start == 5s
}

test "a change that's made before the page has caught up starts the spell from then" {
  label = each("Sell clutch of the clock", "Undo", "Redo")
  tab = open_between_frames()
  tab.click("Millstone, beat 2")
  if label == "Redo" { tab.click("Undo") }

  before = stored_game(tab).works.plan
  click_late(tab, label)
  changed = stored_game(tab)
  expect changed.works.plan != before and changed.time == Clock.now()

  // The time since the last frame would bring this down to 4:59.
  wait(0.5s)
  expect shown(tab, ".spell") == "5:00 left"
  wait(1s)
  expect shown(tab, ".spell") == "4:59 left"
}

test "a click does nothing if the page learns only then that another tab has changed the works" {
  tab = open_between_frames()

  // The page looks at its storage when the next save is due, five seconds after this change.
  tab.click("Millstone, beat 2")
  theirs = town().after(:couple(:saw, :fixed))
  save_elsewhere(tab, save_of(theirs, 1_000), is_heard: false)
  click_late(tab, "Sell clutch of the clock")
  expect stored_game(tab).works.plan == theirs and tab.is_disabled("Undo")
}
