import test_tabs { wait }
import ./playing { point_at, resume }
import ./rules/plan { Plan }
import ./rules/samples { to_mill }

test "the sound is off until it's asked for, and plays without a fault" with test_tabs {
  tab = resume(Plan { wheels: to_mill }, 0)

  // Pointing moves the test to a real browser, which has audio.
  point_at(tab, 600.0, 390.0)
  expect tab.attribute("Sound", "aria-pressed") == "false"
  tab.click("Sound")
  wait(2s)
  expect tab.attribute("Sound", "aria-pressed") == "true"
}
