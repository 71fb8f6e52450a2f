import test_tabs { wait }
import ./playing { numbers, open_game, resume, shown }
import ./rules/plan { Plan }
import ./rules/samples { to_mill, to_press }

with test_tabs

test "the ledger accounts for a minute's energy and coins, once he's up to pace" {
  tab = resume(Plan { wheels: to_mill + to_press }, 0)
  tab.click("Ledger")
  wait(5s)
  before = numbers(tab, ".energy dd, td:last-child")
  wait(1m)
  after = numbers(tab, ".energy dd, td:last-child")
  gained = List.filled_by(7, index => after[index] - before[index])

  // His full pull at 4 rpm is 250 W. At 4.19 rpm, 88.2% of it is 231 W, and 2.25% is 5.9 W.
  expect gained[..5].map(joules => (F64(joules) / 60.0).to_fixed(0))
    == ["231", "6", "0", "0", "237"]
  expect 0 <= after[4] - after[..4].sum() < 4
  expect gained[5..] == [48, 138]
  expect shown(tab, "tbody tr > :not(:last-child)")
    == "Millstone | 40% | 48 | Oil press | 49% | 138"
}

test "the ledger puts an idle cam's drag down to friction" {
  tab = resume(Plan { wheels: to_mill }.after(:couple(:mill, samples.cam([]))), 0)
  tab.click("Ledger")
  wait(5s)
  before = numbers(tab, ".energy dd")
  wait(10s)
  after = numbers(tab, ".energy dd")

  // At 5.96 rpm, 1.8% of his full pull is 6.7 W. The wheels alone would take 4.5.
  expect after[0] == 0 and after[1] - before[1] == 67
}

test "an empty ledger says so" {
  tab = open_game()
  tab.click("Ledger")
  expect tab.is_visible("No machine has earned anything yet.")
}
