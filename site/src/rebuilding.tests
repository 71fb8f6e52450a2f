import test_tabs { BrowserTab, css, wait }
import ./playing { numbers, purse, resume, shown, skip }
import ./rules/plan { Plan }
import ./rules/rank { Rank }
import ./rules/samples { grand_town, oak, to_fine_mill, to_mill, whole_town }
import ./rules/village { Machine }

with test_tabs

const rebuild_fine = "Rebuild the millstone fine"

fn open_offers(plan: Plan, coins: Int, rank: Rank) -> BrowserTab {
  tab = resume(plan, coins, rank: rank)
  tab.click("Rebuild")
  tab
}

test "with no charter, the millstone can't be rebuilt, and the page says why" {
  tab = open_offers(Plan {}, 100_000, :village)
  expect shown(tab, ".mill .locked") == "Fine needs the first charter"
  expect tab.count(css(".offer")) == 7 and tab.count(css(".offer button")) == 0
}

test "the price, the new figures and the ratio are shown before buying" {
  tab = open_offers(Plan {}, 100_000, :market_town)
  expect shown(tab, ".mill .price") == "12,000"
  expect shown(tab, ".mill > small")
    == "Fine: 240 a minute at 35 rpm, or about ×7. | 20% of his pull, 3 beats a lap."
  expect shown(tab, ".press .figures") == "Fine: 600 a minute at 2 rpm, or about ×0.4."

  tab.click(rebuild_fine)
  expect purse(tab) == "88,000" and shown(tab, ".mill h3") == "Fine millstone"
  expect shown(tab, ".mill .locked") == "Grand needs the second charter"
  expect shown(tab, ".mill > small")
    == "Grand: 960 a minute at 80 rpm, or about ×16. | 60% of his pull, 1 beat a lap."
}

test "a grade that's too dear is refused" {
  tab = open_offers(Plan {}, 11_999, :market_town)
  tab.click(rebuild_fine)
  expect purse(tab) == "11,999" and shown(tab, ".toast").contains("You're 1 coin short.")
}

test "grades are bought and sold one at a time, at cost" {
  tab = open_offers(Plan {}.after(:regrade(:mill, :fine)), 9_000_000, :borough)
  expect shown(tab, ".mill .price, .carousel .price") == "96,000 | 1,000,000"
  tab.click("Rebuild the carousel fine")
  expect shown(tab, ".carousel .price") == "8,000,000"
  tab.click("Rebuild the carousel grand")
  expect purse(tab) == "0" and shown(tab, ".carousel button") == "Sell back for 8,000,000"

  tab.click("Sell the carousel back to fine")
  expect purse(tab) == "8,000,000"
  tab.click("Sell the carousel back to plain")
  expect purse(tab) == "9,000,000" and shown(tab, ".carousel h3") == "Carousel"
}

test "a fine millstone is too slow on its old wheels, and earns well on new ones" {
  (wheels, heading, dial, income) = each(
    (to_mill, "Fine millstone ×3", "17.4 rpm, too slow", 48),
    (to_fine_mill, "Fine millstone ×15/2", "41.5 rpm, a bit fast", 197),
  )

  tab = open_offers(Plan { wheels }, 12_000, :market_town)
  tab.click(rebuild_fine)
  tab.click("Machines")
  wait(5s)
  expect shown(tab, ".mill h3") == heading and shown(tab, ".speed") == dial
  expect shown(tab, ".mill .income") == "{income} of 240 a minute"
  expect shown(tab, ".rate") == "+{income} a minute" and tab.is_visible("Millstone · 35 rpm")
}

test "rebuilding empties just that machine's order book, and so does undoing it" {
  plan = whole_town().after(:couple(:mill, :clutch(false))).after(:couple(:press, :clutch(false)))
  tab = resume(plan, 12_000, rank: :market_town)
  (full, emptied) = ("Order book 100% full", "Order book 0% full")
  skip(tab, 30s)
  expect tab.texts(css(".backlog")) == [full, full]
  for step in ["Rebuild", rebuild_fine, "Machines"] { tab.click(step) }
  expect tab.texts(css(".backlog")) == [emptied, full]

  skip(tab, 30s)
  expect tab.texts(css(".backlog")) == [full, full]
  before = numbers(tab, ".purse")[0]
  tab.click("Undo")
  expect tab.texts(css(".backlog")) == [emptied, full] and shown(tab, ".mill h3") == "Millstone ×3"
  expect purse(tab) == (before + 12_000).with_commas()
}

test "signs, cams, idle machines and the ledger go by the present grade" {
  tab = resume(grand_town().after(:remove_wheel(oak(8, 378, 340))), 0, rank: :borough)
  expect tab.texts(css(".sign-words")) == [
    "Millstone · 80 rpm", "Oil press · 12 rpm", "Saw · 20 rpm", "Loom · 9 rpm", "Clock · 10 rpm",
    "Forge · 70 rpm", "Carousel · 1 rpm",
  ]

  expect shown(tab, ".mill .wants") == "Best at 80 rpm, or about ×16. Takes 60% of his pull."
  expect shown(tab, ".mill .income") == "up to 960 a minute"
  expect shown(tab, ".saw .needs") == "Needs 3 beats a lap"

  // The press turns at ×8/3, which is 10/9 of the ratio at which it takes 25%.
  expect shown(tab, ".press h3") == "Grand oil press ×8/3"
  tab.click("Ledger")
  expect shown(tab, "tbody tr > *").starts_with("Grand oil press | 28% |")
}

test "each machine is drawn with more to it at each grade" {
  tab = open_offers(Plan {}, 18_000_000, :borough)
  for index, machine in Machine.all {
    shapes = css(":nth-child({index + 1} of .house) path")
    for grade in ["fine", "grand"] {
      before = tab.count(shapes)
      tab.click("Rebuild the {machine.noun()} {grade}")
      expect tab.count(shapes) > before
    }
  }
}
