// Buying and selling on the green.
import test_tabs { css, wait }
import ./playing { build_mill, click_at, click_in_place, open_game, point_at, purse, resume, shown }
import ./rules/plan { Plan }
import ./rules/samples { brass, oak, to_saw, whole_town }

with test_tabs

test "two wheels set the millstone earning" {
  tab = open_game()
  tab.click("20 teeth")
  point_at(tab, 385.0, 345.0)
  expect shown(tab, ".prospect")
    == "Buy this 20-tooth oak wheel and its shaft for 12 coins. Nothing turns it yet."
  click_at(tab, 385.0, 345.0)
  expect purse(tab) == "18" and tab.count(css(".part.still")) == 1
  expect tab.count(css(".bridge")) == 2

  click_at(tab, 445.0, 400.0)
  expect purse(tab) == "9" and tab.count(css(".part.still")) == 0
  expect shown(tab, ".ratio") == "×3 | ×3"
  wait(10.6s)
  expect purse(tab) == "19"
}

test "a wheel that would jam is shown as such, and refused" {
  tab = open_game()
  tab.click("20 teeth")
  click_at(tab, 760.0, 390.0)
  point_at(tab, 740.0, 460.0)
  expect tab.is_visible("Jam!")
  click_at(tab, 740.0, 460.0)
  expect shown(tab, ".toast").contains("That would jam")
  expect purse(tab) == "21" and tab.count(css(".part")) == 2
}

test "a wheel is refused over the edge of the green, and on a machine's house" {
  tab = open_game()
  tab.click("20 teeth")
  for (x, y, why) in [
    (20.0, 390.0, "That's over the edge of the green."),
    (225.0, 285.0, "The millstone is in the way."),
  ] {
    point_at(tab, x, y)
    expect shown(tab, ".prospect") == why
    click_in_place(tab)
    expect purse(tab) == "30"
  }
}

test "a wheel that would turn at ×45 is refused, and one at ×30 is offered" {
  tab = resume(Plan { wheels: [oak(40, 800, 390), oak(8, 800, 486), brass(48, 800, 486)] }, 100)
  tab.click("Brass")
  tab.click("8 teeth")
  click_at(tab, 800.0, 598.0)
  expect shown(tab, ".prospect") == "A shaft would fly apart at more than ×40."
    and purse(tab) == "100"

  tab.click("12 teeth")
  point_at(tab, 800.0, 606.0)
  expect shown(tab, ".prospect")
    == "Buy this 12-tooth brass wheel and its shaft for 24 coins. It turns at ×30 the donkey's pace."
}

test "a part that's too dear says how many coins are missing" {
  tab = open_game()
  tab.click("40 teeth")
  click_at(tab, 850.0, 420.0)
  expect shown(tab, ".prospect") == "You're 22 coins short." and purse(tab) == "30"
}

test "a part that takes the very last coin is on offer" {
  tab = resume(Plan {}, 52)
  tab.click("40 teeth")
  point_at(tab, 850.0, 420.0)
  expect shown(tab, ".prospect")
    .starts_with("Buy this 40-tooth oak wheel and its shaft for 52 coins.")
}

test "a brass wheel shares an oak wheel's shaft, and each sells for what it cost" {
  tab = open_game()
  tab.click("20 teeth")
  click_at(tab, 760.0, 390.0)
  tab.click("Brass")
  tab.click("8 teeth")
  point_at(tab, 765.0, 390.0)
  expect shown(tab, ".prospect")
    == "Buy this 8-tooth brass wheel for 18 coins. It turns at ×3 the donkey's pace."
  click_at(tab, 765.0, 390.0)
  expect purse(tab) == "3"

  tab.click("Sell")
  point_at(tab, 795.0, 390.0)
  expect shown(tab, ".prospect") == "Sell this 20-tooth oak wheel for 7 coins."
  click_at(tab, 795.0, 390.0)
  click_at(tab, 760.0, 390.0)
  expect purse(tab) == "30"
}

test "a flywheel goes on a shaft, and is sold before the wheel under it" {
  tab = resume(Plan { wheels: to_saw[..1] }, 600)
  tab.click("Flywheel")
  click_at(tab, 700.0, 600.0)
  expect shown(tab, ".prospect") == "A flywheel goes on the shaft of one of your wheels."
  click_at(tab, 720.0, 260.0)
  expect purse(tab) == "0" and tab.count(css(".part .flywheel")) == 1
  tab.click("Sell")
  click_at(tab, 720.0, 260.0)
  expect purse(tab) == "600" and tab.count(css(".part")) == 2
}

test "Sell takes the part that's pointed at, and not a larger one round it" {
  tab = resume(whole_town(), 0)
  tab.click("Sell")

  // This is the tire of the forge's flywheel, which overhangs the next wheel.
  point_at(tab, 873.0, 655.0)
  at_tire = shown(tab, ".prospect")

  // This wheel shows through the spokes of a large brass one.
  point_at(tab, 785.0, 258.0)
  expect (at_tire, shown(tab, ".prospect"))
    == ("Sell this flywheel for 600 coins.", "Sell this 12-tooth oak wheel for 5 coins.")
}

test "the great wheel can't be sold" {
  tab = open_game()
  tab.click("Sell")
  click_at(tab, 600.0, 390.0)
  expect purse(tab) == "30" and tab.count(css(".part")) == 1
}

test "with the wheel put down, a click only inspects" {
  tab = open_game()
  build_mill(tab)
  tab.click("20 teeth")
  click_at(tab, 370.0, 330.0)
  expect shown(tab, ".prospect")
    == "This is the 20-tooth oak wheel. It turns at ×3 the donkey's pace."
  expect tab.count(css(".part")) == 3
}
