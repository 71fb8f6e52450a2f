import test_tabs { css, open_tab, wait }

with test_tabs

test "the donkey sets off by himself, with 30 coins in the purse" {
  tab = open_tab("/")
  expect tab.texts(css(".purse strong")) == ["30"]
  start = tab.attribute(css(".donkey"), "transform")
  wait(1s)
  expect tab.attribute(css(".donkey"), "transform") != start
}

test "each machine's sign gives its best speed" {
  expect open_tab("/").texts(css(".sign-words")) == [
    "Millstone · 15 rpm", "Oil press · 7 rpm", "Saw · 50 rpm", "Loom · 24 rpm", "Clock · 1 rpm",
    "Forge · 35 rpm", "Carousel · 3 rpm",
  ]
}
