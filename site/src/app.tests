import test_tabs { css, open_tab, wait }

with test_tabs

test "the donkey sets off by himself, with 30 coins in the purse" {
  tab = open_tab("/")
  expect tab.texts(css(".purse strong")) == ["30"]
  start = tab.attribute(css(".donkey"), "transform")
  wait(1s)
  expect tab.attribute(css(".donkey"), "transform") != start
}
