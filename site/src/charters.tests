import json
import random
import test_tabs { BrowserTab, css, wait }
import ./playing {
  Absence, click_in_place, come_back, load, open_game, purse, resume, save_elsewhere, save_key,
  shown, skip,
}
import ./rules/plan { Plan }
import ./rules/samples { cam, fine_town, grand_town, save_of, whole_town }

with test_tabs

fn rank_of(tab: BrowserTab) -> Text { shown(tab, ".rank") }

fn news(tab: BrowserTab) -> Text { shown(tab, ".proclamation h2") }

test "a new game is a Village, whose judges wait for the machines" {
  tab = open_game()
  expect rank_of(tab) == "Village" and tab.count(css(".spell")) == 0
  expect shown(tab, ".duty") == "The judges are waiting for seven machines geared to him."
}

test "the whole town falls short at 5:00, and wins at 10:00 despite a reload and a refusal" {
  tab = resume(whole_town(), 0)
  skip(tab, 299.5s)
  expect shown(tab, ".duty") == "The judges are watching, for the first charter."
  expect shown(tab, ".spell") == "0:01 left" and shown(tab, ".shortfalls") == ""
  wait(1s)
  expect shown(tab, ".shortfalls") == "Short of 75% last spell: millstone 73%."
  expect shown(tab, ".spell") == "5:00 left" and tab.count(css(".bunting")) == 1

  skip(tab, 2m)
  tab.reload()
  skip(tab, 1m)
  tab.focus("The village green")
  for key in ["4", "up", "enter"] { tab.press(key) }
  expect shown(tab, ".toast").contains("That's in the donkey's way.")
  skip(tab, 119s)
  expect rank_of(tab) == "Village" and news(tab) == ""
  wait(1s)
  expect rank_of(tab) == "Market town" and news(tab) == "Now we're a Market town!"
  expect shown(tab, ".shortfalls") == "" and tab.count(css(".standing .won")) == 1

  // It was saved at once, so it isn't won and announced a second time.
  tab.click("Hurrah!")
  tab.reload()
  wait(1s)
  expect rank_of(tab) == "Market town" and news(tab) == ""
}

test "a lobe that's switched off and back at 9:00 puts the charter off until 14:00" {
  tab = resume(whole_town(), 0)
  skip(tab, 9m)
  tab.click("Millstone, beat 2")
  tab.click(each("Millstone, beat 2", "Undo"))
  expect shown(tab, ".spell") == "5:00 left"
  skip(tab, 299.5s)
  expect rank_of(tab) == "Village"
  wait(1s)
  expect rank_of(tab) == "Market town"
}

test "a charter that's won while the page is closed is announced on return" {
  tab = come_back(resume(whole_town(), 0), 1h, :closed)
  wait(11s)
  expect news(tab) == "Now we're a Market town!"
  expect shown(tab, ".proclamation p")
    == "You've won the first charter. Your machines may now be rebuilt fine."
  tab.click("Hurrah!")
  expect rank_of(tab) == "Market town" and news(tab) == ""
  expect shown(tab, ".duty") == "The judges are waiting for seven fine machines."

  tab.click("Start over")
  tab.click("Clear the green")
  expect rank_of(tab) == "Village" and news(tab) == ""
}

test "each machine that fell short is named, and no other" {
  one_beat = whole_town().after(:couple(:saw, cam([3])))
  (plan, names) =
    each((one_beat, "saw 43%"), (one_beat.after(:couple(:press, cam([]))), "oil press 0%, saw 43%"))

  tab = resume(plan, 0)
  skip(tab, 600.5s)
  expect shown(tab, ".shortfalls") == "Short of 75% last spell: {names}."
}

test "when he keeps resting, the page says that's why no spell ends" {
  tab = resume(whole_town().after(:couple(:forge, cam([1, 3, 4]))), 0)
  for _ in 0..4 {
    skip(tab, 157s)
    expect shown(tab, ".duty").starts_with("His rests restart the spell.")
    expect shown(tab, ".shortfalls") == "" and rank_of(tab) == "Village"
  }
}

test "the fine town becomes a Borough, and the grand town a City" {
  (plan, rank, title, landmark, duty) = each(
    (
      fine_town(),
      Rank.market_town,
      "Borough",
      ".town_hall",
      "are waiting for seven grand machines.",
    ),
    (grand_town(), Rank.borough, "City", ".cathedral", "have gone home, and he works on."),
  )

  tab = resume(plan, 0, rank: rank)
  skip(tab, 299.5s)
  expect news(tab) == "" and tab.count(css(".green {landmark}")) == 0
  wait(1s)
  expect tab.count(css(".green {landmark}")) == 1
  expect news(tab) == "Now we're a {title}!"
  tab.click("Hurrah!")
  expect rank_of(tab) == title and shown(tab, ".duty") == "The judges {duty}"
}

test "the fine town's save is set aside if it has no charter" {
  text = json.encode(save_of(fine_town(), 500))
  tab = load(text)
  wait(5.6s)
  expect purse(tab) == "30" and tab.stored(:local, "{save_key}.unread") == text
  expect shown(tab, ".toast").contains("couldn't be loaded")
}

test "two tabs share one spell and one charter, and announce it again after a fresh start" {
  set_time_limit(120s)  // Two tabs work through 16 minutes of the whole town.
  (first, second) = (resume(whole_town(), 0), open_game())
  second.hide()
  skip(first, 1m)
  first.click("Millstone, beat 2")
  second.show()
  second.click("Millstone, beat 2")
  second.hide()
  skip(first, 299.5s)
  expect rank_of(first) == "Village"
  wait(1s)
  second.show()
  expect news(second) == "Now we're a Market town!"
  first.click("Hurrah!")

  first.click("Start over")
  first.click("Clear the green")
  expect rank_of(second) == "Village"
  first.close()
  save_elsewhere(second, save_of(whole_town(), 0))
  skip(second, 600.5s)
  expect news(second) == "Now we're a Market town!"
}

test "a City is celebrated with fireworks and a crown, and a Borough isn't" {
  tab = resume(grand_town(), 0, rank: :borough)
  expect tab.count(css(".fireworks, .crown")) == 0
  skip(tab, 301s)
  expect tab.count(css(".proclamation :is(.fireworks, .crown)")) == 2
  tab.click("Hurrah!")
  expect tab.count(css(".green :is(.fireworks, .crown)")) == 2
  tab.click("Sell")
  expect tab.count(css(".fireworks")) == 0
}

const first_news = "Now we're a Market town!"

test "the announcement comes back until it's closed, by its button or by Escape" {
  set_time_limit(120s)  // The page works through an hour of the whole town.
  var tab = come_back(resume(whole_town(), 0), 601s, each(Absence.hidden, :closed))
  wait(0.3s)
  expect news(tab) == first_news
  tab.reload()
  expect news(tab) == first_news
  tab = come_back(tab, 24h, :closed)
  wait(0.3s)
  expect news(tab) == first_news

  if each(false, true) { tab.press("escape") } else { tab.click("Hurrah!") }
  expect news(tab) == "" and tab.is_disabled("Undo")
  tab.reload()
  wait(1s)
  expect rank_of(tab) == "Market town" and news(tab) == ""
}

test "a stray click beside the announcement doesn't close it" {
  tab = resume(whole_town(), 0)
  playing.point_at(tab, 100.0, 400.0)
  skip(tab, 601s)
  click_in_place(tab)
  expect news(tab) == first_news
}

test "closing the announcement in one tab closes it in the other, even after a reload" {
  (first, second) = (resume(whole_town(), 0), open_game())
  second.hide()
  skip(first, 601s)
  second.show()
  expect news(first) == first_news and news(second) == first_news
  if each(false, true) { second.hide() }
  first.click("Hurrah!")
  second.show()
  expect news(second) == ""

  wait(6s)
  for tab in [second, first] {
    tab.reload()
    expect rank_of(tab) == "Market town" and news(tab) == ""
  }
}

test "a tab that slept through a charter and its closing doesn't announce it" {
  tab = resume(fine_town(), 0, rank: :market_town)
  skip(tab, 299s)
  tab.hide()
  wait(3s)
  save_elsewhere(tab, save_of(fine_town(), 0, rank: :borough), is_heard: false)
  tab.show()
  wait(0.4s)
  expect rank_of(tab) == "Borough" and news(tab) == ""
}

test "a fresh start in another tab clears the announcement" {
  tab = resume(whole_town(), 0)
  skip(tab, 601s)
  expect news(tab) == first_news
  save_elsewhere(tab, save_of(Plan {}, 30))
  expect rank_of(tab) == "Village" and news(tab) == ""
  tab.reload()
  expect news(tab) == ""
}

// This is how a Market town was saved when the announcement wasn't.
fn old_market_town() -> Text {
  `{"plan":`
    + json.encode(fine_town())
    + `,"workshop":{"drive":{"pace":0,"inertia":3,"stride":0,"walked":0,"fatigue":0,"rest_left":0,`
    + `"supplied":0,"to_machines":0,"to_friction":0},"trades":[],"is_under_way":false},`
    + `"judges":{"rank":"market_town","watched":0,"opening":[],"shortfalls":[],"saw_rest":false},`
    + `"purse":180000000,"time":`
    + json.encode(Clock.now())
    + `}`
}

test "an old save's charter counts as announced, and its next one is announced until it's closed" {
  set_time_limit(120s)  // Each reload forecasts the fine town afresh.
  tab = load(old_market_town())
  expect rank_of(tab) == "Market town" and news(tab) == ""
  expect purse(tab) == "500" and tab.count(css(".green .part")) == 1 + 24 + 1

  skip(tab, 301s)
  tab.reload()
  expect news(tab) == "Now we're a Borough!"
  tab.click("Hurrah!")
  tab.reload()
  expect rank_of(tab) == "Borough" and news(tab) == ""
}

type Step = pass_time | reload | reopen | close_by_button | close_by_escape | fresh_town

test "whatever two tabs do, both announce a charter from when it's won until it's closed" {
  set_time_limit(480s)  // Each of the two tabs works through hours of the fine town.
  var rng = random.new(each(1, 2, 3))
  var tabs = [resume(fine_town(), 0, rank: :market_town), open_game()]
  var known_rank = "Market town", announcements = 0
  for tab in tabs { tab.hide() }
  for _ in 0..25 {
    which = rng.below(2)
    tab = tabs[which]
    tab.show()
    is_up = news(tab) != ""
    match Step.all[rng.below(Step.all.size)] {
      :reload => tab.reload()
      :reopen => {
        tabs[which] = come_back(tab, 1s * rng.between(1, 600), :closed)
        wait(0.3s)
      }
      :close_by_button if is_up => {
        known_rank = rank_of(tab)
        tab.click("Hurrah!")
      }
      :close_by_escape if is_up => {
        known_rank = rank_of(tab)
        tab.press("escape")
      }
      :fresh_town => {
        save_elsewhere(tab, save_of(fine_town(), 0, rank: :market_town))
        known_rank = "Market town"
      }
      else => skip(tab, 1s * rng.between(1, 600))
    }

    tabs[which].hide()
    for each_tab in tabs {
      rank = rank_of(each_tab)
      expect news(each_tab) == if rank == known_rank { "" } else { "Now we're a {rank}!" }
      if rank != known_rank { announcements += 1 }
    }
  }

  expect announcements > 0
}
