import json
import random
import test_tabs { css, wait }
import ./playing {
  Absence, build_mill, click_at, come_back, load, numbers, open_game, purse, resume, save_key,
  shown, stored_game,
}
import ./rules/plan { Plan }
import ./rules/samples { oak, save_of, to_mill, whole_town }

with test_tabs

test "what's been built survives a reload" {
  tab = open_game()
  build_mill(tab)
  tab.reload()
  expect purse(tab) == "9" and tab.count(css(".part")) == 3
}

test "he goes on for up to an hour while the page is closed" {
  (away, earned) = each((10m, "600"), (9h, "3,600"))
  tab = resume(Plan { wheels: to_mill }, 0)
  wait(5.6s)
  again = come_back(tab, away - 0.5s, :closed)
  wait(0.3s)
  expect shown(again, ".toast").contains("While you were away, he earned {earned} coins.")
}

test "what he earned while you were away is kept after a short visit" {
  var tab = resume(Plan { wheels: to_mill }, 0)
  for expected in ["3,600", "7,200"] {
    tab = come_back(tab, 2h, :closed)
    wait(0.9s)
    expect purse(tab) == expected
  }
}

test "there's a notice only after more than a minute away" {
  var tab = come_back(resume(Plan { wheels: to_mill }, 0), 50s, :closed)
  wait(0.3s)
  expect purse(tab) == "49" and shown(tab, ".toast") == ""

  tab = come_back(tab, 70s, :closed)
  wait(0.3s)
  expect shown(tab, ".toast").starts_with("While you were away, he earned 70 coins.")
}

test "there's no notice if he earned nothing" {
  tab = come_back(resume(Plan {}, 30), 8h, :closed)
  wait(0.3s)
  expect purse(tab) == "30" and shown(tab, ".toast") == ""
}

test "after more than an hour away, the notice says that he stopped" {
  set_time_limit(120s)  // The page works through an hour of the whole town.
  stopped = "504,192 coins. He stopped after the first hour."
  (away, absence, words) = each(
    (59m, Absence.closed, "495,732 coins."),
    (61m, Absence.closed, stopped),
    (8h, Absence.closed, stopped),
    (8h, Absence.hidden, stopped),
  )

  tab = come_back(resume(whole_town(), 0), away, absence)
  wait(0.3s)
  expect shown(tab, ".toast").replace(" ×", "") == "While you were away, he earned {words}"
}

test "however you leave and for however long, the notice accounts for all of the time away" {
  (absence, seed) = (each(Absence.closed, :hidden, :reloaded_while_hidden), each(0..2))
  var rng = random.stream(seed, Int(absence))
  seconds = each(rng.between(120, 3_590), 3_599, 3_601, rng.between(3_610, 200_000))
  tab = come_back(resume(Plan { wheels: to_mill }, 0), 1s * seconds, absence)
  wait(0.3s)

  // The mill earns a coin a second, so the sum says how long he worked.
  worked = numbers(tab, ".toast")[0]
  expect (worked - min(seconds, 3_600)).abs() <= 1
  expect shown(tab, ".toast").contains("He stopped after the first hour.") == (seconds > 3_600)
}

test "however you come back, under five seconds of his work is ever unsaved" {
  (absence, away) = (each(Absence.closed, :hidden, :reloaded_on_return), each(3s, 30s, 9h))
  tab = come_back(resume(Plan { wheels: to_mill }, 0), away, absence)
  for _ in 0..30 {
    wait(0.2s)
    expect Clock.now() - stored_game(tab).time < 5s + 0.2s  // A save waits for the next frame.
  }
}

test "the forecast after a change is what the next hour brings, in either tab" {
  set_time_limit(120s)  // It takes long forecasts in two tabs, and an hour of the whole town.

  // These works have two rhythms, and where he is in his lap decides which they fall into.
  (away, is_poorer) = each((613.5s, false), (606s, true))
  (tab, other) = (come_back(resume(whole_town(), 0), away, :closed), open_game())
  wait(0.3s)
  tab.click("Hurrah!")  // The first charter came at 10:00.
  for lobe in ["Forge, beat 3", "Forge, beat 4", "Carousel, beat 4"] { tab.click(lobe) }
  rate = numbers(tab, ".rate")[0]
  expect (rate < 4_200) == is_poorer
  expect shown(other, ".rate") == shown(tab, ".rate")

  other.close()
  again = come_back(tab, 1h, :closed)
  wait(0.3s)
  expect (numbers(again, ".toast")[0] / 60 - rate).abs() <= rate / 50
}

test "two tabs share one workshop and one purse" {
  set_time_limit(120s)  // Two tabs are drawn for 20 seconds.
  (first, second) = (open_game(), open_game())
  first.click("20 teeth")
  second.click("20 teeth")
  click_at(first, 378.0, 340.0)
  click_at(second, 440.0, 390.0)
  wait(20.6s)
  expect (purse(first), purse(second)) == ("29", "29")
}

test "a saved game that's damaged, jams or holds unearned energy isn't used" {
  sound = json.encode(save_of(Plan { wheels: to_mill }, 500))
  jammed = json.encode(save_of(Plan { wheels: to_mill + [oak(20, 460, 467)] }, 500))
  text = each(sound, sound[..40], jammed, sound.replace(`"pace":0`, `"pace":9`))
  tab = load(text)
  expect purse(tab) == if text == sound { "500" } else { "30" }
}

test "a saved town that's refused for one wheel isn't destroyed" {
  text = json.encode(save_of(whole_town().after(:add_wheel(oak(20, 39, 390))), 50_000))
  tab = load(text)
  wait(5.6s)
  expect tab.stored(:local, "{save_key}.unread") == text
}

test "each unreadable save is set aside under a key of its own" {
  for text in ["first", "second"] {
    tab = load(text)
    wait(6s)
    expect purse(tab) == "30" and shown(tab, ".toast").contains("It's been set aside")
    tab.close()
  }

  tab = open_game()
  expect tab.stored(:local, "one-donkey-power.unread") == "first"
  expect tab.stored(:local, "one-donkey-power.unread.2") == "second"
}

test "whatever is wrong with a save, it's either played, or set aside with a warning" {
  field = each(`"x":378`, `"teeth":20`, `"pace":0`, `"walked":0`)
  damaged = "{field.cut(':').0}:{each("9", "-1", "9000000000000000000", "?")}"
  text = json.encode(save_of(Plan { wheels: to_mill }, 500)).replace(field, damaged)
  tab = load(text)
  is_played = purse(tab) == "500"

  wait(5.6s)
  expect (tab.stored(:local, "{save_key}.unread") == text) == not is_played
  expect shown(tab, ".toast").contains("couldn't be loaded") == not is_played
}

test "a save from an earlier version is played, and so is one with a later version's field" {
  text = `{"plan":{"wheels":[{"at":{"x":378,"y":340},"teeth":20,"material":"oak"},`
    + `{"at":{"x":440,"y":390},"teeth":20,"material":"oak"}],"flywheels":[],"couplings":[]},`
    + `"workshop":{"drive":{"pace":0,"inertia":3,"stride":0,"walked":0,"fatigue":0,"rest_left":0,`
    + `"supplied":0,"to_machines":0,"to_friction":0},"trades":[],"is_under_way":false},`
    + each("", `"weather":"fair",`)
    + `"purse":180000000,"time":"2027-03-01T09:00:00.000252Z"}`
  tab = load(text)
  expect purse(tab) == "500" and shown(tab, ".mill h3") == "Millstone ×3"
}

test "an old save of the whole town comes back with its parts, its coins and its flags" {
  tab = load(samples.old_town_save)
  expect purse(tab) == "100,509" and tab.count(css(".bunting")) == 1
  expect tab.count(css(".part")) == 1 + 19 + 2 and tab.count(css(".part .flywheel")) == 2
  expect tab.count(css(".coupling .beats")) == 6
  expect shown(tab, ".rank") == "Village" and shown(tab, ".mill h3") == "Millstone ×3"
}

test "a saved game runs on with huge totals, unless they're about to overflow" {
  (total, expected) = each((7_000_000_000_000_000_000, "505"), (9_223_372_036_854_775_000, "30"))
  field = each(`"supplied":`, `"walked":`)
  text = json.encode(save_of(Plan { wheels: to_mill }, 500)).replace("{field}0", "{field}{total}")
  tab = load(text)
  tab.click("Ledger")
  wait(5.6s)
  expect purse(tab) == expected
}

test "starting over asks first" {
  tab = resume(Plan { wheels: [to_mill[0]] }, 500)
  tab.click("Start over")
  tab.click("Cancel")
  expect purse(tab) == "500"
  tab.click("Start over")
  tab.click("Clear the green")
  tab.reload()
  expect purse(tab) == "30" and tab.count(css(".part")) == 1
}

test "the game goes on when the browser has no room to save it" {
  tab = resume(Plan { wheels: to_mill }, 40)
  tab.set_storage_full(true)
  tab.click("Fit a clutch to the millstone")
  wait(20.6s)
  expect tab.is_visible("Millstone clutch") and purse(tab) == "20"
}
