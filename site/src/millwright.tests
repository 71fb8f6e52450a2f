import test_tabs { css, wait }
import ./hand
import ./playing { click_at, numbers, open_game, resume, shown, skip }
import ./rules/grade { Grade }
import ./rules/plan { Plan }
import ./rules/samples { brass, cam, fine_town, grand_town, to_mill, to_press, to_saw, whole_town }
import ./rules/wheel { Wheel }
import ./rules/workshop { quality }

with test_tabs

test "doing as he says gets the first two machines going" {
  set_time_limit(120s)  // It draws a minute's frames, while the coins come in.
  tab = open_game()
  expect shown(tab, ".millwright").contains("Pick the 20-tooth oak wheel")
  tab.click("20 teeth")
  click_at(tab, 378.0, 340.0)
  expect shown(tab, ".millwright strong") == "Now bridge the gap to the millstone."
  click_at(tab, 455.0, 320.0)
  expect shown(tab, ".millwright strong") == "Next, the oil press."

  wait(1m)
  tab.click("40 teeth")
  click_at(tab, 850.0, 420.0)
  click_at(tab, 745.0, 530.0)
  expect shown(tab, ".millwright strong") == "Next, the saw."
  expect shown(tab, ".press h3") == "Oil press ×3/2"
}

test "his recipe for the saw gives ×10, and then calls for cams" {
  tab = resume(Plan { wheels: to_mill + to_press }, 400)
  tab.click("12 teeth")
  click_at(tab, 690.0, 275.0)
  tab.click("Brass")
  tab.click("40 teeth")
  click_at(tab, 690.0, 275.0)
  expect shown(tab, ".prospect") == "That's in the donkey's way. Build further out."

  tab.click("Oak")
  tab.click("12 teeth")
  click_at(tab, 720.0, 238.0)
  tab.click("Brass")
  tab.click("40 teeth")
  click_at(tab, 720.0, 238.0)
  tab.click("20 teeth")
  click_at(tab, 850.0, 170.0)
  expect shown(tab, ".millwright").contains("Now bridge the gap to the saw. For ×10, stack")
  click_at(tab, 840.0, 250.0)
  expect shown(tab, ".saw h3") == "Saw ×10"
  expect shown(tab, ".millwright strong") == "That's more than he can pull at once."
}

test "when the donkey has to rest, he asks for a flywheel if that would help, or else for less work" {
  (plan, words) = each(
    (
      Plan { ..whole_town(), flywheels: [] },
      "The hammer is too much for him alone. Give the forge a cam with one beat, and put a "
        + "flywheel on a fast shaft to carry him through it.",
    ),
    (
      whole_town().after(:couple(:forge, cam([1, 2, 3]))),
      "He keeps having to rest. Move work off the beats that go over the line, or gear a machine "
        + "down, which makes it lighter.",
    ),
  )

  expect shown(resume(plan, 0), ".millwright") == words
}

test "the millstone's shaft is ringed while nothing has been begun, whatever its grade" {
  (wheels, rings) = each((List<Wheel>(), 1), (List.filled(1, to_mill[0]), 0), (to_press, 0))
  plan = Plan { wheels }.after(:regrade(:mill, each(Grade.plain, :fine)))
  expect resume(plan, 0, rank: :market_town).count(css(".beacon")) == rings
}

test "the flags are out only while the whole town runs well" {
  tab = resume(whole_town(), 0)
  expect tab.is_visible("A whole town on one axle!") and tab.count(css(".bunting")) == 1
  tab.click("Forge, beat 1")
  expect tab.is_visible("There's a queue at the forge.") and tab.count(css(".bunting")) == 0
}

test "he leads from the first flags to the first fine machine, and the flags stay up" {
  tab = resume(whole_town(), 0)
  expect shown(tab, ".millwright").ends_with("the judges may grant the first charter.")
  skip(tab, 301s)
  expect shown(tab, ".millwright").contains("The millstone fell short with the judges.")
  skip(tab, 300s)
  tab.click("Hurrah!")
  expect tab.is_visible("Next, a fine millstone.") and tab.count(css(".bunting")) == 1
  expect shown(tab, ".millwright").ends_with("gear it afresh for 35 rpm, or about ×7.")
}

test "what he says goes by the rank and the grades" {
  fine_mill = Plan {}.after(:regrade(:mill, :fine))
  grand_mill = Plan { wheels: to_mill[..1] }.after(:regrade(:mill, :grand))
  (plan, rank, words) = each(
    (
      fine_mill,
      Rank.market_town,
      "Next, the millstone. It wants 35 rpm, or a bit over ×7. Try an oak of 8 teeth",
    ),
    (Plan { ..fine_mill, wheels: to_mill }, Rank.market_town, "best speed. It wants 35 rpm"),
    (
      grand_mill,
      Rank.borough,
      "×16. Try a brass of 30 on the shaft of an oak of 12, driving a brass of 8.",
    ),
    (fine_town(), Rank.market_town, "the judges may grant the second charter."),
    (grand_town(), Rank.borough, "the judges may grant the third charter."),
    (grand_town(), Rank.city, "How near can you tune it to 159,520 a minute?"),
  )

  expect shown(resume(plan, 0, rank: rank), ".millwright").contains(words)
}

test "each recipe is from the tray, and earns well at a busy donkey's pace" {
  (grade, pace) = (each(Grade.fine, :grand), each(42_000, 45_000))
  for machine in Machine.all {
    (oak, driver, driven) = match recipe.for_grade(machine, grade)
        else panic("both grades have recipes") {
      :single(teeth) => (teeth, teeth, teeth)
      :stack(first, second, third) => (first, second, third)
    }

    expect [oak, driver, driven].all(teeth => hand.sizes.has(teeth))
    speed = pace * 60 * driver / (oak * driven)
    expect quality(grade.figures(machine), speed) >= 90
  }
}

test "when the saw has his wheels and still falls short, he blames the donkey's pace" {
  set_time_limit(120s)  // Each of the six clicks forecasts the fine town afresh.
  tab = resume(fine_town(), 0, rank: :market_town)
  skip(tab, 2m)
  for lobe in ["Forge, beat 3", "Forge, beat 6", "Loom, beat 4", "Millstone, beat 5"] {
    tab.click(lobe)
  }

  expect shown(tab, ".millwright")
    == "The saw's wheels are right, but the donkey is too slow on its beats. "
      + "Move work off them, or off the beats just before."

  for lobe in ["Forge, beat 6", "Forge, beat 3"] { tab.click(lobe) }
  expect 4 * numbers(tab, ".saw .income strong")[0] > 3 * 1_440
  expect shown(tab, ".millwright strong") == "There's a queue at the loom."
}

test "a saw that's rebuilt fine on its old wheels still gets his recipe" {
  tab = resume(whole_town().after(:regrade(:saw, :fine)), 0, rank: :market_town)
  expect shown(tab, ".millwright")
    == "The saw is well off its best speed. It wants 110 rpm, or a bit over ×22. "
      + "Try a brass of 40 on the shaft of an oak of 12, driving a brass of 8."
}

test "a machine that has his ratio by other wheels can be too fast, with a donkey who has little to do" {
  // His recipe for the grand saw is an oak of 12 on its shaft, which also gives ×5.
  wheels = to_saw[..2] + [brass(30, 769, 258), brass(30, 850, 170)]
  plan = Plan { wheels, flywheels: [village.post(:saw)] }
    .after(:regrade(:saw, :grand))
    .after(:couple(:saw, cam([1, 3, 5])))
  expect shown(resume(plan, 0, rank: :borough), ".millwright")
    == "The saw's wheels suit a busy donkey, but he's too quick on its beats. "
      + "Move work onto them, or gear it down a little."
}
