import test_tabs { css, wait }
import ./playing { purse, resume, shown, skip, stored_game }
import ./rules/game { Game }
import ./rules/plan { Plan }
import ./rules/samples { to_mill, to_press, to_saw, whole_town }

with test_tabs

test "the gauge and the chart count the whole town's cams as friction" {
  tab = resume(whole_town(), 0)
  expect shown(tab, ".strain") == "Load 22% of his pull, with 18% on friction"
  expect shown(tab, ".beat-load") == "140% | 78% | 82% | 86% | 87% | 73%"
}

test "an overloaded donkey lies down, and nothing turns or earns until he's up" {
  tab = resume(Plan { wheels: to_mill + to_press + to_saw }, 0)
  wait(1s)
  expect shown(tab, ".mood") == "Overloaded!"
  wait(1.5s)
  expect shown(tab, ".mood") == "Resting for 6 s" and tab.count(css(".donkey.resting")) == 1

  (place, coins) = (tab.attribute(css(".donkey"), "transform"), purse(tab))
  wait(5s)
  expect tab.attribute(css(".donkey"), "transform") == place and purse(tab) == coins
  expect shown(tab, ".saw .speed") == "0.0 rpm, stopped"
  wait(1.5s)
  expect tab.attribute(css(".donkey"), "transform") != place
}

// When he's halfway through each beat of the first whole lap that begins after this moment.
fn middles_of_beats(start: Game, after: Moment) -> List<Moment> {
  var game = start
  game.advance_to(after)
  lap_start = (game.workshop.drive.walked / drive.lap + 1) * drive.lap
  List.filled_by(beat_count, beat => {
    middle = lap_start + drive.lap * (2 * beat + 1) / (2 * beat_count)
    while game.workshop.drive.walked < middle { game.advance_to(game.time + 100ms) }
    game.time
  })
}

test "the whole town's donkey is carried through the forge's beat, and has it easiest on the last" {
  tab = resume(whole_town(), 0)
  middles = middles_of_beats(stored_game(tab), Clock.now() + 2m)
  var moods = List<Text>()
  for middle in middles {
    skip(tab, middle - Clock.now())
    moods.push(shown(tab, ".mood"))
  }

  expect moods == [
    "Carried by momentum",
    "Working hard",
    "Working hard",
    "Working hard",
    "Working hard",
    "Pulling steadily",
  ]
}
