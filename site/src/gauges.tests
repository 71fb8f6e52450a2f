import test_tabs
import ./playing { resume, shown, skip, stored_game }
import ./rules/game { Game }
import ./rules/samples { whole_town }

with test_tabs

// When he's halfway through each beat of the first whole lap that begins after this moment.
fn middles_of_beats(start: Game, after: Moment) -> List<Moment> {
  var game = start
  game.advance_to(after)
  lap_start = (game.workshop.drive.walked / drive.lap + 1) * drive.lap
  List.filled_by(beat_count, beat => {
    middle = lap_start + drive.lap * (2 * beat + 1) / (2 * beat_count)
    while game.workshop.drive.walked < middle { game.advance_to(game.time + 100ms) }
    game.time
  })
}

test "the whole town's donkey is carried through the forge's beat, and has it easiest on the last" {
  tab = resume(whole_town(), 0)
  middles = middles_of_beats(stored_game(tab), Clock.now() + 2m)
  var moods = List<Text>()
  for middle in middles {
    skip(tab, middle - Clock.now())
    moods.push(shown(tab, ".mood"))
  }

  expect moods == [
    "Carried by momentum",
    "Working hard",
    "Working hard",
    "Working hard",
    "Working hard",
    "Pulling steadily",
  ]
}
