import ./grade { Grade }
import ./sample_games { game_of, make, run }
import ./samples { oak, to_mill, to_press, whole_town }
import ./works { Refusal }

fn milling(start: Moment) -> Game {
  var game = Game(start)
  game.rebuild(Plan { wheels: to_mill })
  game
}

test "parts are paid for, and sell for what they cost" {
  var game = milling(Clock.now())
  expect game.coins() == 30 - 12 - 9
  game.rebuild(Plan {})
  expect game.coins() == 30
}

test "a refused plan costs nothing" {
  var game = milling(Clock.now())
  expect game.rebuild(Plan { wheels: to_mill + to_press }) fails Refusal.too_dear(52)
  expect game.rebuild(Plan { wheels: to_mill + [oak(20, 460, 467)] }) fails Refusal.jammed
  expect game.coins() == 9 and game.works.plan.wheels == to_mill
}

test "the last coin can be spent" {
  var game = milling(Clock.now())
  game.rebuild(Plan { wheels: to_mill + [oak(20, 760, 390)] })
  expect game.coins() == 0
}

test "a fine machine needs the first charter, and a grand one the second" {
  var village = game_of(Plan {}, 100_000), town = game_of(Plan {}, 200_000, rank: :market_town)
  expect make(edit village, :regrade(:mill, :fine)) fails Refusal.needs_charter(:market_town)
  make(edit town, :regrade(:mill, :fine))
  expect make(edit town, :regrade(:mill, :grand)) fails Refusal.needs_charter(:borough)
  expect village.coins() == 100_000 and town.coins() == 188_000
}

test "a grade is refused when it's one coin too dear" {
  var game = game_of(Plan {}, 11_999, rank: :market_town)
  expect make(edit game, :regrade(:mill, :fine)) fails Refusal.too_dear(1)
}

test "grades sell for what they cost" {
  var game = game_of(Plan {}, 9_000_000, rank: :borough)
  for (grade, left) in [
    (Grade.fine, 8_000_000),
    (:grand, 0),
    (:fine, 8_000_000),
    (:plain, 9_000_000),
  ] {
    make(edit game, :regrade(:carousel, grade))
    expect game.coins() == left
  }
}

test "a change of grade turns away just that machine's orders, connected or not" {
  plan = whole_town().after(:couple(:mill, :clutch(false))).after(:couple(:press, :clutch(false)))
  var game = game_of(plan, 12_000, rank: :market_town)
  run(edit game, 30s)
  if each(false, true) { make(edit game, :remove_wheel(to_mill[0])) }
  expect game.workshop.backlog(:mill) == 100

  // There's no tick between these, and still the orders don't come back.
  for grade in [Grade.fine, :plain] {
    make(edit game, :regrade(:mill, grade))
    expect game.workshop.backlog(:mill) == 0 and game.workshop.backlog(:press) == 100
  }
}
