// Steps that several tests take with a whole game.
import json
import ./game { Game, Saved }
import ./plan { Change, Plan }
import ./rank { Rank }
import ./samples { save_of }

pub fn game_of(plan: Plan, coins: Int, rank: Rank = :village) -> Game {
  save_of(plan, coins, rank: rank).restore() else panic("the samples keep the rules")
}

pub fn make(edit game: Game, change: Change) { game.rebuild(game.works.plan.after(change)) }

pub fn run(edit game: Game, time: Duration) { game.advance_to(game.time + time) }

// Runs the game for this long, and says whether a charter came on just the last tick.
pub fn wins_after(edit game: Game, time: Duration) -> Bool {
  before = game.judges.rank
  run(edit game, time - 100ms)
  was_early = game.judges.rank != before
  run(edit game, 100ms)
  not was_early and some(game.judges.rank) == before.next()
}

pub fn reloaded(game: Game) -> Game {
  json.decode<Saved>(json.encode(game.saved())).restore()
    else panic("a game that's played can be loaded")
}
