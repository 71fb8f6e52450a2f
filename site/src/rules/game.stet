// The whole game: the works, their motion, the owner's purse and the time.
import json { Json }
import ./drive { Amount }
import ./plan { Plan }
import ./works { Refusal, Works }
import ./workshop { Workshop, coin }

const starting_coins = 30
pub const tick_ms = 1000 / drive.ticks_a_second

// The donkey goes on for this long while nobody is watching.
pub const longest_absence = 1h

pub type Game {
  pub readonly works: Works = Works.bare(),
  pub readonly workshop: Workshop = Workshop(),
  pub readonly purse: Amount = starting_coins * coin,
  pub readonly time: Moment,
}

pub fn Game.new(now: Moment) -> Game { Game { time: now } }

pub fn Game.coins(self) -> Int { @purse / coin }

// Replaces the works, buying the parts that are new and selling those that are left over.
pub fn Game.rebuild(edit self, plan: Plan) {
  claim if fails { identical(self, old self) } else { identical(@works.plan, plan) }
  claim @purse + @works.plan.price() * coin == old @purse + old @works.plan.price() * coin
  claim identical(@workshop, old @workshop)

  works = Works(plan)
  cost = plan.price() - @works.plan.price()
  if cost > @coins() { fail Refusal.too_dear(cost - @coins()) }
  @purse -= cost * coin
  @works = works
}

pub fn Game.advance_to(edit self, now: Moment) {
  claim @purse >= old @purse

  // If the clock has been set back, the game carries on from the new time.
  if now < @time { @time = now }
  if now - @time > longest_absence { @time = now - longest_absence }

  ticks = (now - @time).ms() / tick_ms
  for _ in 0..ticks { @purse += @workshop.tick(@works) }
  @time = @time + Duration.from_ms(ticks * tick_ms)
}

pub fn Game.is_up_to(self, now: Moment) -> Bool { 0 <= (now - @time).ms() < tick_ms }

// The laps that he's walked, for drawing. It plays the latest stride out between ticks.
pub fn Game.laps_at(self, now: Moment) -> F64 {
  still_to_play = 1.0 - F64((now - @time).ms()) / F64(tick_ms)
  (F64(@workshop.drive.walked) - still_to_play * F64(@workshop.drive.stride)) / F64(drive.lap)
}

// Speeds and loads aren't saved. They're worked out again, so a saved plan meets the same checks as
// a new one.
pub data Saved { plan: Plan, workshop: Workshop, purse: Amount, time: Moment }
pub Saved is Json

pub fn Game.saved(self) -> Saved {
  Saved { plan: @works.plan, workshop: @workshop, purse: @purse, time: @time }
}

pub fn Saved.restore(self) -> Game? {
  works = Works(@plan) catch _ { return none }
  Game { works, workshop: @workshop, purse: @purse, time: @time }
}
