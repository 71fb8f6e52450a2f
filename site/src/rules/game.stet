// The whole game: the works, their motion, the judges, the owner's purse and the time.
import json { Json }
import ./drive { Amount }
import ./judges { Judges }
import ./plan { Plan }
import ./village { Machine }
import ./wheel { Point }
import ./works { Refusal, Works }
import ./workshop { Workshop, coin, most_in_a_tick }

part game/clock, game/saving, game/theorems

const starting_coins = 30

pub type Game {
  pub readonly works: Works = Works.bare(),
  pub readonly workshop: Workshop = Workshop(),
  pub readonly judges: Judges = Judges(),
  pub readonly purse: Amount = starting_coins * coin,
  pub readonly time: Moment,
}
  // Whatever is done to a game, coins come only from the machines, and go only into parts.
  claim every method { @unearned_wealth() == old @unearned_wealth() }

  // No machine has a grade that the charters don't allow, and no charter is ever taken away.
  claim @judges.rank.allows(@works.plan)
  claim every method { @judges.rank.charters >= old @judges.rank.charters }

  // A charter is announced from when it's won until the announcement is closed, and never after.
  claim every method except [close_announcement] {
    @judges.announcement()
      == if @judges.rank == old @judges.rank {
        old @judges.announcement()
      } else {
        some(@judges.rank)
      }
  }

spec fn Game.unearned_wealth(self) -> Int {
  @purse + @works.plan.price() * coin - Machine.all.sum(machine => @workshop.earned_by(machine))
}

pub fn Game.new(now: Moment) -> Game { Game { time: now } }

pub fn Game.coins(self) -> Int { @purse / coin }

pub fn Game.close_announcement(edit self) {
  claim @judges.announcement() is none and @judges.is_quieted_from(old @judges)
  claim identical(self, Game { ..old self, judges: @judges })

  @judges.close_announcement()
}

// Replaces the works, buying the parts that are new and selling those that are left over.
pub fn Game.rebuild(edit self, plan: Plan) {
  claim if fails { identical(self, old self) } else { identical(@works.plan, plan) }
  claim @purse + @works.plan.price() * coin == old @purse + old @works.plan.price() * coin
  claim @time == old @time

  // A change of grade turns that machine's orders away, and a flywheel that's moved to a faster
  // shaft has to be spun up. Nothing else in the workshop changes.
  claim if succeeds { @workshop.is_regraded(old @workshop, plan) }
  claim identical(@workshop.drive, old @workshop.drive)
    or (plan.is_move_from(old @works.plan) and @works.inertia > old @works.inertia)

  // That's done at once, or the next tick would slow him as it does for a new flywheel.
  claim if succeeds and plan.is_move_from(old @works.plan) and @works.inertia > old @works.inertia {
    @workshop.drive.inertia == @works.inertia
  }

  // No change puts energy into the wheels, or slows him more than it has to for that.
  spec was = old @workshop.drive
  claim @workshop.drive.is_slowed_from(was)
  claim @workshop.drive.pace == was.pace
    or @works.inertia * (@workshop.drive.pace + 1) * (@workshop.drive.pace + 1) > was.stored()

  // Any change starts the spell afresh, and none wins a charter.
  claim if succeeds {
    @judges.ticks_left() == 5 * 60 * 10 and @judges.rank == old @judges.rank
  }

  // A plan that can be built is refused only if it needs a charter, or if the purse and the old
  // parts won't pay for it.
  claim if Works(plan) returns _ {
    is_affordable = plan.price() * coin <= old @purse + old @works.plan.price() * coin
    succeeds == (is_affordable and @judges.rank.allows(plan))
  }

  if @judges.rank.missing_for(plan) is some(rank) { fail Refusal.needs_charter(rank) }
  works = Works(plan)
  cost = plan.price() - @works.plan.price()
  if cost > @coins() { fail Refusal.too_dear(cost - @coins()) }
  @purse -= cost * coin
  if plan.is_move_from(@works.plan) and works.inertia > @works.inertia {
    @workshop.move_flywheel(works.inertia)
  }

  @works = works
  @workshop.set_grades(plan)
  @judges.see_change()
}
