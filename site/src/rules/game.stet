// The whole game: the works, their motion, the judges, the owner's purse and the time.
import json { Json }
import ./drive { Amount }
import ./judges { Judges }
import ./plan { Plan }
import ./quote { Quote }
import ./village { Machine }
import ./wheel { Point }
import ./works { Works }
import ./workshop { Workshop, coin, most_in_a_tick }

part game/clock, game/saving, game/theorems

const starting_coins = 30

pub type Game {
  pub readonly works: Works = Works.bare(),
  pub readonly workshop: Workshop = Workshop(),
  pub readonly judges: Judges = Judges(),
  pub readonly purse: Amount = starting_coins * coin,
  pub readonly time: Moment,
}
  // Whatever is done to a game, coins come only from the machines, and go only into parts.
  claim every method { @unearned_wealth() == old @unearned_wealth() }

  // No machine has a grade that the charters don't allow, and no charter is ever taken away.
  claim @judges.rank.allows(@works.plan)
  claim every method { @judges.rank.charters >= old @judges.rank.charters }

  // A charter is announced from when it's won until the announcement is closed, and never after.
  claim every method except [close_announcement] {
    @judges.announcement()
      == if @judges.rank == old @judges.rank {
        old @judges.announcement()
      } else {
        some(@judges.rank)
      }
  }

spec fn Game.unearned_wealth(self) -> Int {
  @purse + @works.plan.price() * coin - Machine.all.sum(machine => @workshop.earned_by(machine))
}

pub fn Game.new(now: Moment) -> Game { Game { time: now } }

pub fn Game.coins(self) -> Int { @purse / coin }

pub fn Game.close_announcement(edit self) {
  claim @judges.announcement() is none and @judges.is_quieted_from(old @judges)
  claim identical(self, Game { ..old self, judges: @judges })

  @judges.close_announcement()
}

// Replaces the works, buying the parts that are new and selling those that are left over.
pub fn Game.rebuild(edit self, plan: Plan) {
  claim if fails { identical(self, old self) } else { identical(@works.plan, plan) }
  claim @purse + @works.plan.price() * coin == old @purse + old @works.plan.price() * coin
  claim @time == old @time

  // A plan that can be built is refused only if it needs a charter, or if the purse and the old
  // parts won't pay for it.
  claim if Works(plan) returns _ {
    is_affordable = plan.price() * coin <= old @purse + old @works.plan.price() * coin
    succeeds == (is_affordable and @judges.rank.allows(plan))
  }

  // The workshop is refitted and no more, so what's claimed of that holds for every change.
  claim if succeeds {
    identical(some(@workshop), refitted(old @workshop, old @works, @works))
  }

  // Any change starts the spell afresh, and none wins a charter.
  claim if succeeds {
    @judges.ticks_left() == 5 * 60 * 10 and @judges.rank == old @judges.rank
  }

  Quote { works, cost } = take Quote(@works.plan, plan, @judges.rank, @coins())
  @purse -= cost * coin
  @workshop.refit(@works, works)
  @works = works
  @judges.restart_spell()
}

// A claim can't make a call that edits, so this makes it on a copy.
fn refitted(workshop: Workshop, before: Works, after: Works) -> Workshop? {
  var next = workshop
  next.refit(before, after)
  next
}
