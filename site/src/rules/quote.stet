// Whether a change to the works can be had, and for how much. The game charges by a quote, and the
// page offers by one, so the two agree.
import ./plan { Plan }
import ./rank { Rank }
import ./works { Refusal, Works }

// The cost is negative for a sale.
pub data Quote { works: Works, cost: Int }

pub fn Quote.new(built: Plan, wanted: Plan, rank: Rank, coins: Int) -> Quote {
  if rank.missing_for(wanted) is some(needed) { fail Refusal.needs_charter(needed) }
  works = Works(wanted)
  cost = wanted.price() - built.price()
  if cost > coins { fail Refusal.too_dear(cost - coins) }
  Quote { works, cost }
}
