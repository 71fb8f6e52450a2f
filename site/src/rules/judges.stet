// The judges, who watch the works in spells of five minutes, and award the charters.
import json { Json }
import ./drive { Amount }
import ./grade { Grade }
import ./rank { Rank }
import ./village { Machine }
import ./works { Works }
import ./workshop { Workshop, coin }

const spell_minutes = 5
const spell_ticks = spell_minutes * drive.ticks_a_minute

// A machine has to be paid this much of its best takings.
pub const passing_percent = 75

type SpellTicks = Int where 0 <= it < spell_ticks
pub type Shortfall = Int where 0 <= it < passing_percent

pub type Judges {
  pub readonly rank: Rank = :village,

  // How much of this spell has passed, and what each machine had earned in all when it began.
  watched: SpellTicks = 0,
  opening: Map<Machine, Amount> = Map(),

  // The percent that was paid to each machine that fell short in the last whole spell.
  pub readonly shortfalls: Map<Machine, Shortfall> = Map(),

  // Whether it was a rest that last started the spell afresh.
  pub readonly saw_rest: Bool = false,
}

pub fn Judges.new(rank: Rank = :village) -> Judges { Judges { rank } }

pub fn Judges.ticks_left(self) -> Int { spell_ticks - @watched }

fn Judges.opening_of(self, machine: Machine) -> Amount { @opening.get(machine) else 0 }

// A spell can't have begun with more in the books than there is now.
pub fn Judges.agree_with(self, workshop: Workshop) -> Bool {
  Machine.all.all(machine => @opening_of(machine) <= workshop.earned_by(machine))
}

pub type Duty = watching | awaiting_grade(Grade) | awaiting_gearing | gone_home

pub fn Judges.duty(self, works: Works) -> Duty {
  if @rank == :city { return :gone_home }
  grade = @rank.top_grade
  if Machine.all.any(it => works.plan.grade(it).steps < grade.steps) {
    return :awaiting_grade(grade)
  }

  if Machine.all.all(it => works.drives(it)) { :watching } else { :awaiting_gearing }
}

pub fn Judges.see_change(edit self) {
  @watched = 0
  @saw_rest = false
}

// Watches the one tick that took the workshop from `before` to `after`.
pub fn Judges.watch(edit self, works: Works, before: Workshop, after: Workshop) {
  if @duty(works) != :watching { return @see_change() }
  if before.drive.is_resting() or after.drive.is_resting() {
    @watched = 0
    @saw_rest = true
    return
  }

  if @watched == 0 {
    @opening = Map.of(Machine.all, it => (it, before.earned_by(it)))
  }

  if @watched + 1 < spell_ticks { @watched += 1 } else { @end_spell(works, after) }
}

fn Judges.end_spell(edit self, works: Works, workshop: Workshop) {
  var shortfalls = Map<Machine, Shortfall>()
  for machine in Machine.all {
    paid = workshop.earned_by(machine) - @opening_of(machine)
    percent = paid / (spell_minutes * works.figures(machine).takings * (coin / 100))
    if percent < passing_percent { shortfalls[machine] = percent }
  }

  if shortfalls.is_empty() { @rank = @rank.next() else panic("a City isn't judged") }
  @shortfalls = shortfalls
  @watched = 0
  @saw_rest = false
}

pub Judges is Json
