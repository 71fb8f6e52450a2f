// The judges, who watch the works in spells of five minutes, and award the charters.
import json { Json }
import ./drive { Amount }
import ./grade { Grade }
import ./rank { Rank }
import ./village { Machine }
import ./works { Works }
import ./workshop { Workshop, coin }

const spell_minutes = 5
const spell_ticks = spell_minutes * drive.ticks_a_minute

// A machine has to be paid this much of its best takings.
pub const passing_percent = 75

type SpellTicks = Int where 0 <= it < spell_ticks
pub type Shortfall = Int where 0 <= it < passing_percent

pub type Judges {
  pub readonly rank: Rank = :village,

  // How much of this spell has passed, and what each machine had earned in all when it began.
  watched: SpellTicks = 0,
  opening: Map<Machine, Amount> = Map(),

  // The percent that was paid to each machine that fell short in the last whole spell.
  pub readonly shortfalls: Map<Machine, Shortfall> = Map(),

  // Whether it was a rest that last started the spell afresh.
  pub readonly saw_rest: Bool = false,

  // Whether the latest charter's announcement has yet to be closed.
  is_announcing: Bool = false,
}
  claim if @is_announcing { @rank != :village }

  // Winning a charter announces it. Nothing else does, and only closing ends the announcement.
  claim every method except [close_announcement] {
    @announcement() == if @rank == old @rank { old @announcement() } else { some(@rank) }
  }

pub fn Judges.new(rank: Rank = :village) -> Judges { Judges { rank } }

pub fn Judges.ticks_left(self) -> Int { spell_ticks - @watched }

pub fn Judges.announcement(self) -> Rank? {
  if @is_announcing { @rank } else { none }
}

pub fn Judges.close_announcement(edit self) { @is_announcing = false }

// Whether this is `before` with no announcement, and with the charters and the spell untouched.
pub spec fn Judges.is_quieted_from(self, before: Judges) -> Bool {
  identical(self, Judges { ..before, is_announcing: false })
}

fn Judges.opening_of(self, machine: Machine) -> Amount { @opening.get(machine) else 0 }

// A spell can't have begun with more in the books than there is now.
pub fn Judges.agree_with(self, workshop: Workshop) -> Bool {
  Machine.all.all(machine => @opening_of(machine) <= workshop.earned_by(machine))
}

// All seven machines have to be geared to him. For the second charter they must be at least fine,
// and for the third grand.
spec fn Judges.are_watching(self, works: Works) -> Bool {
  every machine: Machine {
    works.ratio_of(machine) is not none and match @rank {
      :village => true
      :market_town => works.plan.grades.get(machine) is some(:fine | :grand)
      :borough => works.plan.grades.get(machine) is some(:grand)
      :city => false
    }
  }
}

// Whether this much is at least three quarters of five minutes' best takings.
spec fn is_enough(paid: Int, machine: Machine, works: Works) -> Bool {
  4 * paid >= 3 * 5 * works.figures(machine).takings * coin
}

pub type Duty = watching | awaiting_grade(Grade) | awaiting_gearing | gone_home

pub fn Judges.duty(self, works: Works) -> Duty {
  claim (result == :watching) == @are_watching(works)

  if @rank == :city { return :gone_home }
  grade = @rank.top_grade
  if Machine.all.any(it => works.plan.grade(it).steps < grade.steps) {
    return :awaiting_grade(grade)
  }

  if Machine.all.all(it => works.drives(it)) { :watching } else { :awaiting_gearing }
}

pub fn Judges.restart_spell(edit self) {
  @watched = 0
  @saw_rest = false
}

// Watches the one tick that took the workshop from `before` to `after`.
pub fn Judges.watch(edit self, works: Works, before: Workshop, after: Workshop) {
  spec counts =
    old @are_watching(works) and before.drive.rest_left == 0 and after.drive.rest_left == 0
  spec is_last = counts and old @ticks_left() == 1
  spec is_won = is_last and every it: Machine {
    is_enough(after.earned_by(it) - old @opening_of(it), it, works)
  }

  // A tick that doesn't count starts the spell afresh, and so does its last.
  claim @ticks_left() == if counts and not is_last { old @ticks_left() - 1 } else { 5 * 60 * 10 }
  claim every it: Machine {
    @opening_of(it)
      == if counts and old @watched == 0 { before.earned_by(it) } else { old @opening_of(it) }
  }

  // A spell that's good enough always wins the next charter, and nothing else wins one.
  claim @rank.charters == old @rank.charters + if is_won { 1 } else { 0 }
  claim if is_last {
    @names_shortfalls(works, after)
  } else {
    identical(@shortfalls, old @shortfalls)
  }

  if @duty(works) != :watching { return @restart_spell() }
  if before.drive.is_resting() or after.drive.is_resting() {
    @watched = 0
    @saw_rest = true
    return
  }

  if @watched == 0 {
    @opening = Map.of(Machine.all, it => (it, before.earned_by(it)))
  }

  if @watched + 1 < spell_ticks { @watched += 1 } else { @end_spell(works, after) }
}

// Just the machines that fell short are named, each with its percent rounded down.
spec fn Judges.names_shortfalls(self, works: Works, workshop: Workshop) -> Bool {
  every machine: Machine {
    paid = workshop.earned_by(machine) - @opening_of(machine)
    best = 5 * works.figures(machine).takings * coin
    match @shortfalls.get(machine) {
      none => is_enough(paid, machine, works)
      some(percent) =>
        not is_enough(paid, machine, works) and percent * best <= 100 * paid < (percent + 1) * best
    }
  }
}

// This divides without multiplying first, so that no total in a saved game can overflow it.
fn percent_paid(paid: Int, machine: Machine, works: Works) -> Int {
  spec best = 5 * works.figures(machine).takings * coin
  claim result * best <= 100 * paid < (result + 1) * best
  claim (result >= 75) == is_enough(paid, machine, works)

  paid.floor_div(spell_minutes * works.figures(machine).takings * (coin / 100))
}

fn Judges.end_spell(edit self, works: Works, workshop: Workshop) {
  claim @names_shortfalls(works, workshop)
  claim @rank.charters == old @rank.charters + if @shortfalls.is_empty() { 1 } else { 0 }
  claim @watched == 0 and identical(@opening, old @opening)

  var shortfalls = Map<Machine, Shortfall>()
  for done, machine in Machine.all {
    invariant every it: Machine {
      percent = percent_paid(workshop.earned_by(it) - @opening_of(it), it, works)
      shortfalls.get(it) == if Int(it) < done and percent < 75 { some(percent) } else { none }
    }

    percent = percent_paid(workshop.earned_by(machine) - @opening_of(machine), machine, works)
    if percent < passing_percent { shortfalls[machine] = percent }
  }

  if shortfalls.is_empty() {
    @rank = @rank.next() else panic("a City isn't judged")
    @is_announcing = true
  }

  @shortfalls = shortfalls
  @restart_spell()
}

// Whatever the workshop does after a change, tick by tick, a charter comes only at the end of five
// whole minutes in which he never rested, and every machine was really paid enough. This is only
// here to be proved.
pub fn a_charter_takes_a_whole_spell(start: Judges, works: Works, history: [Workshop]) -> Bool {
  require start.ticks_left() == spell_ticks
  claim result

  var judges = start
  for now in 1..history.size {
    invariant judges.watched < now and judges.rank == start.rank
    invariant if judges.watched > 0 {
      began = now - 1 - judges.watched
      (every tick in began..now { history[tick].drive.rest_left == 0 })
        and every it: Machine { judges.opening_of(it) == history[began].earned_by(it) }
    }

    judges.watch(works, history[now - 1], history[now])
    if judges.rank != start.rank {
      began = now - 5 * drive.ticks_a_minute
      return began >= 0
        and history[began..now + 1].all(workshop => not workshop.drive.is_resting())
        and Machine.all.all(it => {
          paid = history[now].earned_by(it) - history[began].earned_by(it)
          4 * paid >= 3 * 5 * works.figures(it).takings * coin
        })
    }
  }

  true
}

pub Judges is Json
