// The works in motion: the donkey turns the cams and the machines, and the machines fill orders.
import json { Json }
import ./drive { Amount, Drive }
import ./grade { Figures, Grade }
import ./plan { Plan }
import ./village { Beat, Machine, beat_count }
import ./works { Works }

// Money is counted in parts of a coin, so small that a tick's pay is always a whole number of them.
pub const coin = drive.ticks_a_minute * beat_count * 100

// Orders pile up at an idle machine for this long. After that, people take them elsewhere.
const queue_ticks = 20 * drive.ticks_a_second

// No total of energy, distance or money grows by more than this in one tick.
pub const most_in_a_tick = 4_000_000_000

// The percent of the full price that work fetches when it's done at this speed. Half the best speed
// is as bad as double.
pub fn quality(figures: Figures, speed: Amount) -> Int {
  claim 0 <= result <= 100
  claim if speed == figures.best_rpm * drive.one_rpm { result == 100 }
  claim if speed == 0 { result == 0 }

  best = figures.best_speed()
  miss: Amount = 8 * (speed - best) * (speed - best)
  100 - 100 * miss / (miss + speed * best)
}

// The orders that are waiting were all placed at `grade`.
data Trade { orders: Amount = 0, earned: Amount = 0, grade: Grade = :plain }

fn Trade.set_grade(edit self, grade: Grade) {
  if grade == @grade { return }
  @grade = grade
  @orders = 0
}

// What one tick's work fetches, if this many orders were waiting before it.
spec fn price_of_work(figures: Figures, waiting: Int, speed: Amount) -> Int {
  opaque

  claim result <= most_in_a_tick / Machine.all.size
  claim if speed == 0 { result == 0 }

  filled = min(waiting + figures.beats, beat_count)
  filled * figures.takings * beat_count / figures.beats * quality(figures, speed)
}

// Takes one tick's orders, fills what it can, and returns the pay.
fn Trade.tick(edit self, figures: Figures, speed: Amount) -> Amount {
  claim if speed == 0 { result == 0 }
  claim result == price_of_work(figures, old @orders, speed)
  claim @earned == old @earned + result and @grade == old @grade
  claim @orders <= figures.beats * queue_ticks

  // Over time it can't beat its takings, since anything above them comes out of the queue.
  claim result * figures.beats
    <= (old @orders + figures.beats - @orders) * figures.takings * (coin / drive.ticks_a_minute)

  @orders = min(@orders + figures.beats, figures.beats * queue_ticks)
  if speed == 0 { return 0 }

  filled = min(@orders, beat_count)
  pay = filled * figures.takings * beat_count / figures.beats * quality(figures, speed)
  @orders -= filled
  @earned += pay
  pay
}

pub type Workshop {
  pub readonly drive: Drive = Drive(),
  trades: Map<Machine, Trade> = Map(),
  is_under_way: Bool = false,
}
  claim every machine, trade in @trades {
    trade.orders <= trade.grade.figures(machine).beats * queue_ticks
  }

pub fn Workshop.new() -> Workshop { Workshop {} }

pub fn Workshop.beat(self) -> Beat { @drive.walked % drive.lap * beat_count / drive.lap }

// After a stop, the cams are lifted until he's back up to pace. Without that running start, he
// could be stuck for good on a heavy beat that a spinning flywheel would carry him through.
pub fn Workshop.cam_beat(self) -> Beat? {
  if @is_under_way { @beat() } else { none }
}

pub fn Workshop.earned_by(self, machine: Machine) -> Int { @trades.get(machine)?.earned else 0 }

// How full a machine's queue is, in percent.
pub fn Workshop.backlog(self, machine: Machine) -> Int {
  trade = @trades.get(machine) else return 0
  100 * trade.orders / (trade.grade.figures(machine).beats * queue_ticks)
}

// The waiting orders that were placed at this grade.
pub spec fn Workshop.orders_at(self, machine: Machine, grade: Grade) -> Int {
  if @trades.get(machine) is some(trade) and trade.grade == grade { trade.orders } else { 0 }
}

// These are the totals that only ever grow. The other accounts of energy are less than `supplied`.
pub fn Workshop.has_totals_within(self, limit: Int) -> Bool {
  @drive.supplied <= limit
    and @drive.walked <= limit
    and Machine.all.all(machine => @earned_by(machine) <= limit)
}

pub spec fn Workshop.gain(self, machine: Machine, since: Workshop) -> Int {
  @earned_by(machine) - since.earned_by(machine)
}

spec fn Workshop.takes_orders_fairly(
  self,
  machine: Machine,
  since: Workshop,
  works: Works,
) -> Bool {
  grade = works.plan.grade(machine)
  @trades.get(machine) == since.trades.get(machine)
    or (@trades.get(machine) is some(trade)
      and trade.grade == grade
      and trade.orders <= since.orders_at(machine, grade) + works.figures(machine).beats)
}

// A claim can't make calls that edit, so this makes them on a copy.
fn after_pulling(start: Drive, works: Works, beat: Beat?) -> Drive? {
  var next = start
  next.set_inertia(works.inertia)
  next.tick(works.load(beat))
  next
}

// Runs the works for one tick, and returns what they earned.
pub fn Workshop.tick(edit self, works: Works) -> Amount {
  // It's just one of the donkey's ticks, so his rules on tiring and resting hold for the works too.
  claim identical(some(@drive), after_pulling(old @drive, works, old @cam_beat()))

  // Nothing is earned while he stands still, and he feels every machine that's in.
  claim if @drive.pace == 0 { result == 0 }
  claim @drive.to_machines
    == old @drive.to_machines + works.load(old @cam_beat()).machines * @drive.stride

  // The wheels rub whether or not the clutches are in, and he has every flywheel to turn.
  claim @drive.to_friction == old @drive.to_friction + works.friction * @drive.stride
  claim @drive.inertia == works.inertia

  // Each machine is paid for its speed on the beat that he was charged for, and that's all the pay.
  // It's at the price of its present grade, and only for orders that were placed at that grade.
  claim every machine: Machine {
    speed = works.speed_of(machine, old @cam_beat(), @drive.pace)
    waiting = (old self).orders_at(machine, works.plan.grade(machine))
    @gain(machine, old self) == price_of_work(works.figures(machine), waiting, speed)
  }

  claim result == Machine.all.sum(machine => @gain(machine, old self))

  // Orders come in only at a machine's present grade, and never pass from one grade to another.
  claim every machine: Machine { @takes_orders_fairly(machine, old self, works) }

  // No machine ever earns without using some of his energy.
  claim every machine: Machine {
    if @gain(machine, old self) > 0 {
      works.engages(machine, old @cam_beat()) and works.weight(machine) * @drive.stride > 0
    }
  }

  // The cams lift for a rest, and for nothing else.
  claim if old @cam_beat() is not none { (@cam_beat() is none) == (@drive.rest_left > 0) }

  // This is what lets a saved game be checked once, as it's loaded.
  claim @drive.supplied - old @drive.supplied <= most_in_a_tick and result <= most_in_a_tick
  claim @drive.walked == old @drive.walked + @drive.stride

  beat = @cam_beat()
  load = works.load(beat)
  @drive.set_inertia(works.inertia)
  @drive.tick(load)
  @is_under_way = not @drive.is_resting() and (@is_under_way or @drive.is_up_to_pace(load))

  var pay: Amount = 0
  for done, machine in Machine.all {
    invariant every it: Machine {
      if Int(it) < done {
        waiting = (old self).orders_at(it, works.plan.grade(it))
        @gain(it, old self)
            == price_of_work(works.figures(it), waiting, works.speed_of(it, beat, @drive.pace))
          and @takes_orders_fairly(it, old self, works)
      } else {
        @trades.get(it) == old @trades.get(it)
      }
    }

    invariant pay == Machine.all.sum(it => @gain(it, old self))

    if not works.drives(machine) { continue }
    speed = works.speed_of(machine, beat, @drive.pace)
    pay += @serve(machine, works, speed)
  }

  pay
}

// Runs one machine's trade for a tick, at its present grade, and returns the pay.
fn Workshop.serve(edit self, machine: Machine, works: Works, speed: Amount) -> Amount {
  spec waiting = (old self).orders_at(machine, works.plan.grade(machine))
  claim result == price_of_work(works.figures(machine), waiting, speed)
  claim @gain(machine, old self) == result and @takes_orders_fairly(machine, old self, works)
  claim every other: Machine {
    other == machine or @trades.get(other) == old @trades.get(other)
  }

  claim identical(@drive, old @drive) and @is_under_way == old @is_under_way

  grade = works.plan.grade(machine)
  edit trade = @trades.get_or_insert(machine, Trade {})
  trade.set_grade(grade)
  trade.tick(grade.figures(machine), speed)
}

// Carries the motion and the orders over from the old works to the new.
pub fn Workshop.refit(edit self, before: Works, after: Works) {
  spec was = old @drive
  spec is_move_to_faster = after.plan.is_move_from(before.plan) and after.inertia > before.inertia

  // A change of grade turns that machine's orders away, and a flywheel that's moved to a faster
  // shaft has to be spun up. Nothing else changes.
  claim @keeps_cams_and_trades(old self, after.plan)
  claim identical(@drive, was) or is_move_to_faster

  // It's spun up at once, or the next tick would slow him as it does for a new flywheel.
  claim if is_move_to_faster { @drive.inertia == after.inertia }

  // No change puts energy into the wheels, or slows him more than it has to for that.
  claim @drive.is_slowed_from(was)
  claim @drive.pace == was.pace
    or after.inertia * (@drive.pace + 1) * (@drive.pace + 1) > was.stored()

  if after.plan.is_move_from(before.plan) and after.inertia > before.inertia {
    @drive.move_flywheel(after.inertia)
  }

  @set_grades(after.plan)
}

// Whether this has the cams, the takings and the orders of `before`, less just the orders that were
// placed at another grade than the plan's.
pub spec fn Workshop.keeps_cams_and_trades(self, before: Workshop, plan: Plan) -> Bool {
  @cam_beat() == before.cam_beat() and every machine: Machine {
    @earned_by(machine) == before.earned_by(machine) and every grade: Grade {
      @orders_at(machine, grade)
        == if grade == plan.grade(machine) { before.orders_at(machine, grade) } else { 0 }
    }
  }
}

// Turns away the orders of each machine whose grade has changed, even if it isn't connected.
fn Workshop.set_grades(edit self, plan: Plan) {
  claim @keeps_cams_and_trades(old self, plan) and identical(@drive, old @drive)

  for done, machine in Machine.all {
    invariant every it: Machine {
      @earned_by(it) == old @earned_by(it) and every grade: Grade {
        is_kept = Int(it) >= done or grade == plan.grade(it)
        @orders_at(it, grade) == if is_kept { (old self).orders_at(it, grade) } else { 0 }
      }
    }

    if edit @trades.get(machine) is some(trade) { trade.set_grade(plan.grade(machine)) }
  }
}

pub fn Workshop.turn_orders_away(edit self) {
  for _, edit trade in @trades { trade.orders = 0 }
}

Trade is Json
pub Workshop is Json
