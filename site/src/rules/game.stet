// The whole game: the works, their motion, the judges, the owner's purse and the time.
import json { Json }
import ./drive { Amount }
import ./judges { Judges }
import ./plan { Plan }
import ./village { Machine }
import ./wheel { Point }
import ./works { Refusal, Works }
import ./workshop { Workshop, coin, most_in_a_tick }

const starting_coins = 30
pub const tick_ms = 1000 / drive.ticks_a_second

// The donkey goes on for this long while nobody is watching.
pub const longest_absence = 1h

pub type Game {
  pub readonly works: Works = Works.bare(),
  pub readonly workshop: Workshop = Workshop(),
  pub readonly judges: Judges = Judges(),
  pub readonly purse: Amount = starting_coins * coin,
  pub readonly time: Moment,
}
  // Whatever is done to a game, coins come only from the machines, and go only into parts.
  claim every method { @unearned_wealth() == old @unearned_wealth() }

  // No machine has a grade that the charters don't allow, and no charter is ever taken away.
  claim @judges.rank.allows(@works.plan)
  claim every method { @judges.rank.charters >= old @judges.rank.charters }

  // A charter is announced from when it's won until the announcement is closed, and never after.
  claim every method except [close_announcement] {
    @judges.announcement()
      == if @judges.rank == old @judges.rank {
        old @judges.announcement()
      } else {
        some(@judges.rank)
      }
  }

spec fn Game.unearned_wealth(self) -> Int {
  @purse + @works.plan.price() * coin - Machine.all.sum(machine => @workshop.earned_by(machine))
}

pub fn Game.new(now: Moment) -> Game { Game { time: now } }

pub fn Game.coins(self) -> Int { @purse / coin }

pub fn Game.close_announcement(edit self) {
  claim @judges.announcement() is none and @judges.is_quieted_from(old @judges)
  claim identical(self, Game { ..old self, judges: @judges })

  @judges.close_announcement()
}

// Replaces the works, buying the parts that are new and selling those that are left over.
pub fn Game.rebuild(edit self, plan: Plan) {
  claim if fails { identical(self, old self) } else { identical(@works.plan, plan) }
  claim @purse + @works.plan.price() * coin == old @purse + old @works.plan.price() * coin
  claim @time == old @time

  // A change of grade turns that machine's orders away, and a flywheel that's moved to a faster
  // shaft has to be spun up. Nothing else in the workshop changes.
  claim if succeeds { @workshop.is_regraded(old @workshop, plan) }
  claim identical(@workshop.drive, old @workshop.drive)
    or (plan.is_move_from(old @works.plan) and @works.inertia > old @works.inertia)

  // That's done at once, or the next tick would slow him as it does for a new flywheel.
  claim if succeeds and plan.is_move_from(old @works.plan) and @works.inertia > old @works.inertia {
    @workshop.drive.inertia == @works.inertia
  }

  // No change puts energy into the wheels, or slows him more than it has to for that.
  spec was = old @workshop.drive
  claim @workshop.drive.is_slowed_from(was)
  claim @workshop.drive.pace == was.pace
    or @works.inertia * (@workshop.drive.pace + 1) * (@workshop.drive.pace + 1) > was.stored()

  // Any change starts the spell afresh, and none wins a charter.
  claim if succeeds {
    @judges.ticks_left() == 5 * 60 * 10 and @judges.rank == old @judges.rank
  }

  // A plan that can be built is refused only if it needs a charter, or if the purse and the old
  // parts won't pay for it.
  claim if Works(plan) returns _ {
    is_affordable = plan.price() * coin <= old @purse + old @works.plan.price() * coin
    succeeds == (is_affordable and @judges.rank.allows(plan))
  }

  if @judges.rank.missing_for(plan) is some(rank) { fail Refusal.needs_charter(rank) }
  works = Works(plan)
  cost = plan.price() - @works.plan.price()
  if cost > @coins() { fail Refusal.too_dear(cost - @coins()) }
  @purse -= cost * coin
  if plan.is_move_from(@works.plan) and works.inertia > @works.inertia {
    @workshop.move_flywheel(works.inertia)
  }

  @works = works
  @workshop.set_grades(plan)
  @judges.see_change()
}

// A move is free, and loses no flywheel and no order. It slows him only if the wheels would
// otherwise gain energy, and then no more than it has to. This is only here to be proved.
pub fn a_move_costs_nothing(start: Game, from: Point, to: Point) -> Bool {
  claim result

  var game = start
  plan = start.works.plan
  game.rebuild(plan.after(:move_flywheel(from, to))) catch why {
    return game == start and why is not :too_dear(_) and why is not :needs_charter(_)
  }

  // The cams and the orders are as they were, and `rebuild` takes any real move for one.
  prove game.workshop.is_regraded(start.workshop, plan)
  prove game.works.plan.flywheels == plan.flywheels or game.works.plan.is_move_from(plan)

  // Without these, the proof is found only by a long search.
  prove game.works.plan.price() == plan.price()
  prove game.works.plan.flywheels.has(to) or not plan.flywheels.has(from)

  (before, after) = (start.workshop.drive, game.workshop.drive)
  would_gain = game.works.inertia * (after.pace + 1) * (after.pace + 1) > before.stored()
  game.purse == start.purse
    and game.works.plan.flywheels.size == plan.flywheels.size
    and (game.works.plan.flywheels.has(to) or not plan.flywheels.has(from))
    and (after.fatigue, after.rest_left) == (before.fatigue, before.rest_left)
    and (after.pace == before.pace or (game.works.inertia > start.works.inertia and would_gain))
}

// Ten ticks fall due in each second, for up to an hour. None does if the clock has gone back.
spec fn ticks_due(from: Moment, to: Moment) -> Int {
  min(max(to.micros() - from.micros(), 0) / 100_000, 36_000)
}

// A claim can't make a call that edits, so this makes it on a copy.
fn ticked(workshop: Workshop, works: Works) -> Workshop? {
  var next = workshop
  _ = next.tick(works)
  next
}

spec fn after_ticks(workshop: Workshop, works: Works, ticks: Int) -> Workshop? {
  if ticks <= 0 { return workshop }
  ticked(try after_ticks(workshop, works, ticks - 1), works)
}

fn watched(judges: Judges, works: Works, before: Workshop, after: Workshop) -> Judges? {
  var next = judges
  next.watch(works, before, after)
  next
}

spec fn after_watching(judges: Judges, workshop: Workshop, works: Works, ticks: Int) -> Judges? {
  if ticks <= 0 { return judges }
  before = try after_ticks(workshop, works, ticks - 1)
  after = try after_ticks(workshop, works, ticks)
  watched(try after_watching(judges, workshop, works, ticks - 1), works, before, after)
}

pub fn Game.advance_to(edit self, now: Moment) {
  claim @purse >= old @purse

  // The works run for just the ticks that are due, and the purse gets just what the machines earn.
  spec due = ticks_due(old @time, now)
  claim identical(after_ticks(old @workshop, @works, due), some(@workshop))
  claim @purse == old @purse + Machine.all.sum(machine => @workshop.gain(machine, old @workshop))
  claim identical(@works, old @works)

  // The judges watch each of those ticks, and no other.
  claim identical(after_watching(old @judges, old @workshop, @works, due), some(@judges))

  // No tick is paid twice unless the clock goes back, and the odd part of one is kept for later.
  claim @time <= now and ticks_due(@time, now) == 0
  claim if 0s <= now - old @time <= 1h { @time.micros() == old @time.micros() + due * 100_000 }

  // If the clock has been set back, the game carries on from the new time.
  if now < @time { @time = now }
  if now - @time > longest_absence { @time = now - longest_absence }

  ticks = (now - @time).ms() / tick_ms
  for done in 0..ticks {
    // Without this, the proof is found only by a long search.
    invariant identical(after_ticks(old @workshop, @works, done), some(@workshop)) and ticks == due
    invariant identical(after_watching(old @judges, old @workshop, @works, done), some(@judges))

    before = copy @workshop
    @purse += @workshop.tick(@works)
    @judges.watch(@works, before, @workshop)
  }

  @time = @time + Duration.from_ms(ticks * tick_ms)
}

proof fn ticks_add_up(start: Game, middle: Game, first: Int, more: Int) {
  spec works = start.works

  require first >= 0 and more >= 0
  require identical(after_ticks(start.workshop, start.works, first), some(middle.workshop))
  require identical(
    after_watching(start.judges, start.workshop, start.works, first),
    some(middle.judges),
  )

  claim identical(
    after_ticks(start.workshop, works, first + more),
    after_ticks(middle.workshop, works, more),
  )
  claim identical(
    after_watching(start.judges, start.workshop, works, first + more),
    after_watching(middle.judges, middle.workshop, works, more),
  )

  if more > 0 { ticks_add_up(start, middle, first, more - 1) }
}

// Looking in during the hour makes no difference to the judges, so a charter comes at the same
// moment whether or not the page is open. This is only here to be proved.
pub fn looking_in_changes_nothing(start: Game, visit: Moment, now: Moment) -> Bool {
  require start.time <= visit <= now and now - start.time <= 1h
  claim result

  var visited = start, left_alone = start
  visited.advance_to(visit)
  proof ticks_add_up(start, visited, ticks_due(start.time, visit), ticks_due(visited.time, now))
  visited.advance_to(now)
  left_alone.advance_to(now)
  visited.judges == left_alone.judges and visited.workshop == left_alone.workshop
}

// Whether he'd stop short of `now`, so that some of the ticks until then would never be worked.
pub fn Game.stops_before(self, now: Moment) -> Bool {
  claim result == (ticks_due(@time, now) < (now.micros() - @time.micros()) / 100_000)

  now - @time >= longest_absence + Duration.from_ms(tick_ms)
}

pub fn Game.is_up_to(self, now: Moment) -> Bool { 0 <= (now - @time).ms() < tick_ms }

// The laps that he's walked, for drawing. It plays the latest stride out between ticks.
pub fn Game.laps_at(self, now: Moment) -> F64 {
  still_to_play = 1.0 - F64((now - @time).ms()) / F64(tick_ms)
  (F64(@workshop.drive.walked) - still_to_play * F64(@workshop.drive.stride)) / F64(drive.lap)
}

// Speeds and loads aren't saved. They're worked out again, so a saved plan meets the same checks as
// a new one.
pub data Saved {
  plan: Plan,
  workshop: Workshop,
  judges: Judges = Judges(),
  purse: Amount,
  time: Moment,
}

pub Saved is Json { is_saved = true }

pub fn Game.saved(self) -> Saved {
  Saved { plan: @works.plan, workshop: @workshop, judges: @judges, purse: @purse, time: @time }
}

// A saved total above this is too near to overflowing. He'd have to work for 13 years to reach it.
const largest_total = 7_500_000_000_000_000_000

fn Saved.has_totals_within(self, limit: Int) -> Bool {
  @purse <= limit and @workshop.has_totals_within(limit)
}

pub fn Saved.restore(self) -> Game? {
  claim (result is not none)
    == (@has_totals_within(largest_total)
      and @judges.rank.allows(@plan)
      and @judges.agree_with(@workshop)
      and Works(@plan) returns _)
  claim if result is some(game) { identical(game.saved(), self) }

  if not @has_totals_within(largest_total) { return none }
  if @judges.rank.missing_for(@plan) is not none { return none }
  if not @judges.agree_with(@workshop) { return none }
  works = Works(@plan) catch _ { return none }
  Game { works, workshop: @workshop, judges: @judges, purse: @purse, time: @time }
}

// A game that's been loaded can tick for a whole year, and no total comes near to overflowing. This
// is only here to be proved.
pub fn totals_fit_for_a_year(saved: Saved) -> Bool {
  claim result

  var game = saved.restore() else return true
  for done in 0..365 * 24 * 60 * drive.ticks_a_minute {
    invariant game.saved().has_totals_within(largest_total + done * most_in_a_tick)

    game.purse += game.workshop.tick(game.works)
  }

  game.saved().has_totals_within(9_000_000_000_000_000_000)
}
