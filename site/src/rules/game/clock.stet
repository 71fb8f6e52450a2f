// The game's clock, which runs the works and the judges for the ticks that have fallen due.
part of game

pub const tick_ms = 1000 / drive.ticks_a_second

// The donkey goes on for this long while nobody is watching.
pub const longest_absence = 1h

pub fn Game.advance_to(edit self, now: Moment) {
  claim @purse >= old @purse

  // The works run for just the ticks that are due, and the purse gets just what the machines earn.
  spec due = ticks_due(old @time, now)
  claim identical(after_ticks(old @workshop, @works, due), some(@workshop))
  claim @purse == old @purse + Machine.all.sum(machine => @workshop.gain(machine, old @workshop))
  claim identical(@works, old @works)

  // The judges watch each of those ticks, and no other.
  claim identical(after_watching(old @judges, old @workshop, @works, due), some(@judges))

  // No tick is paid twice unless the clock goes back, and the odd part of one is kept for later.
  claim @time <= now and ticks_due(@time, now) == 0
  claim if 0s <= now - old @time <= 1h { @time.micros() == old @time.micros() + due * 100_000 }

  // If the clock has been set back, the game carries on from the new time.
  if now < @time { @time = now }
  if now - @time > longest_absence { @time = now - longest_absence }

  ticks = (now - @time).ms() / tick_ms
  for done in 0..ticks {
    // Without this, the proof is found only by a long search.
    invariant identical(after_ticks(old @workshop, @works, done), some(@workshop)) and ticks == due
    invariant identical(after_watching(old @judges, old @workshop, @works, done), some(@judges))

    before = copy @workshop
    @purse += @workshop.tick(@works)
    @judges.watch(@works, before, @workshop)
  }

  @time = @time + Duration.from_ms(ticks * tick_ms)
}

// Whether he'd stop short of `now`, so that some of the ticks until then would never be worked.
pub fn Game.stops_before(self, now: Moment) -> Bool {
  claim result == (ticks_due(@time, now) < (now.micros() - @time.micros()) / 100_000)

  now - @time >= longest_absence + Duration.from_ms(tick_ms)
}

pub fn Game.is_up_to(self, now: Moment) -> Bool { 0 <= (now - @time).ms() < tick_ms }

// The laps that he's walked, for drawing. It plays the latest stride out between ticks.
pub fn Game.laps_at(self, now: Moment) -> F64 {
  still_to_play = 1.0 - F64((now - @time).ms()) / F64(tick_ms)
  (F64(@workshop.drive.walked) - still_to_play * F64(@workshop.drive.stride)) / F64(drive.lap)
}

// The rest is what the claims above mean by the ticks that are due, and by running them.

// Ten ticks fall due in each second, for up to an hour. None does if the clock has gone back.
spec fn ticks_due(from: Moment, to: Moment) -> Int {
  min(max(to.micros() - from.micros(), 0) / 100_000, 36_000)
}

// A claim can't make a call that edits, so this makes it on a copy.
fn ticked(workshop: Workshop, works: Works) -> Workshop? {
  var next = workshop
  _ = next.tick(works)
  next
}

spec fn after_ticks(workshop: Workshop, works: Works, ticks: Int) -> Workshop? {
  if ticks <= 0 { return workshop }
  ticked(try after_ticks(workshop, works, ticks - 1), works)
}

fn watched(judges: Judges, works: Works, before: Workshop, after: Workshop) -> Judges? {
  var next = judges
  next.watch(works, before, after)
  next
}

spec fn after_watching(judges: Judges, workshop: Workshop, works: Works, ticks: Int) -> Judges? {
  if ticks <= 0 { return judges }
  before = try after_ticks(workshop, works, ticks - 1)
  after = try after_ticks(workshop, works, ticks)
  watched(try after_watching(judges, workshop, works, ticks - 1), works, before, after)
}
