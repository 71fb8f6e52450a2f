// Rules about a run of several steps. Each function here only exists to be proved to return true.
part of game

// A move is free, and loses no flywheel and no order. It slows him only if the wheels would
// otherwise gain energy, and then no more than it has to.
pub fn a_move_costs_nothing(start: Game, from: Point, to: Point) -> Bool {
  claim result

  var game = start
  plan = start.works.plan
  game.rebuild(plan.after(:move_flywheel(from, to))) catch why {
    return game == start and why is not :too_dear(_) and why is not :needs_charter(_)
  }

  // The cams and the orders are as they were, and `rebuild` takes any real move for one.
  prove game.workshop.keeps_cams_and_trades(start.workshop, plan)
  prove game.works.plan.flywheels == plan.flywheels or game.works.plan.is_move_from(plan)

  // Without these, the proof is found only by a long search.
  prove game.works.plan.price() == plan.price()
  prove game.works.plan.flywheels.has(to) or not plan.flywheels.has(from)

  (before, after) = (start.workshop.drive, game.workshop.drive)
  would_gain = game.works.inertia * (after.pace + 1) * (after.pace + 1) > before.stored()
  game.purse == start.purse
    and game.works.plan.flywheels.size == plan.flywheels.size
    and (game.works.plan.flywheels.has(to) or not plan.flywheels.has(from))
    and (after.fatigue, after.rest_left) == (before.fatigue, before.rest_left)
    and (after.pace == before.pace or (game.works.inertia > start.works.inertia and would_gain))
}

proof fn ticks_add_up(start: Game, middle: Game, first: Int, more: Int) {
  spec works = start.works

  require first >= 0 and more >= 0
  require identical(after_ticks(start.workshop, start.works, first), some(middle.workshop))
  require identical(
    after_watching(start.judges, start.workshop, start.works, first),
    some(middle.judges),
  )

  claim identical(
    after_ticks(start.workshop, works, first + more),
    after_ticks(middle.workshop, works, more),
  )
  claim identical(
    after_watching(start.judges, start.workshop, works, first + more),
    after_watching(middle.judges, middle.workshop, works, more),
  )

  if more > 0 { ticks_add_up(start, middle, first, more - 1) }
}

// Looking in during the hour makes no difference to the judges, so a charter comes at the same
// moment whether or not the page is open.
pub fn looking_in_changes_nothing(start: Game, visit: Moment, now: Moment) -> Bool {
  require start.time <= visit <= now and now - start.time <= 1h
  claim result

  var visited = start, left_alone = start
  visited.advance_to(visit)
  proof ticks_add_up(start, visited, ticks_due(start.time, visit), ticks_due(visited.time, now))
  visited.advance_to(now)
  left_alone.advance_to(now)
  visited.judges == left_alone.judges and visited.workshop == left_alone.workshop
}

// A game that's been loaded can tick for a whole year, and no total comes near to overflowing.
pub fn totals_fit_for_a_year(saved: Saved) -> Bool {
  claim result

  var game = saved.restore() else return true
  for done in 0..365 * 24 * 60 * drive.ticks_a_minute {
    invariant game.saved().has_totals_within(largest_total + done * most_in_a_tick)

    game.purse += game.workshop.tick(game.works)
  }

  game.saved().has_totals_within(9_000_000_000_000_000_000)
}
