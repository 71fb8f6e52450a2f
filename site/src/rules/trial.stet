// Runs the works out of sight, until they've settled down and for long enough to measure them.
import ./drive
import ./works { Works }
import ./workshop { Workshop }

const settling_laps = 12

// Flywheels take a lap longer to settle for each this much inertia.
const inertia_a_lap = 12

// These are enough if he never tires, since each lap is then much like the last.
const steady_laps = 6

// Otherwise his rests may be many laps apart, and the spells between them needn't be alike.
const tiring_laps = 300
const enough_rests = 30

// A donkey who can hardly move may never finish a lap.
const longest_lap = drive.ticks_a_minute
const longest_walk = 60 * drive.ticks_a_minute

// How things stood, so many ticks into a walk.
pub data Mark { ticks: Int, workshop: Workshop }

// The stretch that was run after the works had settled: its two ends, and the start of each rest.
pub data Trial { first: Mark, rests: List<Mark>, last: Mark }

// The same works can fall into different rhythms, so it matters how they're moving at the start.
pub fn Trial.new(works: Works, start: Workshop) -> Trial {
  var workshop = start
  settling = walk(edit workshop, works, settling_laps + works.inertia / inertia_a_lap)

  // Orders that piled up while the wheels gathered speed would flatter the figures.
  workshop.turn_orders_away()
  _ = walk(edit workshop, works, 2)

  first = Mark { ticks: 0, workshop }
  measured = walk(edit workshop, works, if settling.was_tiring { tiring_laps } else { steady_laps })
  Trial { first, rests: measured.rests, last: Mark { ticks: measured.ticks, workshop } }
}

data Walk { ticks: Int = 0, rests: List<Mark> = [], was_tiring: Bool = false }

fn walk(edit workshop: Workshop, works: Works, laps: Int) -> Walk {
  goal = (workshop.drive.walked / drive.lap + laps) * drive.lap
  most_ticks = min(laps * longest_lap, longest_walk)
  var so_far = Walk {}
  while workshop.drive.walked < goal
      and so_far.ticks < most_ticks
      and so_far.rests.size <= enough_rests {
    _ = workshop.tick(works)
    so_far.ticks += 1
    if workshop.drive.fatigue > drive.patience / 2 { so_far.was_tiring = true }
    if workshop.drive.rest_left == drive.rest_ticks {
      so_far.rests.push(Mark { ticks: so_far.ticks, workshop })
    }
  }

  so_far
}
