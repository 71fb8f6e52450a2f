// What the works earn once they've settled down. It's found by running them, out of sight.
import ./drive
import ./village { Machine }
import ./works { Works }
import ./workshop { Workshop, coin, quality }

const settling_laps = 12

// Flywheels take a lap longer to settle for each this much inertia.
const inertia_a_lap = 12

// These are enough if he never tires, since each lap is then much like the last.
const steady_laps = 6

// Otherwise his rests may be many laps apart, and the spells between them needn't be alike.
const tiring_laps = 300
const enough_rests = 30

// A donkey who can hardly move may never finish a lap.
const longest_lap = drive.ticks_a_minute
const longest_walk = 60 * drive.ticks_a_minute

pub type Forecast { incomes: List<Int>, pub readonly has_rests: Bool, settled: Workshop }

// The same works can fall into different rhythms, so it matters how they're moving at the start.
pub fn Forecast.new(works: Works, start: Workshop) -> Forecast {
  var trial = start
  settling = walk(edit trial, works, settling_laps + works.inertia / inertia_a_lap)

  // Orders that piled up while the wheels gathered speed would flatter the figures.
  trial.turn_orders_away()
  _ = walk(edit trial, works, 2)

  first = Mark { ticks: 0, workshop: trial }
  measured = walk(edit trial, works, if settling.was_tiring { tiring_laps } else { steady_laps })

  // Measuring from one rest to another leaves out the odd parts of a spell at each end.
  rests = measured.rests
  incomes = if rests.size > 2 {
    incomes_between(rests[0], rests[rests.size - 1])
  } else {
    incomes_between(first, Mark { ticks: measured.ticks, workshop: trial })
  }

  Forecast { incomes, has_rests: not rests.is_empty(), settled: trial }
}

// These are in coins a minute.
pub fn Forecast.income_of(self, machine: Machine) -> Int { @incomes[Int(machine)] }
pub fn Forecast.income(self) -> Int { @incomes.sum() }

// Whether a machine loses more pay by turning below its best speed than by turning above it, in the
// minute after the trial. It can do both in one lap.
pub fn Forecast.is_too_slow(self, machine: Machine, works: Works) -> Bool {
  figures = works.figures(machine)
  var trial = @settled, lost_below = 0, lost_above = 0
  for _ in 0..drive.ticks_a_minute {
    (beat, earned) = (trial.cam_beat(), trial.earned_by(machine))
    _ = trial.tick(works)
    speed = works.speed_of(machine, beat, trial.drive.pace)
    percent = quality(figures, speed)
    if percent == 0 { continue }
    lost = (trial.earned_by(machine) - earned) * (100 - percent) / percent
    if speed < figures.best_rpm * drive.one_rpm { lost_below += lost } else { lost_above += lost }
  }

  lost_below > lost_above
}

// How things stood, so many ticks into a walk.
data Mark { ticks: Int, workshop: Workshop }

fn incomes_between(from: Mark, to: Mark) -> List<Int> {
  Machine.all.map(machine => {
    earned = to.workshop.earned_by(machine) - from.workshop.earned_by(machine)
    (earned * drive.ticks_a_minute / (to.ticks - from.ticks) + coin / 2) / coin
  })
}

data Walk { ticks: Int = 0, rests: List<Mark> = [], was_tiring: Bool = false }

fn walk(edit trial: Workshop, works: Works, laps: Int) -> Walk {
  goal = (trial.drive.walked / drive.lap + laps) * drive.lap
  most_ticks = min(laps * longest_lap, longest_walk)
  var so_far = Walk {}
  while trial.drive.walked < goal
      and so_far.ticks < most_ticks
      and so_far.rests.size <= enough_rests {
    _ = trial.tick(works)
    so_far.ticks += 1
    if trial.drive.fatigue > drive.patience / 2 { so_far.was_tiring = true }
    if trial.drive.rest_left == drive.rest_ticks {
      so_far.rests.push(Mark { ticks: so_far.ticks, workshop: trial })
    }
  }

  so_far
}
