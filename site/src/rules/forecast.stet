// What the works earn once they've settled down. It's found by running them, out of sight.
import ./drive
import ./village { Machine }
import ./works { Works }
import ./workshop { Workshop, coin }

const settling_laps = 12
const measured_laps = 6

// A donkey who can hardly move may never finish a lap.
const longest_lap = drive.ticks_a_minute

pub type Forecast { incomes: List<Int>, pub readonly has_rests: Bool }

pub fn Forecast.new(works: Works) -> Forecast {
  var trial = Workshop()
  _ = walk(edit trial, works, settling_laps)

  // Orders that piled up while the wheels gathered speed would flatter the figures.
  trial.turn_orders_away()
  _ = walk(edit trial, works, 2)

  start = trial
  measured = walk(edit trial, works, measured_laps)
  incomes = Machine.all.map(machine => {
    earned = trial.earned_by(machine) - start.earned_by(machine)
    (earned * drive.ticks_a_minute / measured.ticks + coin / 2) / coin
  })

  Forecast { incomes, has_rests: measured.has_rests }
}

// These are in coins a minute.
pub fn Forecast.income_of(self, machine: Machine) -> Int { @incomes[Int(machine)] }
pub fn Forecast.income(self) -> Int { @incomes.sum() }

data Walk { ticks: Int = 0, has_rests: Bool = false }

fn walk(edit trial: Workshop, works: Works, laps: Int) -> Walk {
  goal = trial.drive.walked + laps * drive.lap
  var so_far = Walk {}
  while trial.drive.walked < goal and so_far.ticks < laps * longest_lap {
    _ = trial.tick(works)
    so_far.ticks += 1
    if trial.drive.is_resting() { so_far.has_rests = true }
  }

  so_far
}
