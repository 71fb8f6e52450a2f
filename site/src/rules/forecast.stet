// What the works earn once they've settled down, going by a trial of them.
import ./drive
import ./trial { Mark, Trial }
import ./village { Machine }
import ./workshop { coin }

pub type Forecast { incomes: List<Int>, pub readonly has_rests: Bool }

pub fn Forecast.new(trial: Trial) -> Forecast {
  // Measuring from one rest to another leaves out the odd parts of a spell at each end.
  rests = trial.rests
  incomes = if rests.size > 2 {
    incomes_between(rests[0], rests[rests.size - 1])
  } else {
    incomes_between(trial.first, trial.last)
  }

  Forecast { incomes, has_rests: not rests.is_empty() }
}

// These are in coins a minute.
pub fn Forecast.income_of(self, machine: Machine) -> Int { @incomes[Int(machine)] }
pub fn Forecast.income(self) -> Int { @incomes.sum() }

fn incomes_between(from: Mark, to: Mark) -> List<Int> {
  Machine.all.map(machine => {
    earned = to.workshop.earned_by(machine) - from.workshop.earned_by(machine)
    (earned * drive.ticks_a_minute / (to.ticks - from.ticks) + coin / 2) / coin
  })
}
