// The grades that a machine can be built at, and what it asks and earns at each.
import json { Json }
import ./drive
import ./village { Machine, beat_count }

// `steps` counts from plain. `yield` and `worth` are the takings and the whole price, as multiples
// of the plain takings.
pub table Grade | title: Str | steps: Int | yield: Int | worth: Int {
  plain         | "Plain"    | 0          | 1          | 0
  fine          | "Fine"     | 1          | 4          | 200
  grand         | "Grand"    | 2          | 16         | 1_800
}

pub fn Grade.above(self) -> Grade? { Grade.all.get(@steps + 1) }
pub fn Grade.below(self) -> Grade? { Grade.all.get(@steps - 1) }

// - `strain` is the percent of the donkey's pull that a machine takes, if it's geared to turn at
//   `best_rpm` while he walks at five turns a minute.
// - `beats` is how many beats of each lap it needs, to keep up with its orders.
// - `takings` is the most coins that those orders bring in a minute.
pub data Figures { best_rpm: Int, strain: Int, beats: Int, takings: Int }
  where 1 <= best_rpm <= 110 and strain > 0 and 1 <= beats <= beat_count and 1 <= takings <= 80_000

// This is in the same units as his pace.
pub fn Figures.best_speed(self) -> Int { @best_rpm * drive.one_rpm }

pub fn Grade.figures(self, machine: Machine) -> Figures {
  claim result.takings == machine.plain_takings * @yield

  (best_rpm, strain, beats) = needs(machine, self)
  Figures { best_rpm, strain, beats, takings: machine.plain_takings * @yield }
}

// These are the best rpm, the strain and the beats.
table needs(machine: Machine, grade: Grade) -> (Int, Int, Int) {
  :mill     | :plain => (15, 40, 2)
  :mill     | :fine  => (35, 20, 3)
  :mill     | :grand => (80, 60, 1)
  :press    | :plain => (7, 45, 1)
  :press    | :fine  => (2, 65, 1)
  :press    | :grand => (12, 25, 2)
  :saw      | :plain => (50, 35, 2)
  :saw      | :fine  => (110, 25, 2)
  :saw      | :grand => (20, 15, 3)
  :loom     | :plain => (24, 15, 3)
  :loom     | :fine  => (60, 10, 4)
  :loom     | :grand => (9, 6, 6)
  :clock    | :plain => (1, 4, 6)
  :clock    | :fine  => (3, 4, 6)
  :clock    | :grand => (10, 10, 2)
  :forge    | :plain => (35, 110, 1)
  :forge    | :fine  => (14, 120, 1)
  :forge    | :grand => (70, 160, 1)
  :carousel | :plain => (3, 25, 2)
  :carousel | :fine  => (8, 15, 3)
  :carousel | :grand => (1, 20, 2)
}

// What it costs to bring a machine up to this grade from plain.
pub fn Grade.price(self, machine: Machine) -> Int { machine.plain_takings * @worth }

// Each grade has four times the takings of the last. Fine costs 200 times the plain takings, and
// grand a further 1,600 times.
pub proof fn each_grade_pays_and_costs_more(machine: Machine) {
  spec plain = Grade.plain.figures(machine).takings
  claim Grade.fine.figures(machine).takings == 4 * plain
  claim Grade.grand.figures(machine).takings == 4 * 4 * plain
  claim Grade.plain.price(machine) == 0 and Grade.fine.price(machine) == 200 * plain
  claim Grade.grand.price(machine) == Grade.fine.price(machine) + 1_600 * plain
}

pub Grade is Json
