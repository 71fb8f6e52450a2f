// The village green, and the machines that stand round it.
import json { Json }
import ./wheel { Coordinate, Point }

pub const width = 1200
pub const height = 780

// A lap of the donkey's track is divided into this many beats, by which the cams keep time.
pub const beat_count = 6
pub type Beat = Int where 0 <= it < beat_count

// A machine's other figures depend on its grade.
pub table Machine | title: Str  | plain_takings: Int | shaft_price: Int {
  mill            | "Millstone" | 60                 | 5
  press           | "Oil press" | 150                | 40
  saw             | "Saw"       | 360                | 250
  loom            | "Loom"      | 700                | 1_000
  clock           | "Clock"     | 1_200              | 3_000
  forge           | "Forge"     | 2_500              | 7_500
  carousel        | "Carousel"  | 5_000              | 20_000
}

// Its name in the middle of a sentence.
pub fn Machine.noun(self) -> Text { @title.lower_ascii() }

fn point(x: Coordinate, y: Coordinate) -> Point { Point { x, y } }

// Where a machine's shaft goes. A wheel that's put there drives the machine.
pub table post(machine: Machine) -> Point {
  :mill     => point(378, 340)
  :press    => point(850, 420)
  :saw      => point(850, 170)
  :loom     => point(560, 665)
  :clock    => point(500, 115)
  :forge    => point(900, 655)
  :carousel => point(290, 560)
}

pub const house_radius = 62

pub table house(machine: Machine) -> Point {
  :mill     => point(225, 285)
  :press    => point(1030, 400)
  :saw      => point(1000, 125)
  :loom     => point(420, 690)
  :clock    => point(355, 110)
  :forge    => point(1050, 660)
  :carousel => point(120, 560)
}

pub fn machine_at(at: Point) -> Machine? { Machine.all.first_where(machine => post(machine) == at) }

pub Machine is Json
