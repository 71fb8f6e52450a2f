// Wheels, layouts and saves that several tests use.
import ./game { Saved }
import ./grade { Grade }
import ./judges { Judges }
import ./plan { Coupling, Plan }
import ./rank { Rank }
import ./ratio { Teeth }
import ./village { Machine }
import ./wheel { Coordinate, Point, Wheel }
import ./workshop { Workshop, coin }

pub fn point(x: Coordinate, y: Coordinate) -> Point { Point { x, y } }

pub fn oak(teeth: Teeth, x: Coordinate, y: Coordinate) -> Wheel { Wheel { at: point(x, y), teeth } }

pub fn brass(teeth: Teeth, x: Coordinate, y: Coordinate) -> Wheel {
  Wheel { at: point(x, y), teeth, material: :brass }
}

// These turn the millstone at ×3, the press at ×3/2 and the saw at ×10.
pub const to_mill: List<Wheel> = [oak(20, 378, 340), oak(20, 440, 390)]
pub const to_press: List<Wheel> = [oak(40, 850, 420), oak(20, 755, 348)]

pub const to_saw: List<Wheel> = [
  oak(20, 707, 271),
  oak(12, 769, 258),
  brass(40, 769, 258),
  brass(20, 850, 170),
]

pub fn mill_with_flywheel() -> Plan { Plan { wheels: to_mill, flywheels: [to_mill[0].at] } }

// These turn the millstone at ×15/2, which suits a fine one.
pub const to_fine_mill: List<Wheel> = [oak(8, 378, 340), oak(48, 393, 451)]

// These turn the loom at ×5, the forge at ×15/2, the clock at ×5/24 and the carousel at ×3/5.
const to_the_rest: List<Wheel> = [
  oak(40, 630, 588), oak(12, 560, 665),
  oak(48, 788, 665), oak(8, 900, 655),
  oak(48, 595, 174), brass(8, 595, 174), brass(48, 500, 115),
  oak(20, 483, 499), oak(30, 385, 518), brass(12, 385, 518), brass(40, 290, 560),
]

// The beats are numbered from 1, as they are on the page.
pub fn cam(beats: [Int]) -> Coupling {
  var lobes = [false; 6]
  for beat in beats { lobes[beat - 1] = true }
  :cam(lobes)
}

pub fn whole_town() -> Plan {
  Plan {
    wheels: to_mill + to_press + to_saw + to_the_rest,
    flywheels: [village.post(:saw), village.post(:forge)],
  }
    .after(:couple(:forge, cam([1])))
    .after(:couple(:mill, cam([2, 5])))
    .after(:couple(:press, cam([4])))
    .after(:couple(:saw, cam([3, 6])))
    .after(:couple(:loom, cam([2, 4, 6])))
    .after(:couple(:carousel, cam([3, 5])))
}

// The whole town after ten minutes, as it was saved when clutches and cams had no friction.
pub const old_town_save: Str = embed "old_town.json"

// The town's only flywheel is on a shaft at ×25, so it takes minutes to run down.
pub fn town_with_fast_flywheel() -> Plan {
  fast = brass(8, 865, 258)
  Plan { ..whole_town().after(:add_wheel(fast)), flywheels: [fast.at] }
}

// This runs well for ten laps, and then he has to rest.
pub fn slowly_tiring_town() -> Plan {
  town_with_fast_flywheel()
    .after(:couple(:mill, cam([1, 2, 5])))
    .after(:couple(:press, cam([2, 4])))
}

fn all_at(grade: Grade) -> Map<Machine, Grade> { Map.of(Machine.all, machine => (machine, grade)) }

pub fn fine_town() -> Plan {
  Plan {
    wheels: [
      oak(48, 804, 320), oak(15, 538, 253), oak(12, 462, 432), oak(20, 400, 448), oak(12, 902, 251),
      oak(30, 628, 568), oak(12, 668, 642), oak(15, 247, 495), oak(24, 290, 560), oak(48, 906, 535),
      oak(12, 900, 655), brass(15, 804, 320), brass(40, 850, 420), brass(8, 538, 253),
      brass(15, 570, 220), brass(48, 500, 115), brass(40, 400, 448), brass(15, 378, 340),
      brass(40, 902, 251), brass(8, 850, 170), brass(40, 668, 642), brass(15, 560, 665),
      brass(40, 247, 495), brass(24, 906, 535),
    ],
    flywheels: [village.post(:loom)],
    grades: all_at(:fine),
  }
    .after(:couple(:mill, cam([3, 4, 6])))
    .after(:couple(:press, cam([6])))
    .after(:couple(:saw, cam([1, 6])))
    .after(:couple(:loom, cam([2, 3, 4, 6])))
    .after(:couple(:forge, cam([3])))
    .after(:couple(:carousel, cam([1, 4, 6])))
}

pub fn grand_town() -> Plan {
  Plan {
    wheels: [
      oak(30, 521, 552), oak(30, 560, 665), oak(40, 635, 193), oak(15, 413, 532), oak(48, 290, 560),
      oak(40, 782, 472), oak(12, 804, 574), oak(15, 886, 437), oak(24, 445, 179), oak(30, 432, 286),
      oak(8, 378, 340), brass(48, 635, 193), brass(30, 500, 115), brass(30, 786, 233),
      brass(15, 850, 170), brass(15, 521, 552), brass(40, 413, 532), brass(48, 804, 574),
      brass(15, 900, 655), brass(8, 886, 437), brass(12, 850, 420), brass(12, 445, 179),
    ],
    flywheels: [village.post(:forge)],
    grades: all_at(:grand),
  }
    .after(:couple(:mill, cam([6])))
    .after(:couple(:press, cam([4, 6])))
    .after(:couple(:saw, cam([1, 2, 3])))
    .after(:couple(:clock, cam([2, 3])))
    .after(:couple(:forge, cam([6])))
    .after(:couple(:carousel, cam([1, 2])))
}

// A game that's already been built, with the donkey about to set off.
pub fn save_of(plan: Plan, coins: Int, rank: Rank = :village) -> Saved {
  Saved {
    plan,
    workshop: Workshop(),
    judges: Judges(rank: rank),
    purse: coins * coin,
    time: Clock.now(),
  }
}
