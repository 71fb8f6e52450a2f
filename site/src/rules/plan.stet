// A list of what the owner has bought and where it goes. A plan may be one that can't be built.
import json { Json }
import ./grade { Grade }
import ./village { Beat, Machine, beat_count }
import ./wheel { Point, Wheel }

pub const shaft_price = 2
pub const clutch_price = 40
pub const cam_price = 80
pub const flywheel_price = 600

// How a machine is joined to its shaft. A cam works the clutch, and has a lobe for each beat on
// which that's to be in.
pub type Coupling = fixed | clutch(is_in: Bool) | cam(lobes: [Bool; beat_count])

// There's no beat while the cams are lifted.
pub fn Coupling.is_in(self, beat: Beat?) -> Bool {
  match self {
    :fixed => true
    :clutch(is_in) => is_in
    :cam(lobes) => beat is some(now) and lobes[now]
  }
}

pub fn Coupling.price(self) -> Int {
  match self {
    :fixed => 0
    :clutch(_) => clutch_price
    :cam(_) => clutch_price + cam_price
  }
}

pub data Plan {
  wheels: List<Wheel> = [],
  flywheels: List<Point> = [],
  couplings: Map<Machine, Coupling> = Map(),
  grades: Map<Machine, Grade> = Map(),
}

pub type Change =
  | add_wheel(Wheel)
  | remove_wheel(Wheel)
  | add_flywheel(Point)
  | remove_flywheel(Point)
  | move_flywheel(from: Point, to: Point)
  | couple(Machine, Coupling)
  | regrade(Machine, Grade)

pub fn Plan.after(self, change: Change) -> Plan {
  var plan = self
  match change {
    :add_wheel(wheel) => plan.wheels.push(wheel)
    :remove_wheel(wheel) => {
      plan.wheels.retain(other => other != wheel)

      // A shaft goes with its last wheel, and takes its flywheel along.
      if not plan.has_shaft(wheel.at) { plan.flywheels.retain(at => at != wheel.at) }
    }
    :add_flywheel(at) => plan.flywheels.push(at)
    :remove_flywheel(at) => plan.flywheels.retain(other => other != at)
    :move_flywheel(from, to) =>
      plan.flywheels = @flywheels.map(at => if at == from { to } else { at })
    :couple(machine, coupling) => plan.couplings[machine] = coupling
    :regrade(machine, grade) => plan.grades[machine] = grade
  }

  plan
}

// Whether this is `before` with a flywheel on another shaft. Undoing a move is a move too.
pub fn Plan.is_move_from(self, before: Plan) -> Bool {
  @wheels == before.wheels
    and @flywheels.size == before.flywheels.size
    and @flywheels != before.flywheels
}

pub fn Plan.has_shaft(self, at: Point) -> Bool { @wheels.any(wheel => wheel.at == at) }

pub fn Plan.shafts(self) -> List<Point> {
  var shafts = List<Point>()
  for wheel in @wheels {
    if not shafts.has(wheel.at) { shafts.push(wheel.at) }
  }

  shafts
}

pub fn Plan.coupling(self, machine: Machine) -> Coupling { @couplings.get(machine) else :fixed }

pub fn Plan.grade(self, machine: Machine) -> Grade { @grades.get(machine) else :plain }

pub fn wheel_price(wheel: Wheel) -> Int {
  match wheel.material {
    :oak => 2 + wheel.teeth / 4
    :brass => 10 + wheel.teeth
  }
}

// Everything sells for what it cost, so a change costs the difference between two of these.
pub fn Plan.price(self) -> Int {
  @wheels.sum(wheel_price)
    + @shafts().sum(at => village.machine_at(at)?.shaft_price else shaft_price)
    + @flywheels.size * flywheel_price
    + @couplings.values().sum(coupling => coupling.price())
    + Machine.all.sum(machine => @grade(machine).price(machine))
}

pub Coupling is Json
pub Plan is Json
