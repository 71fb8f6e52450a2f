// A plan that has been checked and built, and what it takes to turn it.
import ./drive { Amount, Inertia, Load }
import ./grade { Figures }
import ./plan { Plan }
import ./rank { Rank }
import ./ratio { Ratio }
import ./room { Obstacle }
import ./train { Fault, Train }
import ./village { Beat, Machine }
import ./wheel { Point, great_wheel }

pub const top_ratio = 40

// The pace at which a machine's `strain` is given, in turns a minute.
pub const usual_rpm = 5

// Each wheel and flywheel drags a little on its bearings, and more the faster it's geared.
const bearing_drag = 60
const speed_drag = 20

// Clutches, cams and grades drag the same however they're geared, and whether they're in or out.
const clutch_drag = 60
const cam_drag = 60
const grade_drag = 60

pub type Refusal =
  | no_room(Obstacle)
  | jammed
  | too_intricate
  | too_fast
  | flywheel_without_shaft
  | second_flywheel
  | needs_charter(Rank)
  | too_dear(short_by: Int)

pub type Works {
  pub readonly plan: Plan,
  pub readonly train: Train,
  pub readonly friction: Amount,
  pub readonly inertia: Inertia,
  machine_ratios: List<Ratio?>,
}
  // The train's rules cover every wheel that's been bought.
  claim @train.wheels == [great_wheel] + @plan.wheels
  claim @machine_ratios.size == Machine.all.size
  claim every machine: Machine {
    is_ratio_at(@train, village.post(machine), @machine_ratios[Int(machine)])
  }

  // Every part that he turns brings friction, and nothing else does. For a clutch, a cam or a
  // grade above plain, that's just 0.3% of his full pull.
  claim @friction
    == @turning_wheels().sum(drag)
      + @turning_flywheels().sum(drag)
      + turning_clutches_and_cams(@plan, @train) * (3 * drive.full_pull / 1000)
      + turning_grades(@plan, @train) * (3 * drive.full_pull / 1000)
  claim @inertia == drive.bare_inertia + @turning_flywheels().sum(flywheel_inertia)
  claim every ratio in @turning_wheels() { ratio.turns <= 40 * ratio.per }

spec fn Works.turning_wheels(self) -> [Ratio] {
  @plan.wheels.filter_map(wheel => shaft_ratio(@train, wheel.at))
}

spec fn Works.turning_flywheels(self) -> [Ratio] {
  @plan.flywheels.filter_map(at => shaft_ratio(@train, at))
}

// These turn with their machine's shaft, whether they're in or out.
spec fn turning_clutches_and_cams(plan: Plan, train: Train) -> Int {
  Machine.all.sum(machine => {
    match (shaft_ratio(train, village.post(machine)), plan.couplings.get(machine)) {
      (none, _) | (_, none | some(:fixed)) => 0
      (some(_), some(:clutch(_))) => 1
      (some(_), some(:cam(_))) => 2  // A cam comes on top of a clutch.
    }
  })
}

spec fn turning_grades(plan: Plan, train: Train) -> Int {
  Machine.all.sum(machine => {
    match (shaft_ratio(train, village.post(machine)), plan.grades.get(machine)) {
      (none, _) | (_, none | some(:plain)) => 0
      (some(_), some(:fine)) => 1
      (some(_), some(:grand)) => 2
    }
  })
}

spec fn drag(ratio: Ratio) -> Int { bearing_drag + speed_drag * ratio.turns / ratio.per }

// However slowly a part is geared, it takes at least 0.3% of his full pull.
pub proof fn nothing_turns_for_free(works: Works) {
  spec parts = works.turning_wheels().size
    + works.turning_flywheels().size
    + turning_clutches_and_cams(works.plan, works.train)
    + turning_grades(works.plan, works.train)
  claim 1000 * works.friction >= 3 * drive.full_pull * parts
}

// A shaft has the ratio of each wheel that's on it. Where there's no wheel, nothing turns.
spec fn is_ratio_at(train: Train, at: Point, ratio: Ratio?) -> Bool {
  (ratio is none or train.wheels.any(wheel => wheel.at == at))
    and every index, wheel in train.wheels {
      if wheel.at == at { ratio == train.ratio(index) }
    }
}

pub fn Works.new(plan: Plan) -> Works {
  claim if succeeds { identical(result.plan, plan) }

  if room.first_obstacle(plan.wheels) is some(obstacle) { fail Refusal.no_room(obstacle) }
  for index, at in plan.flywheels {
    if not plan.has_shaft(at) { fail Refusal.flywheel_without_shaft }
    if plan.flywheels[..index].has(at) { fail Refusal.second_flywheel }
  }

  train = Train([great_wheel] + plan.wheels) catch fault {
    fail if fault == Fault.jammed { Refusal.jammed } else { Refusal.too_intricate }
  }

  wheels = plan.wheels.filter_map(wheel => shaft_ratio(train, wheel.at))
  flywheels = plan.flywheels.filter_map(at => shaft_ratio(train, at))
  if wheels.any(ratio => ratio.turns > top_ratio * ratio.per) { fail Refusal.too_fast }

  Works {
    plan,
    friction: (wheels + flywheels).sum(ratio => bearing_drag + ratio.scale(speed_drag))
      + coupling_friction(plan, train)
      + grade_friction(plan, train),
    inertia: drive.bare_inertia + flywheels.sum(flywheel_inertia),
    machine_ratios: Machine.all.map(machine => shaft_ratio(train, village.post(machine))),
    train,
  }
}

pub fn Works.bare() -> Works {
  Works(Plan {}) catch _ { panic("the great wheel can always turn alone") }
}

fn shaft_ratio(train: Train, at: Point) -> Ratio? {
  claim is_ratio_at(train, at, result)

  train.ratio(try train.wheels.find_where(wheel => wheel.at == at))
}

fn coupling_friction(plan: Plan, train: Train) -> Amount {
  claim result == turning_clutches_and_cams(plan, train) * (3 * drive.full_pull / 1000)

  Machine.all.sum(machine => {
    if shaft_ratio(train, village.post(machine)) is none { return 0 }
    match plan.coupling(machine) {
      :fixed => 0
      :clutch(_) => clutch_drag
      :cam(_) => clutch_drag + cam_drag
    }
  })
}

fn grade_friction(plan: Plan, train: Train) -> Amount {
  claim result == turning_grades(plan, train) * (3 * drive.full_pull / 1000)

  Machine.all.sum(machine => {
    if shaft_ratio(train, village.post(machine)) is none { return 0 }
    plan.grade(machine).steps * grade_drag
  })
}

// A flywheel that spins twice as fast holds four times the energy.
fn flywheel_inertia(ratio: Ratio) -> Int {
  claim result >= 1

  (ratio.turns * ratio.turns).ceil_div(2 * ratio.per * ratio.per)
}

// These two are none for a shaft that the donkey doesn't turn.
pub fn Works.ratio_at(self, at: Point) -> Ratio? {
  claim is_ratio_at(@train, at, result)

  shaft_ratio(@train, at)
}

pub fn Works.ratio_of(self, machine: Machine) -> Ratio? {
  claim is_ratio_at(@train, village.post(machine), result)

  @machine_ratios[Int(machine)]
}

// What a flywheel on this shaft adds to the inertia.
pub fn Works.inertia_at(self, at: Point) -> Int { flywheel_inertia(@ratio_at(at) else return 0) }

pub fn Works.drives(self, machine: Machine) -> Bool { @ratio_of(machine) is not none }

// A machine's figures at its present grade.
pub fn Works.figures(self, machine: Machine) -> Figures { @plan.grade(machine).figures(machine) }

// An amount after it's been geared by the shaft on a machine's own post, rounded down.
pub spec fn Works.geared(self, machine: Machine, amount: Int) -> Int {
  if @ratio_of(machine) is some(ratio) { amount * ratio.turns / ratio.per } else { 0 }
}

// Whether a machine is joined to its shaft on this beat.
pub spec fn Works.engages(self, machine: Machine, beat: Beat?) -> Bool {
  match @plan.couplings.get(machine) {
    none | some(:fixed) => true
    some(:clutch(is_in)) => is_in
    some(:cam(lobes)) => beat is some(now) and lobes[now]
  }
}

pub spec fn Works.weight(self, machine: Machine) -> Int {
  figures = @figures(machine)
  pull = @geared(machine, figures.strain * (drive.full_pull / 100) * usual_rpm) / figures.best_rpm
  if pull == 0 and @ratio_of(machine) is not none { 1 } else { pull }
}

// What a machine adds to the load while its clutch is in. Gearing it up to twice the speed makes it
// twice as hard to pull. It never rounds down to nothing, or a slow machine would earn for free.
pub fn Works.load_of(self, machine: Machine) -> Int {
  claim result == @weight(machine)

  ratio = @ratio_of(machine) else return 0
  figures = @figures(machine)
  max(ratio.scale(drive.full_pull * figures.strain / 100 * usual_rpm) / figures.best_rpm, 1)
}

pub fn Works.load(self, beat: Beat?) -> Load {
  claim result.machines == Machine.all.sum(it => if @engages(it, beat) { @weight(it) } else { 0 })
  claim result.friction == @friction

  machines = Machine.all.sum(machine => {
    if @plan.coupling(machine).is_in(beat) { @load_of(machine) } else { 0 }
  })

  Load { machines, friction: @friction }
}

// A machine's speed, in the same units as the pace.
pub fn Works.speed_of(self, machine: Machine, beat: Beat?, pace: drive.Pace) -> Amount {
  claim result == if @engages(machine, beat) { @geared(machine, pace) } else { 0 }

  ratio = @ratio_of(machine) else return 0
  if @plan.coupling(machine).is_in(beat) { ratio.scale(pace) } else { 0 }
}
