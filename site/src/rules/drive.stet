// The donkey and the axle: how he slows under strain, when he rests, and where his energy goes.
//
// Everything is in whole numbers, so that no energy can appear through rounding. A pace is in
// ten-thousandths of a turn a minute. Pulls and loads are as they're felt at the donkey's axle.
import json { Json }

pub const ticks_a_second = 10
pub const ticks_a_minute = 60 * ticks_a_second
pub const one_rpm = 10_000

// With nothing to pull he walks at this pace, and each unit of pull takes one unit off it.
pub const free_pace = 6 * one_rpm

// He can keep this pull up all day, at four turns a minute.
pub const full_pull = 20_000
const hardest_heave = 30_000

// He struggles with too great a load for two seconds, and then rests for six.
pub const patience = 2 * ticks_a_second
pub const rest_ticks = 6 * ticks_a_second

// A tick's stride is the sum of the paces at its two ends, and energy is pull times stride.
pub const lap = 2 * one_rpm * ticks_a_minute

// One donkey power is 250 watts, which he gives at his full pull.
pub const joule = full_pull * 2 * (free_pace - full_pull) * ticks_a_second / 250

pub type Amount = Int where it >= 0
pub type Pace = Int where 0 <= it <= free_pace
pub type Inertia = Int where it >= 1

// The inertia of the works when they have no flywheel.
pub const bare_inertia = 3

pub data Load { machines: Amount = 0, friction: Amount = 0 }

pub fn Load.total(self) -> Int { @machines + @friction }

// This rounds up, so that a load which shows as 100% is one that he can pull.
pub fn percent_of_pull(load: Int) -> Int { (load * 100).ceil_div(full_pull) }

pub type Drive {
  pub readonly pace: Pace = 0,
  pub readonly inertia: Inertia = bare_inertia,
  pub readonly stride: Amount = 0,
  pub readonly walked: Amount = 0,
  pub readonly fatigue: Amount = 0,
  pub readonly rest_left: Amount = 0,
  pub readonly supplied: Amount = 0,
  pub readonly to_machines: Amount = 0,
  pub readonly to_friction: Amount = 0,
}
  // All the energy that's been used, or is still in the spinning wheels, came from the donkey.
  claim @to_machines + @to_friction + @inertia * @pace * @pace <= @supplied
  claim if @rest_left > 0 { @pace == 0 }
  claim @fatigue < patience and @rest_left <= rest_ticks
  claim @stride <= 2 * free_pace

pub proof fn machines_never_use_more_than_was_supplied(drive: Drive) {
  claim drive.to_machines <= drive.supplied
}

pub fn Drive.new() -> Drive { Drive {} }

pub fn Drive.is_resting(self) -> Bool { @rest_left > 0 }

pub fn Drive.stored(self) -> Int { @inertia * @pace * @pace }

pub fn Drive.pull(self) -> Int {
  // There's only one donkey. He never pulls more than half as much again as he can keep up.
  claim 0 <= 2 * result <= 3 * full_pull

  if @is_resting() { 0 } else { min(free_pace - @pace, hardest_heave) }
}

// A heavy load doesn't overload him for as long as a flywheel keeps his pace up.
pub fn Drive.is_overloaded_by(self, load: Load) -> Bool {
  claim result
    == (@rest_left == 0 and load.machines + load.friction > full_pull and @pace < 4 * one_rpm)

  load.total() > full_pull and @pull() > full_pull
}

// Whether he's within half a turn a minute of the pace that he'd settle at, or above it. Very
// heavy flywheels need a wider margin, since his last gains in pace round down to nothing.
pub fn Drive.is_up_to_pace(self, load: Load) -> Bool {
  // If he can pull the load, he's never left waiting for a pace that he can't reach. That
  // leaves out flywheels so many that their own friction would overload him.
  claim if not result and @rest_left == 0 and load.total() <= full_pull and @inertia <= one_rpm {
    @pull() - load.total() >= @inertia
  }

  @pace >= free_pace - load.total() - max(one_rpm / 2, @inertia)
}

pub fn Drive.tick(edit self, load: Load) {
  // Each overloaded tick brings a rest nearer, and each light one makes up for just one of those.
  // Nothing else brings on a rest, and nothing changes during one.
  claim if old @is_resting() {
    identical(self, Drive { ..old self, rest_left: old @rest_left - 1, stride: 0 })
  } else if not old @is_overloaded_by(load) {
    @fatigue == max(old @fatigue - 1, 0) and @rest_left == 0
  } else if old @fatigue + 1 < patience {
    @fatigue == old @fatigue + 1 and @rest_left == 0
  } else {
    @fatigue == 0 and @rest_left == rest_ticks
  }

  // He's credited with just the work that he does, and the machines and friction are charged for
  // all of theirs.
  claim @supplied == old @supplied + old @pull() * @stride
  claim @to_machines == old @to_machines + load.machines * @stride
  claim @to_friction == old @to_friction + load.friction * @stride
  claim @walked == old @walked + @stride

  // The axle can't turn without a stride to charge for. It gains the pace that his spare pull pays
  // for, rounded down.
  claim if @pace > 0 {
    spare = old @pull() - load.machines - load.friction
    @stride == old @pace + @pace and 0 <= spare - @inertia * (@pace - old @pace) < @inertia
  }

  // Rests aside, the axle stands still only if the load takes all of his pull and its momentum.
  claim if @pace == 0 and @rest_left == 0 and old @rest_left == 0 {
    old @pull() + @inertia * old @pace - load.machines - load.friction < @inertia
  }

  // A load within his full pull never stops him, short of the flywheels that `is_up_to_pace` leaves
  // out.
  claim if old @rest_left == 0 and load.machines + load.friction <= full_pull {
    @pace > 0 or @inertia > one_rpm
  }

  claim @inertia == old @inertia

  if @is_resting() {
    @rest_left -= 1
    @stride = 0
    return
  }

  is_overloaded = @is_overloaded_by(load)
  @walk(load)
  if not is_overloaded {
    @fatigue = max(@fatigue - 1, 0)
  } else if @fatigue + 1 < patience {
    @fatigue += 1
  } else {
    @pace = 0
    @fatigue = 0
    @rest_left = rest_ticks
  }
}

// However the light ticks are spread, he can't be worked through a spell in which the overloaded
// ones outnumber them by two seconds' worth. He stops dead by then, for six seconds. This is only
// here to be proved.
pub fn overwork_ends_in_a_rest(start: Drive, loads: [Load]) -> Bool {
  require not start.is_resting()
  claim result

  var drive = start, excess = 0
  for load in loads {
    excess += if drive.is_overloaded_by(load) { 1 } else { -1 }
    drive.tick(load)
    if drive.rest_left > 0 {
      return drive.pace == 0 and drive.rest_left == 6 * ticks_a_second
    }
  }

  excess < 2 * ticks_a_second
}

// He slows under strain, whether it's from machines or friction. This too is only here to be
// proved.
pub fn more_load_is_never_faster(start: Drive, light: Load, heavy: Load) -> Bool {
  require light.machines + light.friction <= heavy.machines + heavy.friction
  claim result

  var eased = start, strained = start
  eased.tick(light)
  strained.tick(heavy)
  strained.pace <= eased.pace
}

fn Drive.walk(edit self, load: Load) {
  pull = @pull()

  // Rounding down loses a little energy, where rounding up would make some.
  pace = @pace + (pull - load.total()).floor_div(@inertia)
  proof speeding_up_is_paid_for(@pace, pace, @inertia, pull - load.total())
  @stride = if pace < 0 { 0 } else { @pace + pace }
  @pace = max(pace, 0)
  @walked += @stride
  @supplied += pull * @stride
  @to_machines += load.machines * @stride
  @to_friction += load.friction * @stride
}

// The wheels gain no more energy than the spare pull does work over the stride.
proof fn speeding_up_is_paid_for(from: Int, to: Int, inertia: Int, spare_pull: Int) {
  require inertia * (to - from) <= spare_pull
  claim if from + to >= 0 {
    inertia * to * to <= inertia * from * from + spare_pull * (from + to)
  }
}

// A new flywheel has to be brought up to speed, so it slows the axle. One that's taken off takes
// its energy with it.
pub fn Drive.set_inertia(edit self, inertia: Inertia) {
  claim identical(self, Drive { ..old self, inertia, pace: @pace })
  claim if inertia > old @inertia {
    inertia * @pace <= old @inertia * old @pace < inertia * (@pace + 1)
  } else {
    @pace == old @pace
  }

  if inertia > @inertia { @pace = @pace * @inertia / inertia }
  @inertia = inertia
}

// Whether this is `before` with only its pace and inertia changed, and no more speed or energy.
pub spec fn Drive.is_slowed_from(self, before: Drive) -> Bool {
  identical(self, Drive { ..before, inertia: @inertia, pace: @pace })
    and @pace <= before.pace
    and @stored() <= before.stored()
}

// A flywheel that's moved is already spinning, so it slows the axle less than a new one. He keeps
// as much of his pace as he can without the wheels gaining energy that he never supplied.
pub fn Drive.move_flywheel(edit self, inertia: Inertia) {
  claim @is_slowed_from(old self) and @inertia == inertia
  claim @pace == old @pace or inertia * (@pace + 1) * (@pace + 1) > old @stored()

  if inertia > @inertia { @pace = (@stored() / inertia).isqrt() }
  @inertia = inertia
}

pub Drive is Json
