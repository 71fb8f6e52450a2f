// What most needs the owner's attention. It's worked out afresh, so it suits any order of building.
import ./drive
import ./forecast { Forecast }
import ./grade { Grade }
import ./rank { Rank }
import ./recipe
import ./trial { Trial }
import ./village { Beat, Machine, beat_count }
import ./works { Works, usual_rpm }
import ./workshop { quality }

pub type Advice =
  | begin
  | bridge(Machine)
  | fit_cams
  | fit_flywheel
  | keeps_resting
  | too_few_beats(Machine)
  | regear(Machine)
  | donkey_too_slow(Machine)
  | donkey_too_quick(Machine)
  | connect(Machine)
  | rebuild(Machine, Grade)
  | celebrate

// Whether it's to connect the first machine, on a green where none is running.
pub fn Advice.is_first_step(self, works: Works) -> Bool {
  self is :begin | :connect(_) and not Machine.all.any(machine => works.drives(machine))
}

// A machine has to earn this much of its best for the flags, and this much for him to move on to
// another.
const flags_percent = 75
const passable_percent = 50

// It takes about this much to carry the forge through a beat. A flywheel on a slow shaft has less.
table hammer_inertia(grade: Grade) -> Int {
  :plain => 25
  :fine  => 35
  :grand => 100
}

// The flags are up while all seven machines earn three quarters of their best, with no rests.
pub fn has_flags(works: Works, forecast: Forecast) -> Bool {
  not forecast.has_rests
    and Machine.all.all(it => earns_at_least(flags_percent, it, works, forecast))
}

fn earns_at_least(percent: Int, machine: Machine, works: Works, forecast: Forecast) -> Bool {
  forecast.income_of(machine) * 100 >= works.figures(machine).takings * percent
}

pub fn for_works(works: Works, trial: Trial, rank: Rank) -> Advice {
  // The hammer is called too much for him only if it's at work, and would overload him by itself.
  claim if result == :fit_flywheel {
    works.weight(:forge) + works.friction > drive.full_pull
      and any beat: Beat { works.engages(:forge, beat) }
  }

  // These name a machine's recipe, which mustn't give it the ratio that it already has.
  claim if result is :bridge(machine) | :regear(machine) | :connect(machine) {
    not recipe.is_met(works, machine)
  }

  claim if result == :begin { not recipe.is_met(works, :mill) }

  // He says that its wheels are right only when they are.
  claim if result is :donkey_too_slow(machine) | :donkey_too_quick(machine) {
    recipe.is_met(works, machine)
  }

  forecast = Forecast(trial)
  (running, idle) =
    (Machine.all.filter(it => works.drives(it)), Machine.all.filter(it => not works.drives(it)))
  if forecast.has_rests { return for_overload(works, running, rank) }
  if idle.first_where(it => works.plan.has_shaft(village.post(it))) is some(machine) {
    return :bridge(machine)
  }

  // Someone who has rebuilt the millstone doesn't need the first lesson again.
  if running.is_empty() and works.plan.grade(:mill) == :plain { return :begin }

  // Until the town is complete, a new machine or a new grade is worth more than fine tuning.
  outdated = Machine.all.filter(it => works.plan.grade(it).steps < rank.top_grade.steps)
  good_percent = if idle.is_empty() and outdated.is_empty() {
    flags_percent
  } else {
    passable_percent
  }

  for machine in running {
    if earns_at_least(good_percent, machine, works, forecast) { continue }
    return for_shortfall(machine, works, trial)
  }

  if idle.first() is some(machine) { return :connect(machine) }
  machine = outdated.first() else return :celebrate
  :rebuild(machine, works.plan.grade(machine).above() else panic("it's below the top grade"))
}

fn for_shortfall(machine: Machine, works: Works, trial: Trial) -> Advice {
  if is_short_of_beats(works, machine) { return :too_few_beats(machine) }
  if not recipe.is_met(works, machine) { return :regear(machine) }

  // With the right wheels and enough beats, all that's left is his pace on them.
  if is_too_slow(machine, works, trial) { return :donkey_too_slow(machine) }
  :donkey_too_quick(machine)
}

// Whether a machine loses more pay by turning below its best speed than by turning above it, in the
// minute after the trial. It can do both in one lap.
fn is_too_slow(machine: Machine, works: Works, trial: Trial) -> Bool {
  figures = works.figures(machine)
  var workshop = trial.last.workshop, lost_below = 0, lost_above = 0
  for _ in 0..drive.ticks_a_minute {
    (beat, earned) = (workshop.cam_beat(), workshop.earned_by(machine))
    _ = workshop.tick(works)
    speed = works.speed_of(machine, beat, workshop.drive.pace)
    percent = quality(figures, speed)
    if percent == 0 { continue }
    lost = (workshop.earned_by(machine) - earned) * (100 - percent) / percent
    if speed < figures.best_speed() { lost_below += lost } else { lost_above += lost }
  }

  lost_below > lost_above
}

fn for_overload(works: Works, running: [Machine], rank: Rank) -> Advice {
  // A machine that's changed its grade may still be on wheels that were meant for a faster one.
  if rank != :village and running.first_where(it => is_overgeared(works, it)) is some(machine) {
    return :regear(machine)
  }

  has_cams = running.any(machine => works.plan.coupling(machine) is :cam(_))
  if running.size > 1 and not has_cams { return :fit_cams }
  if is_hammer_too_much(works) and works.inertia < hammer_inertia(works.plan.grade(:forge)) {
    :fit_flywheel
  } else {
    :keeps_resting
  }
}

// Whether it's at work on wheels that would turn it at over one and a half times its best speed.
fn is_overgeared(works: Works, machine: Machine) -> Bool {
  claim if result { not recipe.is_met(works, machine) }

  ratio = works.ratio_of(machine) else return false
  working_beats(works, machine) > 0
    and 2 * usual_rpm * ratio.turns > 3 * works.figures(machine).best_rpm * ratio.per
}

fn is_hammer_too_much(works: Works) -> Bool {
  working_beats(works, :forge) > 0 and works.load_of(:forge) + works.friction > drive.full_pull
}

fn is_short_of_beats(works: Works, machine: Machine) -> Bool {
  working_beats(works, machine) < works.figures(machine).beats
}

fn working_beats(works: Works, machine: Machine) -> Int {
  claim if result > 0 {
    any beat: Beat { works.engages(machine, beat) }
  }

  beats = List.filled_by(beat_count, beat => works.plan.coupling(machine).is_in(beat))
  beats.count(is_in => is_in)
}
