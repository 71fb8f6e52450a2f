// What most needs the owner's attention. It's worked out afresh, so it suits any order of building.
import ./drive
import ./forecast { Forecast }
import ./village { Beat, Machine, beat_count }
import ./works { Works }

pub type Advice =
  | begin
  | bridge(Machine)
  | fit_cams
  | fit_flywheel
  | lighten
  | give_beats(Machine)
  | regear(Machine)
  | connect(Machine)
  | celebrate

// It takes about this much to carry the forge through a beat. A flywheel on a slow shaft has less.
const hammer_inertia = 25

pub fn for_works(works: Works, forecast: Forecast) -> Advice {
  // The hammer is called too much for him only if it's at work, and would overload him by itself.
  claim if result == :fit_flywheel {
    works.weight(:forge) + works.friction > drive.full_pull
      and any beat: Beat { works.engages(:forge, beat) }
  }

  (running, idle) =
    (Machine.all.filter(it => works.drives(it)), Machine.all.filter(it => not works.drives(it)))
  if forecast.has_rests { return for_overload(works, running) }
  if idle.first_where(it => works.plan.has_shaft(village.post(it))) is some(machine) {
    return :bridge(machine)
  }

  if running.is_empty() { return :begin }

  // Until the town is complete, a new machine is worth more than fine tuning.
  good_percent = if idle.is_empty() { 75 } else { 50 }
  for machine in running {
    if forecast.income_of(machine) * 100 >= works.figures(machine).takings * good_percent {
      continue
    }

    return if is_short_of_beats(works, machine) { :give_beats(machine) } else { :regear(machine) }
  }

  if idle.first() is some(machine) { :connect(machine) } else { :celebrate }
}

fn for_overload(works: Works, running: [Machine]) -> Advice {
  has_cams = running.any(machine => works.plan.coupling(machine) is :cam(_))
  if running.size > 1 and not has_cams { return :fit_cams }
  if is_hammer_too_much(works) and works.inertia < hammer_inertia {
    :fit_flywheel
  } else {
    :lighten
  }
}

fn is_hammer_too_much(works: Works) -> Bool {
  working_beats(works, :forge) > 0 and works.load_of(:forge) + works.friction > drive.full_pull
}

fn is_short_of_beats(works: Works, machine: Machine) -> Bool {
  working_beats(works, machine) < works.figures(machine).beats
}

fn working_beats(works: Works, machine: Machine) -> Int {
  claim if result > 0 {
    any beat: Beat { works.engages(machine, beat) }
  }

  beats = List.filled_by(beat_count, beat => works.plan.coupling(machine).is_in(beat))
  beats.count(is_in => is_in)
}
