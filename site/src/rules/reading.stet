// What a machine's dial says about it, after the speed of its shaft.
import ./drive
import ./grade { Figures }
import ./village { Beat, Machine }
import ./works { Works }
import ./workshop { Workshop, quality }

pub table Reading | words: Str {
  stopped         | "stopped"
  switched_out    | "switched out"
  cam_lifted      | "cam lifted"
  too_slow        | "too slow"
  a_bit_slow      | "a bit slow"
  just_right      | "just right"
  a_bit_fast      | "a bit fast"
  too_fast        | "too fast"
}

pub fn for_machine(machine: Machine, works: Works, workshop: Workshop) -> Reading {
  spec is_turning = works.geared(machine, workshop.drive.pace) > 0
  spec is_ever_in = any beat: Beat { works.engages(machine, beat) }
  spec is_lifted =
    works.plan.couplings.get(machine) is some(:cam(_)) and workshop.cam_beat() is none

  // It's the first of these that fits. None depends on which beat it is, so they don't flicker.
  claim (result == :stopped) == not is_turning
  claim (result == :switched_out) == (is_turning and not is_ever_in)
  claim (result == :cam_lifted) == (is_turning and is_ever_in and is_lifted)

  // A machine that reads "just right" is running, or else the cams are down and its turn will come.
  claim if result == :just_right {
    if workshop.cam_beat() is none {
      works.speed_of(machine, none, workshop.drive.pace) > 0
    } else {
      any beat: Beat { works.speed_of(machine, beat, workshop.drive.pace) > 0 }
    }
  }

  speed = works.ratio_of(machine)?.scale(workshop.drive.pace) else 0
  if speed == 0 { return :stopped }
  match works.plan.coupling(machine) {
    :clutch(false) => :switched_out
    :cam(lobes) if not lobes.has(true) => :switched_out
    :cam(_) if workshop.cam_beat() is none => :cam_lifted
    else => for_speed(works.figures(machine), speed)
  }
}

fn for_speed(figures: Figures, speed: Int) -> Reading {
  is_slow = speed < figures.best_speed()
  match quality(figures, speed) {
    90..=100 => :just_right
    65..=89 => if is_slow { :a_bit_slow } else { :a_bit_fast }
    else => if is_slow { :too_slow } else { :too_fast }
  }
}
