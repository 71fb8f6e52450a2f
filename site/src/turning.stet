// How far everything has turned, between ticks too. Only the picture and the sound go by this.
import ./rules/game { Game }
import ./rules/village { Machine }

// How far the donkey has walked. Every wheel's angle follows from this one number.
pub var laps = 0.0

// A machine stands still while its clutch is out, so each keeps its own count of turns.
var machine_turns = Map<Machine, F64>()

pub fn turns_of(machine: Machine) -> F64 { @machine_turns.get(machine) else 0.0 }

pub fn follow(game: Game, now: Moment) {
  walked = game.laps_at(now)
  (beat, pace) = (game.workshop.cam_beat(), game.workshop.drive.pace)
  for machine in Machine.all {
    if game.works.speed_of(machine, beat, pace) > 0
        and game.works.ratio_of(machine) is some(ratio) {
      @machine_turns[machine] = turns_of(machine) + (walked - @laps) * ratio.approximately()
    }
  }

  @laps = walked
}
