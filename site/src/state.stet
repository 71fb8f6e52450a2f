// The game that's being played, and the clock that moves it.
import widgets/toasts
import ./rules/game { Game }
import ./rules/plan { Change }
import ./rules/village { Machine }
import ./wording

var current = Game(Clock.now())

// How far the donkey has walked. Every wheel's angle follows from this one number.
pub var laps = 0.0

// A machine stands still while its clutch is out, so each keeps its own count of turns.
var machine_turns = Map<Machine, F64>()

pub live works = @current.works
pub live workshop = @current.workshop
pub live coins = @current.coins()
pub live beat = @workshop.beat()
pub live is_resting = @workshop.drive.is_resting()
pub live is_overloaded = @workshop.drive.is_overloaded_by(@works.load(@beat))

pub fn turns_of(machine: Machine) -> F64 { @machine_turns.get(machine) else 0.0 }

pub fn speed_of(machine: Machine) -> Int { @works.speed_of(machine, @beat, @workshop.drive.pace) }

// If the change is refused, this says why and returns false.
pub fn make(change: Change) -> ignorable Bool {
  @current.rebuild(@works.plan.after(change)) catch why {
    toasts.show(wording.refusal(why), kind: :warning)
    return false
  }

  true
}

task keep_time {
  loop {
    _ = await Window.next_frame()
    now = Clock.now()
    if not @current.is_up_to(now) { @current.advance_to(now) }
    turn_to(@current.laps_at(now))
  }
}

fn turn_to(walked: F64) {
  for machine in Machine.all {
    if speed_of(machine) > 0 and @works.ratio_of(machine) is some(ratio) {
      @machine_turns[machine] = turns_of(machine) + (walked - @laps) * ratio.approximately()
    }
  }

  @laps = walked
}
