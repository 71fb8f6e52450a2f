// The game that's being played, the clock that moves it, and its copy in the browser's storage.
import json
import storage
import extra/undo
import widgets/toasts
import ./rules/advice
import ./rules/forecast { Forecast }
import ./rules/game { Game, Saved }
import ./rules/plan { Change, Plan }
import ./rules/rank { Rank }
import ./rules/village { Machine }
import ./rules/works { Refusal }
import ./wording

const saving_interval = 5s

live slot = storage.slot<Saved?>(
  "one-donkey-power",
  none,
  from_text: read_save,
  on.outside_change: follow_other_tab(),
)

var current = saved_game() else Game(Clock.now())
var history = undo.History<Plan>.new()

// This goes by the game's own time, so one that's loaded hours later is saved as it catches up.
var saved_at = @current.time

// How the works were moving when they were last changed or loaded. The forecast goes on from there.
var forecast_start = @current.workshop

// How far the donkey has walked. Every wheel's angle follows from this one number.
pub var laps = 0.0

// A machine stands still while its clutch is out, so each keeps its own count of turns.
var machine_turns = Map<Machine, F64>()

pub live can_undo = @history.can_undo()
pub live can_redo = @history.can_redo()
pub live works = @current.works
pub live forecast = Forecast(@works, @forecast_start)
pub live next_step = advice.for_works(@works, @forecast, @rank)
pub live has_flags = advice.has_flags(@works, @forecast)
pub live workshop = @current.workshop
pub live judges = @current.judges
pub live rank = @judges.rank
pub live duty = @judges.duty(@works)
pub live announcement = @judges.announcement()
pub live coins = @current.coins()
pub live beat = @workshop.beat()
pub live cam_beat = @workshop.cam_beat()
pub live load = @works.load(@cam_beat)
pub live is_resting = @workshop.drive.is_resting()
pub live is_overloaded = @workshop.drive.is_overloaded_by(@load)

pub fn turns_of(machine: Machine) -> F64 { @machine_turns.get(machine) else 0.0 }

pub fn speed_of(machine: Machine) -> Int {
  @works.speed_of(machine, @cam_beat, @workshop.drive.pace)
}

// If the change is refused, this says why and returns false.
pub fn make(change: Change) -> ignorable Bool {
  before = @works.plan
  keep_up()

  // Catching up may have brought another tab's works, and the change was chosen for the old ones.
  if @works.plan != before { return false }
  if not build(before.after(change)) { return false }
  @history.record(before)
  true
}

// A step can be too dear after another tab has started over. It then goes back into the history.
pub fn step_back() {
  keep_up()
  var wanted = copy @works.plan
  if @history.undo(edit wanted) and not build(wanted) { @history.redo(edit wanted) }
}

pub fn step_forward() {
  keep_up()
  var wanted = copy @works.plan
  if @history.redo(edit wanted) and not build(wanted) { @history.undo(edit wanted) }
}

pub fn refuse(why: Refusal) { toasts.show(wording.refusal(why), kind: :warning) }

fn build(wanted: Plan) -> Bool {
  @current.rebuild(wanted) catch why {
    refuse(why)
    return false
  }

  @forecast_start = @current.workshop
  save()
  true
}

// Catching up may bring a later charter than the one that was shown, and that's still to be seen.
pub fn close_announcement(shown: Rank) {
  keep_up()
  if @announcement != shown { return }
  @current.close_announcement()
  save()
}

pub fn start_over() {
  @current = Game(Clock.now())
  @forecast_start = @current.workshop
  @history.clear()
  save()
}

// A refused game counts as unreadable, so that the slot sets its text aside before the next save.
fn read_save(text: Str) -> Saved?? {
  saved = try json.try_decode<Saved?>(text)
  if saved?.restore() is none { none } else { some(saved) }
}

task warn_of_unreadable_save {
  run while @slot.is_unreadable

  toasts.show(
    "Your saved game couldn't be loaded. It's been set aside in this browser's storage.",
    kind: :error,
    duration: 0s,
  )
}

fn saved_game() -> Game? { (try @slot.value).restore() }

fn save() {
  @slot.set(@current.saved())
  @saved_at = @current.time
}

// Every tab works out the same ticks, so taking over another's game loses nothing.
fn follow_other_tab() {
  theirs = saved_game() else return
  if theirs.works.plan != @works.plan {
    @forecast_start = theirs.workshop
    @history.clear()
  }

  @current = theirs
}

task keep_time {
  loop {
    _ = await Window.next_frame()
    now = Clock.now()
    if not @current.is_up_to(now) { catch_up(now) }
    turn_to(@current.laps_at(now))
  }
}

// This comes before each change. If the page had fallen behind, the judges would otherwise count
// the time before the change as part of the spell after it.
fn keep_up() {
  now = Clock.now()
  if not @current.is_up_to(now) { catch_up(now) }
}

fn catch_up(now: Moment) {
  is_save_due = not (0s <= now - @saved_at < saving_interval)

  // A tab that's been asleep may not have heard yet what another has saved.
  if is_save_due or now - @current.time > 1s { @slot.read_again() }

  (was_away, coins_before, rank_before) = (now - @current.time > 1m, @coins, @rank)
  stop = if @current.stops_before(now) { " He stopped after the first hour." } else { "" }
  @current.advance_to(now)
  if was_away and @coins > coins_before {
    toasts.show("While you were away, he earned {wording.coins(@coins - coins_before)}.{stop}")
  }

  if is_save_due or @rank != rank_before { save() }
}

fn turn_to(walked: F64) {
  for machine in Machine.all {
    if speed_of(machine) > 0 and @works.ratio_of(machine) is some(ratio) {
      @machine_turns[machine] = turns_of(machine) + (walked - @laps) * ratio.approximately()
    }
  }

  @laps = walked
}
