// The game that's being played, the clock that moves it, and its copy in the browser's storage.
import json
import storage
import extra/undo
import widgets/toasts
import ./rules/advice
import ./rules/forecast { Forecast }
import ./rules/game { Game, Saved }
import ./rules/plan { Change, Plan }
import ./rules/rank { Rank }
import ./rules/trial { Trial }
import ./rules/village { Machine }
import ./rules/works { Refusal }
import ./turning
import ./wording

const saving_interval = 5s

// A tab whose game is further behind than this has been asleep, and not just between frames.
const longest_gap_awake = 1s

// After any longer than this, the owner is told what he earned meanwhile.
const longest_quiet_absence = 1m

live slot = storage.slot<Saved?>(
  "one-donkey-power",
  none,
  from_text: read_save,
  on.outside_change: follow_other_tab(),
)

var current = saved_game() else Game(Clock.now())
var history = undo.History<Plan>.new()

// This goes by the game's own time, so one that's loaded hours later is saved as it catches up.
var saved_at = @current.time

// How the works were moving when they were last changed or loaded. The forecast goes on from there.
var forecast_start = @current.workshop

pub live can_undo = @history.can_undo()
pub live can_redo = @history.can_redo()
pub live works = @current.works
live trial = Trial(@works, @forecast_start)
pub live forecast = Forecast(@trial)
pub live next_step = advice.for_works(@works, @trial, @rank)
pub live has_flags = advice.has_flags(@works, @forecast)
pub live workshop = @current.workshop
pub live judges = @current.judges
pub live rank = @judges.rank
pub live duty = @judges.duty(@works)
pub live announcement = @judges.announcement()
pub live coins = @current.coins()
pub live beat = @workshop.beat()
pub live cam_beat = @workshop.cam_beat()
pub live load = @works.load(@cam_beat)
pub live is_resting = @workshop.drive.is_resting()
pub live is_overloaded = @workshop.drive.is_overloaded_by(@load)

pub fn speed_of(machine: Machine) -> Int {
  @works.speed_of(machine, @cam_beat, @workshop.drive.pace)
}

// Each change catches up first. If the page had fallen behind, the judges would otherwise count the
// time before the change as part of the spell after it.
//
// If the change is refused, this says why and returns false.
pub fn make(change: Change) -> ignorable Bool {
  before = @works.plan
  keep_up(Clock.now())

  // Catching up may have brought another tab's works, and the change was chosen for the old ones.
  if @works.plan != before { return false }
  if not build(before.after(change)) { return false }
  @history.record(before)
  true
}

pub type Step = undo | redo

// A step can be too dear after another tab has started over. It then goes back into the history.
pub fn take_step(step: Step) {
  keep_up(Clock.now())
  var wanted = copy @works.plan
  if step_history(step, edit wanted) and not build(wanted) {
    _ = step_history(if step == :undo { :redo } else { :undo }, edit wanted)
  }
}

fn step_history(step: Step, edit wanted: Plan) -> Bool {
  if step == :undo { @history.undo(edit wanted) } else { @history.redo(edit wanted) }
}

pub fn refuse(why: Refusal) { toasts.show(wording.refusal(why), kind: :warning) }

fn build(wanted: Plan) -> Bool {
  @current.rebuild(wanted) catch why {
    refuse(why)
    return false
  }

  @forecast_start = @current.workshop
  save()
  true
}

// Catching up may bring a later charter than the one that was shown, and that's still to be seen.
pub fn close_announcement(shown: Rank) {
  keep_up(Clock.now())
  if @announcement != shown { return }
  @current.close_announcement()
  save()
}

pub fn start_over() {
  @current = Game(Clock.now())
  @forecast_start = @current.workshop
  @history.clear()
  save()
}

// A refused game counts as unreadable, so that the slot sets its text aside before the next save.
fn read_save(text: Str) -> Saved?? {
  saved = try json.try_decode<Saved?>(text)
  if saved?.restore() is none { none } else { some(saved) }
}

task warn_of_unreadable_save {
  run while @slot.is_unreadable

  toasts.show(
    "Your saved game couldn't be loaded. It's been set aside in this browser's storage.",
    kind: :error,
    duration: 0s,
  )
}

fn saved_game() -> Game? { (try @slot.value).restore() }

fn save() {
  @slot.set(@current.saved())
  @saved_at = @current.time
}

// Every tab works out the same ticks, so taking over another's game loses nothing.
fn follow_other_tab() {
  theirs = saved_game() else return
  if theirs.works.plan != @works.plan {
    @forecast_start = theirs.workshop
    @history.clear()
  }

  @current = theirs
}

task keep_time {
  loop {
    _ = await Window.next_frame()
    now = Clock.now()
    keep_up(now)
    turning.follow(@current, now)
  }
}

// Brings the game up to now, and keeps it in step with its copy in storage.
fn keep_up(now: Moment) {
  if @current.is_up_to(now) { return }
  is_save_due = not (0s <= now - @saved_at < saving_interval)

  // This tab may not have heard yet what another has saved.
  if is_save_due or now - @current.time > longest_gap_awake { @slot.read_again() }

  rank_before = @rank
  work_until(now)
  if is_save_due or @rank != rank_before { save() }
}

// Runs the game, and gives notice of what he earned if the owner has been away.
fn work_until(now: Moment) {
  was_away = now - @current.time > longest_quiet_absence
  (coins_before, has_stopped) = (@coins, @current.stops_before(now))
  @current.advance_to(now)
  if was_away and @coins > coins_before {
    toasts.show(wording.while_away(@coins - coins_before, has_stopped))
  }
}
